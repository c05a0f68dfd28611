// An amount in a letter, which is given once or as a pair, and whether it can be trusted.
import ./mentions { Mention }
import ./money { Paise }
import ./spans { Span }

pub data Entry { first: Mention, second: Mention? = none }

pub type Verdict =
  | alone(Paise)
  | agreed(Paise)
  // The two halves give different values, which are in the letter's order.
  | disputed(Paise, Paise)
  | doubtful(Mention)

pub fn Entry.verdict(self) -> Verdict {
  // A pair is called agreed exactly when both halves clearly give the same value.
  claim every value: Paise {
    (result == :agreed(value))
      == (@first.meaning == :sure(value) and @second?.meaning == :sure(value))
  }

  // If they give different values, both are reported.
  claim if @first.value() is some(one) and @second?.value() is some(other) and one != other {
    result == :disputed(one, other)
  }

  if @first.value() is some(one) and @second?.value() is some(other) and one != other {
    return :disputed(one, other)
  }

  :sure(value) = @first.meaning else return :doubtful(@first)
  second = @second else return :alone(value)
  if second.meaning is :sure(_) { :agreed(value) } else { :doubtful(second) }
}

// This is none while there's something to ask.
pub fn Entry.value(self) -> Paise? {
  // The page never stands behind a value that any part of the amount contradicts.
  claim if result is some(value) {
    every half in @halves() { half.meaning == :sure(value) }
  }

  if @verdict() is :alone(value) | :agreed(value) { value } else { none }
}

pub fn Entry.halves(self) -> List<Mention> {
  if @second is some(second) { [@first, second] } else { [@first] }
}

pub fn Entry.span(self) -> Span {
  Span { start: @first.span.start, end: @second?.span.end else @first.span.end }
}

pub spec fn Entry.has(self, mention: Mention) -> Bool { @first == mention or @second == mention }

// Each half comes wholly before the next, so no amount is listed twice.
pub spec fn follow_the_letter(entries: [Entry]) -> Bool {
  every later, entry in entries {
    entry.has_halves_in_order()
      and every earlier in 0..later { entries[earlier].span().is_before(entry.span()) }
  }
}

pub spec fn Entry.has_halves_in_order(self) -> Bool {
  if @second is some(second) {
    @first.span.is_before(second.span)
  } else {
    @first.span.start < @first.span.end
  }
}
