// An amount in a letter, which is given in one form or several, and whether it can be trusted.
import ./mentions { Mention }
import ./money { Paise }
import ./spans { Span }

pub data Entry { first: Mention, others: List<Mention> = [] }

pub type Verdict =
  | alone(Paise)
  | agreed(Paise)
  // The forms give different values. These are the first two, in the letter's order.
  | disputed(Paise, Paise)
  | doubtful(Mention)

pub fn Entry.verdict(self) -> Verdict {
  // An amount is called agreed exactly when it has several forms, and all clearly give one value.
  claim every value: Paise {
    (result == :agreed(value))
      == (@others.size > 0 and every form in @forms() { form.meaning == :sure(value) })
  }

  // If any two give different values, there's a dispute, and it's between values that they give.
  claim (result is :disputed(_, _)) == any one in @forms() {
    any other in @forms() {
      one.value() is not none and other.value() is not none and one.value() != other.value()
    }
  }

  claim if @first.value() is some(one) and @others.first()?.value() is some(other) and one != other {
    result == :disputed(one, other)
  }

  if @values() is [one, other, ..] { return :disputed(one, other) }
  :sure(value) = @first.meaning else return :doubtful(@first)
  if @others.first_where(form => form.meaning is :unsure(_)) is some(form) { return :doubtful(form) }
  if @others.is_empty() { :alone(value) } else { :agreed(value) }
}

// Each value that its forms give, once and in the letter's order.
pub fn Entry.values(self) -> List<Paise> {
  claim every value: Paise { result.has(value) == any form in @forms() { form.value() == value } }
  claim every later in 0..result.size {
    every earlier in 0..later { result[earlier] != result[later] }
  }

  var values = List<Paise>()
  for form in @forms() {
    if form.value() is some(value) and not values.has(value) { values.push(value) }
  }

  values
}

// This is none while there's something to ask.
pub fn Entry.value(self) -> Paise? {
  // The page never stands behind a value that any part of the amount contradicts.
  claim if result is some(value) {
    every form in @forms() { form.meaning == :sure(value) }
  }

  if @verdict() is :alone(value) | :agreed(value) { value } else { none }
}

pub fn Entry.forms(self) -> List<Mention> { [@first] + @others }

pub fn Entry.span(self) -> Span {
  Span { start: @first.span.start, end: @others.last()?.span.end else @first.span.end }
}

// How far a caret is from its nearest form. Another amount may lie between two of them.
pub fn Entry.distance_from(self, caret: Int) -> Int {
  var distance = @first.span.distance_from(caret)
  for other in @others { distance = min(distance, other.span.distance_from(caret)) }

  distance
}

pub fn Entry.has_form_at(self, span: Span) -> Bool {
  @first.span == span or @others.any(other => other.span == span)
}

pub spec fn Entry.has(self, mention: Mention) -> Bool { @forms().has(mention) }

// The amounts begin in the letter's order and share no text, so none is listed twice.
pub spec fn follow_the_letter(entries: [Entry]) -> Bool {
  every later, entry in entries {
    entry.has_forms_in_order() and every earlier in 0..later {
      entries[earlier].first.span.is_before(entry.first.span)
        and are_separate(entries[earlier], entry)
    }
  }
}

spec fn are_separate(entry: Entry, another: Entry) -> Bool {
  every one in entry.forms() {
    every other in another.forms() { one.span.is_before(other.span) or other.span.is_before(one.span) }
  }
}

pub spec fn Entry.has_forms_in_order(self) -> Bool {
  every later, form in @forms() {
    form.span.start < form.span.end
      and every earlier in 0..later { @forms()[earlier].span.is_before(form.span) }
  }
}
