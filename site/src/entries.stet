// An amount in a letter, which is given in one form or several, and whether it can be trusted.
import ./mentions { Mention }
import ./money { Paise }
import ./spans { Span }

pub data Entry { forms: List<Mention> } where forms.size > 0

pub type Verdict =
  | alone(Paise)
  | agreed(Paise)
  // The forms give different values. These are the first two, in the letter's order.
  | disputed(Paise, Paise)
  | doubtful(Mention)

pub fn Entry.first(self) -> read Mention { @forms[0] }

pub fn Entry.verdict(self) -> Verdict {
  // An amount is called agreed exactly when it has several forms, and all clearly give one value.
  claim every value: Paise {
    (result == :agreed(value))
      == (@forms.size > 1 and every form in @forms { form.meaning == :sure(value) })
  }

  // There's a dispute exactly when two of them give different values.
  claim (result is :disputed(_, _)) == any one in @forms {
    any other in @forms {
      one.value() is not none and other.value() is not none and one.value() != other.value()
    }
  }

  claim if @forms is [first, second, ..]
      and first.value() is some(one)
      and second.value() is some(other)
      and one != other {
    result == :disputed(one, other)
  }

  if @values() is [one, other, ..] { return :disputed(one, other) }
  :sure(value) = @first().meaning else return :doubtful(@first())
  if @forms.first_where(form => form.meaning is :unsure(_)) is some(form) { return :doubtful(form) }
  if @forms.size > 1 { :agreed(value) } else { :alone(value) }
}

// Each value that its forms give, once and in the letter's order.
pub fn Entry.values(self) -> List<Paise> {
  claim every value: Paise {
    result.has(value) == any form in @forms { form.value() == value }
  }

  claim every later in 0..result.size {
    every earlier in 0..later { result[earlier] != result[later] }
  }

  claim begins_as(result, @forms)

  var values = List<Paise>()
  for form in @forms {
    if form.value() is some(value) and not values.has(value) { values.push(value) }
  }

  values
}

// The first form's value comes first, and the second's next if it differs.
spec fn begins_as(values: [Paise], forms: [Mention]) -> Bool {
  one = forms.first()?.value() else return true
  other = forms.get(1)?.value() else one
  values.first() == one and (other == one or values.get(1) == other)
}

// This is none while there's something to ask.
pub fn Entry.value(self) -> Paise? {
  // The page never stands behind a value that any part of the amount contradicts.
  claim if result is some(value) {
    every form in @forms { form.meaning == :sure(value) }
  }

  if @verdict() is :alone(value) | :agreed(value) { value } else { none }
}

pub fn Entry.span(self) -> Span {
  Span { start: @first().span.start, end: @forms[@forms.size - 1].span.end }
}

// How far a caret is from its nearest form. Another amount may lie between two of them.
pub fn Entry.distance_from(self, caret: Int) -> Int {
  @forms.map(form => form.span.distance_from(caret)).min() else panic("an amount has a form")
}

pub fn Entry.has_form_at(self, span: Span) -> Bool { @forms.any(form => form.span == span) }

pub spec fn Entry.has(self, mention: Mention) -> Bool { @forms.has(mention) }

// The amounts begin in the letter's order and share no text, so none is listed twice.
pub spec fn follow_the_letter(entries: [Entry]) -> Bool {
  every later, entry in entries {
    entry.has_forms_in_order() and every earlier in 0..later {
      entries[earlier].first().span.is_before(entry.first().span)
        and are_separate(entries[earlier], entry)
    }
  }
}

spec fn are_separate(entry: Entry, another: Entry) -> Bool {
  every one in entry.forms {
    every other in another.forms {
      one.span.is_before(other.span) or other.span.is_before(one.span)
    }
  }
}

pub spec fn Entry.has_forms_in_order(self) -> Bool {
  every later, form in @forms {
    form.span.start < form.span.end
      and every earlier in 0..later { @forms[earlier].span.is_before(form.span) }
  }
}
