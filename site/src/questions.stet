// What the page asks about an amount that it can't trust, and what each answer does to the letter.
import ./entries { Entry }
import ./mentions { Doubt, Mention }
import ./money { Paise, Style }
import ./phrases { Flaw }
import ./reading { Reading, are_forms_clear_of, asides_survive, is_clear_of }
import ./replacements { Replacement, replace_all }
import ./spans { Span }
import ./writing { as_figure, says, write }

// `value` is what the amount comes to if this is chosen.
pub data Choice { label: Text, value: Paise? = none, changes: List<Replacement> }

pub data Question { span: Span, title: Text, detail: Text, choices: List<Choice> }

// An answer rewrites nothing but the amount's own forms. If it shows a value, it leaves each of
// them at that value.
pub spec fn Choice.is_answer_for(self, entry: Entry) -> Bool {
  stays_inside = every change in @changes {
    any form in entry.forms { change.span == form.span }
  }

  value = @value else return stays_inside
  stays_inside and every form in entry.forms { settle(@changes, form, value) }
}

spec fn settle(changes: [Replacement], form: Mention, value: Paise) -> Bool {
  if form.meaning == :sure(value) {
    return every change in changes { change.span != form.span }
  }

  any change in changes {
    change.span == form.span and any style: Style { says(change.text, value, form.shape, style) }
  }
}

// In any letter, any answer leaves every reference, date and sum in another currency as written.
pub proof fn answers_spare_the_asides(letter: Str, entry: Entry, style: Style, choice: Choice) {
  require Reading(letter).entries.has(entry)
  require question_about(entry, letter, style) is some(question) and question.choices.has(choice)
  claim choice.is_answer_for(entry)
  claim if replace_all(letter, choice.changes) returns after {
    asides_survive(letter, choice.changes, after)
  }

  // Each change is to one of the amount's forms, and no form touches an aside.
  prove are_forms_clear_of(entry, Reading(letter).asides)
  prove every change in choice.changes { is_clear_of(change.span, Reading(letter).asides) }
}

pub fn question_about(entry: Entry, letter: Str, style: Style) -> Question? {
  // The page asks about every amount that it has no value for, and about no other.
  claim (result is none) == (entry.value() is not none)

  // Forms that disagree are offered with each of their values, and no other.
  claim if entry.verdict() is :disputed(_, _) {
    result is some(question)
      and question.choices.map(choice => choice.value) == entry.values().map(value => some(value))
  }

  claim if entry.has_forms_in_order() and result is some(question) {
    every choice in question.choices { choice.is_answer_for(entry) }
  }

  match entry.verdict() {
    :alone(_) | :agreed(_) => none
    :disputed(one, other) => Question {
      span: with_closing_bracket(entry.span(), letter),
      title: "These disagree. Which is right?",
      detail: if entry.values().size == 2 {
        gap_between(one, other, style)
      } else {
        "They give {entry.values().size} different values."
      },
      choices: each_value(entry, style),
    }
    :doubtful(mention) => {
      :unsure(doubt) = mention.meaning else panic("a doubtful mention has a doubt")
      (title, detail) = explanation(doubt)
      choices = ways_out(entry, mention.span, mention.span.of_text(letter), doubt, style)
      Question { span: mention.span, title, detail, choices }
    }
  }
}

fn with_closing_bracket(span: Span, letter: Str) -> Span {
  if letter.get(span.end) is some(')' | ']') { Span { ..span, end: span.end + 1 } } else { span }
}

fn each_value(entry: Entry, style: Style) -> List<Choice> {
  claim result.map(choice => choice.value) == entry.values().map(value => some(value))
  claim if entry.has_forms_in_order() {
    every choice in result { choice.is_answer_for(entry) }
  }

  entry.values().map(value => {
    kept =
      entry.forms.first_where(form => form.value() == value) else panic("a form gives each value")
    keep(entry, kept, value, style)
  })
}

fn keep(entry: Entry, kept: Mention, value: Paise, style: Style) -> Choice {
  claim result.value == value
  claim if entry.has_forms_in_order() { result.is_answer_for(entry) }

  changes = entry.forms.filter(form => form.meaning != :sure(value)).map(form => {
    Replacement { span: form.span, text: write(value, form.shape, kept.style else style) }
  })

  aside = if kept.meaning is :sure(_) { "" } else { ", and move its commas" }
  Choice { label: "Keep the {kept.shape.form.noun}{aside}", value, changes }
}

// A power of ten points to a slipped comma, or to a lakh that was taken for a million.
fn gap_between(one: Paise, other: Paise, style: Style) -> Text {
  (low, high) = (min(one, other), max(one, other))
  gap = "They're {as_figure(high - low, style)} apart."
  is_slip = low > 0 and high % low == 0 and high / low is 10 | 100 | 1000
  if is_slip { "{gap} One is exactly {high / low} times the other." } else { gap }
}

fn explanation(doubt: Doubt) -> (Text, Text) {
  match doubt {
    :commas(_) => (
      "Is a digit missing?",
      "These commas fit neither style. Check the figure against its source.",
    )
    :crore_or_credit => ("Is “Cr” crore or credit?", "One is ten million times the other.")
    :unread => (
      "Is this the whole amount?",
      "Another number or word comes before the “Only”. Mend it, or move it after that.",
    )
    :range(_, scale) =>
      ("Does “{scale}” cover both ends?", "If it doesn't, write “rupees” after the first.")
    :flaw(:garbled) => (
      "What should this say?",
      "It can't be read as one amount. Look for a slip, or a word out of place.",
    )
    :flaw(:finer_than_a_paisa) => (
      "Is the point in the right place?",
      "This comes to a fraction of a paisa, and nothing is ever rounded.",
    )
    :flaw(:too_large) =>
      ("Is it really this large?", "Amounts are read up to a thousand trillion rupees.")
  }
}

fn ways_out(entry: Entry, span: Span, written: Str, doubt: Doubt, style: Style) -> List<Choice> {
  proved require any form in entry.forms { form.span == span }
  claim if entry.has_forms_in_order() {
    every choice in result { choice.is_answer_for(entry) }
  }

  match doubt {
    :crore_or_credit => {
      mark = written.lower_ascii().find_bytes("cr") else panic("the doubt is about a Cr")
      (figure, rest) = (written[..mark].trim_end().trim_suffix("-"), written[mark + "Cr".size..])
      [reword(span, "{figure} crore{rest}"), reword(span, "{figure} credit{rest}")]
    }
    :range(low_size, scale) => [reword(span, "{written[..low_size]} {scale}{written[low_size..]}")]
    // Rewriting the amount would leave the rest of it unread.
    :unread => []
    :commas(_) | :flaw(_) =>
      entry.forms.filter_map(form => some(keep(entry, form, try form.value(), style)))
  }
}

fn reword(span: Span, text: Str) -> Choice {
  Choice { label: "Write “{text}”", changes: [Replacement { span, text }] }
}
