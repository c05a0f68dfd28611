// What the page asks about an amount that it can't trust, and what each answer does to the letter.
import ./entries { Entry }
import ./mentions { Doubt, Mention }
import ./money { Paise, Style }
import ./phrases { Flaw }
import ./replacements { Replacement }
import ./spans { Span }
import ./writing { as_figure, write }

// `value` is what the amount comes to if this is chosen.
pub data Choice { label: Text, value: Paise? = none, changes: List<Replacement> }

pub data Question { span: Span, title: Text, detail: Text, choices: List<Choice> }

pub fn question_about(entry: Entry, letter: Str, style: Style) -> Question? {
  // The page asks about every amount that it has no value for, and about no other.
  claim (result is none) == (entry.value() is not none)

  // A pair that disagrees is offered with both of its values.
  claim if entry.verdict() is :disputed(one, other) {
    result?.choices is some([first, second]) and first.value == one and second.value == other
  }

  match entry.verdict() {
    :alone(_) | :agreed(_) => none
    :disputed(one, other) => {
      second = entry.second else panic("a dispute takes two halves")
      choices: List<Choice> = [
        keep(entry, entry.first, one, style),
        keep(entry, second, other, style),
      ]
      Question {
        span: with_closing_bracket(entry.span(), letter),
        title: "These disagree. Which is right?",
        detail: gap_between(one, other, style),
        choices,
      }
    }
    :doubtful(mention) => {
      :unsure(doubt) = mention.meaning else panic("a doubtful mention has a doubt")
      (title, detail) = explanation(doubt)
      choices = ways_out(entry, mention.span, mention.span.of_text(letter), doubt, style)
      Question { span: mention.span, title, detail, choices }
    }
  }
}

fn with_closing_bracket(span: Span, letter: Str) -> Span {
  if letter.get(span.end) is some(')' | ']') { Span { ..span, end: span.end + 1 } } else { span }
}

fn keep(entry: Entry, kept: Mention, value: Paise, style: Style) -> Choice {
  changes = entry.halves().filter(half => half.meaning != :sure(value)).map(half => {
    Replacement { span: half.span, text: write(value, half.shape, kept.style else style) }
  })

  aside = if kept.meaning is :sure(_) { "" } else { ", and move its commas" }
  Choice { label: "Keep the {kept.shape.form.noun}{aside}", value, changes }
}

// A power of ten points to a slipped comma, or to a lakh that was taken for a million.
fn gap_between(one: Paise, other: Paise, style: Style) -> Text {
  (low, high) = (min(one, other), max(one, other))
  gap = "They're {as_figure(high - low, style)} apart."
  is_slip = low > 0 and high % low == 0 and high / low is 10 | 100 | 1000
  if is_slip { "{gap} One is exactly {high / low} times the other." } else { gap }
}

fn explanation(doubt: Doubt) -> (Text, Text) {
  match doubt {
    :commas(_) => (
      "Is a digit missing?",
      "These commas fit neither style. Check the figure against its source.",
    )
    :crore_or_credit => ("Is “Cr” crore or credit?", "One is ten million times the other.")
    :range(_, scale) =>
      ("Does “{scale.name}” cover both ends?", "If it doesn't, write “rupees” after the first.")
    :flaw(:garbled) => (
      "What should this say?",
      "It can't be read as one amount. Look for a slip, or a word out of place.",
    )
    :flaw(:finer_than_a_paisa) => (
      "Is the point in the right place?",
      "This comes to a fraction of a paisa, and nothing is ever rounded.",
    )
    :flaw(:too_large) =>
      ("Is it really this large?", "Amounts are read up to a thousand trillion rupees.")
  }
}

fn ways_out(entry: Entry, span: Span, written: Str, doubt: Doubt, style: Style) -> List<Choice> {
  match doubt {
    :crore_or_credit => {
      figure = written[..written.size - "Cr".size].trim_end()
      [reword(span, "{figure} crore"), reword(span, "{figure} credit")]
    }
    :range(low_size, scale) => [
      reword(span, "{written[..low_size]} {scale.name}{written[low_size..]}"),
    ]
    :commas(_) | :flaw(_) =>
      entry.halves().filter_map(half => some(keep(entry, half, try half.value(), style)))
  }
}

fn reword(span: Span, text: Str) -> Choice {
  Choice { label: "Write “{text}”", changes: [Replacement { span, text }] }
}
