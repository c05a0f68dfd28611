// The claims say what's written in a half's place. These tests read the whole letter again, with
// the new text among its neighbors.
import ./drafts { Draft }
import ./entries { Verdict }
import ./helpers { pick, verdicts }
import ./mentions { Shape }
import ./money { Paise, Style }
import ./questions { question_about }
import ./reading { Reading }
import ./replacements { replace_all }
import ./restyling { restyle, rewrites }
import ./writing { write }

const figures: List<Shape> = [
  Shape { form: :figures, lead: "₹" },
  Shape { form: :figures, lead: "Rs. ", tail: "/-" },
  Shape { form: :figures, lead: "Rs" },
  Shape { form: :figures, lead: "INR" },
  Shape { form: :figures, lead: "INR ", shows_zero_paise: true },
  Shape { form: :figures, unit: " rupees" },
  Shape { form: :figures },
]

const other_forms: List<Shape> = [
  Shape { form: :words, lead: "Rupees ", tail: " Only", casing: :title },
  Shape { form: :words, lead: "Rupees: ", tail: " only", casing: :sentence, is_paise_first: true },
  Shape { form: :words, lead: "Rupees:- ", tail: " Only", casing: :title },
  Shape { form: :words, lead: "INR ", casing: :upper, has_hyphens: false },
  Shape { form: :words, unit: " rupees" },
  Shape { form: :words },
  Shape { form: :short_form, lead: "₹" },
  Shape { form: :short_form },
]

const layouts: List<Text> = [
  "FIGURE (OTHER)",
  "OTHER (FIGURE)",
  "FIGURE, i.e. OTHER",
  "FIGURE Dr. (OTHER)",
  "Amount: FIGURE\nAmount in words: OTHER",
  "In words: OTHER\n\nIn figures: FIGURE",
]

const opening = "Ref: 12,50,000 of 15/01/2027, for USD 2,500,000.\n"
const closing = "; cheque no. 1,250,000 of 8 March 2027, for 25 lakh dirhams."

// Most slips are at a group that's empty or round, so a value has few digits that aren't zero.
data Digits { first: u8, places: u8, last: u8 }

fn Digits.value(self) -> Paise { Int(@first) * 10.pow(Int(@places % 15)) + @last }

data Pair { figure: u8, other: u8, layout: u8, style: Style }

fn Pair.letter(self, figure: Paise, other: Paise) -> Text {
  pair = pick(layouts, @layout)
    .replace("FIGURE", write(figure, pick(figures, @figure), @style))
    .replace("OTHER", write(other, pick(other_forms, @other), @style))
  opening + pair + closing
}

fn expect_to_read(letter: Str, verdict: Verdict) {
  expect (letter, verdicts(letter)) == (letter, [verdict])
  expect letter.starts_with(opening) and letter.ends_with(closing)
}

// Under a thousand, a short form is just a figure, and a figure has no commas to mark it as money.
fn Pair.can_hold(self, value: Paise) -> Bool {
  value >= 1_000_00
    or pick(figures, @figure).names_currency() and pick(other_forms, @other).form == :words
}

test "in any manner, a dispute outlasts restyling, and either answer settles it" (
  pair: Pair,
  one: Digits,
  another: Digits,
  style: Style,
) {
  (figure, other) = (one.value(), another.value())
  if figure == other or not pair.can_hold(min(figure, other)) { return }
  is_figure_first = not pick(layouts, pair.layout).cut_text("FIGURE").0.contains("OTHER")
  (first, second) = if is_figure_first { (figure, other) } else { (other, figure) }
  letter = pair.letter(figure, other)
  expect_to_read(letter, :disputed(first, second))

  restyled = restyle(letter, style)
  expect_to_read(restyled, :disputed(first, second))
  expect rewrites(Reading(restyled), style) == []

  for at, value in [first, second] { expect_to_read(answered(letter, at, style), :agreed(value)) }
}

fn answered(letter: Str, choice: Int, style: Style) -> Text {
  question = question_about(Reading(letter).entries[0], letter, style) else panic("no question")
  replace_all(letter, question.choices[choice].changes)
}

type Change = Int where 1 <= it <= 99

test "paise alone are compared with 'Paise' first too, and either answer settles them" (
  figure: u8,
  paise: Change,
  layout: u8,
) {
  if figure == paise { return }
  count = write(paise * 100, Shape { form: :words, casing: :title }, :indian)
  for words in ["Paise {count} Only", "PAISE {paise} ONLY", "Rupees Paise {count} Only"] {
    pair = pick(layouts, layout)
      .replace("FIGURE", write(figure, figures[0], :indian))
      .replace("OTHER", words)
    letter = opening + pair + closing
    is_figure_first = pair.cut_text(words).0.contains("₹")
    values = if is_figure_first { [Int(figure), paise] } else { [paise, Int(figure)] }
    expect_to_read(letter, :disputed(values[0], values[1]))
    for at, value in values {
      expect_to_read(answered(letter, at, :indian), :agreed(value))
    }
  }
}

test "an answer that's too small to stay a pair still gives both halves its value" {
  expect answered("₹500 (₹5 lakh)", 0, :indian) == "₹500 (₹500)"
  expect answered("5,000 (five hundred)", 1, :indian) == "500 (five hundred)"
}

test "in any manner, the other half follows a digit that's typed in the figure" (
  pair: Pair,
  rupees: u32,
  digit: u8,
) {
  value = (1_000 + Int(rupees)) * 100
  letter = pair.letter(value, value)
  figure = Reading(letter).entries[0].forms.first_where(half => half.shape.form == :figures)
    else panic("no figure")
  at = figure.span.start + figure.shape.lead.size + 1

  var draft = Draft(letter, at)
  draft.take_key("{letter[..at]}{digit % 10}{letter[at..]}", at + 1, pair.style)
  draft.follow(pair.style)

  digits = "{value}"
  typed = "{digits[..1]}{digit % 10}{digits[1..]}".to_int() else panic("they're all digits")
  expect_to_read(draft.text, :agreed(typed))
}
