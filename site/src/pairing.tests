import ./entries { Verdict }
import ./helpers { after_typing, pick, verdicts }
import ./money { Paise, Style }
import ./questions { question_about }
import ./reading { Reading }
import ./replacements { replace_all }
import ./restyling { Piece, restyle, rewrites, substance }
import ./writing { as_figure, as_words }

test "a label that ends in 'in words' pairs its amount with the one before" {
  label = each(
    "Net amount in words:",
    "Total amount in words:",
    "Amount payable (in words):",
    "Rs. in words:",
  )
  expect verdicts("Net amount: Rs. 50,00,000\n{label} Rupees Five Lakh Only")
    == [:disputed(50_00_000_00, 5_00_000_00)]
}

test "a label doesn't take an amount that has a partner" {
  fee = each(
    "Rs. 500 (Rupees Five Hundred Only)",
    "Rupees Five Hundred Only (Rs. 500)",
    "Rs. 500 (five hundred)",
    "Rs. 500/- Rupees Five Hundred Only",
  )
  name = each("Net amount", "Amount")
  words = "{name} in words: Rupees Five Lakh Only"
  figure = "{name} in figures: Rs. 5,00,000"
  expect verdicts(each("Fee: {fee}\n{words}\n{figure}", "Fee: {fee}\n{figure}\n{words}"))
    == [:agreed(500_00), :agreed(5_00_000_00)]
}

test "a label's other words don't matter, even if they have numbers in them" {
  name =
    each("Instalment two", "Tranche 2.1", "Total for 2026-27 under invoice 4471, with 18% GST,")
  expect verdicts("₹500\n{name} in words: two hundred") == [:disputed(500_00, 200_00)]
  expect verdicts("Rupees Five Hundred\n{name} in figures: ₹200") == [:disputed(500_00, 200_00)]
}

test "a label takes only an amount that's near, and in the other form" {
  text = each(
    "₹500\nThank you.\nNet amount in words: Rupees Two Hundred Only",
    "₹500\n\nNet amount in words: Rupees Two Hundred Only",
    "₹500\nNet amount in figures: ₹200",
    "Rupees Five Hundred Only\nNet amount in words: Rupees Two Hundred Only",
    "₹500 must be written in words. Rupees Two Hundred Only is the fee.",
  )
  expect verdicts(text) == [:alone(500_00), :alone(200_00)]
}

test "a label takes the amount just before it, and no earlier one" {
  expect verdicts("₹5 and ₹6\nNet in words: Rupees Five Only")
    == [:alone(5_00), :disputed(6_00, 5_00)]
  expect verdicts("₹5 and six rupees\nNet in words: Rupees Five Only")
    == [:alone(5_00), :alone(6_00), :alone(5_00)]
  expect verdicts("₹5 and ₹6 (six)\nNet in words: Rupees Five Only")
    == [:alone(5_00), :agreed(6_00), :alone(5_00)]
}

test "labelled words stay with a figure in their brackets, but not with one that's only beside them" {
  expect verdicts("₹5\nNet in words: Rupees Six Only (₹6)") == [:alone(5_00), :agreed(6_00)]
  expect verdicts("₹5\nNet in words: Rupees Six Only, ₹2 being tax")
    == [:disputed(5_00, 6_00), :alone(2_00)]
}

test "a number with no currency is taken if it agrees, or if there's no amount to take" {
  words = "\nNet in words: Rupees Six Only"
  expect verdicts("Total: 6.50{words}") == [:disputed(6_50, 6_00)]
  expect verdicts("Fee ₹5, total 6.00{words}") == [:alone(5_00), :agreed(6_00)]
  expect verdicts("₹5 at 83.25{words}") == [:disputed(5_00, 6_00)]
  expect verdicts("Interest at 7.5% applies{words}") == [:alone(6_00)]
}

expect verdicts("₹500\n\nAmount in words: two hundred") == [:disputed(500_00, 200_00)]

test "digits after an amount's label pair with words that disagree" {
  expect verdicts("Amount: 5000000 (Rupees Five Lakh Only)")
    == [:disputed(50_00_000_00, 5_00_000_00)]
}

test "so do digits after 'Amount payable' or 'Total'" {
  figure = each("Amount payable: 5000000", "Total-50,00,000")
  expect verdicts("{figure} (Rupees Five Lakh Only)") == [:disputed(50_00_000_00, 5_00_000_00)]
}

test "the label makes a figure of digits that would pass for a year or a reference" {
  (digits, value) = each(("2027", 2_027_00), ("125000000", 12_50_00_000_00), ("00500", 500_00))
  label = each("Amount: ", "Net amount ", "Amount-", "Total (in figures):\n", "Amount (Rs.) ..... ")
  words = each(" (Rupees Six Only)", " (six)", " Rupees Six Only", "\nIn words: Six Only")
  expect verdicts(label + digits + words) == [:disputed(value, 6_00)]
}

// LABEL stands for a label and its mark, and NAME for the label alone.
const labelled_layouts: List<Text> = [
  "LABELFIGURE (WORDS)",
  "Invoice LABELFIGURE (WORDS)",
  "LABELFIGURE WORDS",
  "LABEL\nFIGURE (WORDS)",
  "LABELFIGURE\nIn words: WORDS",
  "In words: WORDS\nLABELFIGURE",
  "WORDS (LABELFIGURE)",
  "LABELFIGURE\n\nNAME in words: WORDS",
  "WORDS\n\nNAME in figures: FIGURE",
]

test "each label of an amount ties any figure to its words, with a colon or a dash" (
  rupees: u32,
  style: Style,
  drawn: u8,
) {
  value = (7 + Int(rupees)) * 100
  grouped = as_figure(value, style).trim_prefix("₹")
  figures = [grouped, "{value / 100}", "Rs{grouped}", "Rs. {grouped}/-"]
  figure = pick(figures, drawn)
  layout = pick(labelled_layouts, drawn)
  is_figure_first = layout.cut_text("WORDS").0.contains("FIGURE")
  verdict: Verdict = if is_figure_first { :disputed(value, 6_00) } else { :disputed(6_00, value) }
  for name in ["Amount", "Amount payable", "Amount due", "AMOUNT PAID", "Total"] {
    for mark in [": ", ":", "-", " - ", "–", " — ", ":- "] {
      letter = layout
        .replace("LABEL", name + mark)
        .replace("NAME", name)
        .replace("FIGURE", figure)
        .replace("WORDS", "Rupees Six Only")
      expect (letter, verdicts(letter)) == (letter, [verdict])
    }
  }
}

test "a total of things isn't the figure for the words below it" {
  things = each("Total: 25 transactions", "in total 3 instalments", "total 18% GST")
  expect verdicts("₹500, {things}\nAmount in words: Rupees Five Hundred Only") == [:agreed(500_00)]
}

test "no label makes money of a reference or a date" (number: u32, manner: Manner) {
  words = as_words(Int(number) * 100, manner.style)
  for aside in [
    "Cheque No. {number}", "Amount ref: {number}", "Amount #{number}", "Invoice {number}",
    "Cheque No. in figures: {number}", "Account number (in figures): {number}",
    "Amount: SETT/{number}", "Amount: 15/01/2027", "Date in figures: 15.01.2027",
    "Ref: TOTAL-{number}", "Invoice: TOTAL-{number}", "INV-TOTAL-{number}", "Total-A{number}",
    "Total/{number}", "PAID-{number}", "Amount due-15/01/2027",
  ] {
    for letter in [
      "{aside} ({words})",
      "{aside}\n{manner.label()} in words: {words}",
      "Net amount in words: {words}\n{aside}",
    ] {
      expect (letter, verdicts(letter)) == (letter, [:alone(Int(number) * 100)])
      expect Reading(letter).asides.first()?.kind is some(:reference | :date)
    }
  }
}

test "nor does a label that spells out a date, a reference or a rate" {
  line = each(
    "Date in figures: 15012027",
    "Date of issue (in figures): 20270115",
    "Value date in figures: 150127",
    "Year in figures: 2027",
    "Ref no. in figures: 1,25,000",
    "Date in words: Eight January Two Thousand Twenty-Seven",
    "Year in words: Two Thousand Twenty-Seven",
    "Cheque number in words: Five Hundred Twelve",
    "Rate in words: five percent",
  )
  expect verdicts("{each("₹500", "Rupees Five Hundred Only")}\n{line}") == [:alone(500_00)]
}

test "an amount's label may still mention a date" {
  text = each(
    "Rupees Five Only\nPaid to date in figures: 500000",
    "Rupees Five Only\nTotal for the year in figures: 500000",
    "₹5\nTotal for the year in words: Five Lakh",
  )
  expect verdicts(text) == [:disputed(5_00, 5_00_000_00)]
}

test "digits that could be a date are money unless their own label says otherwise" {
  label = each("Date: 15.01.2027\nNet", "Due this year\nNet", "Amount on the due date")
  expect verdicts("{label} in figures: 120100\nIn words: Rupees Five Only")
    == [:disputed(1_20_100_00, 5_00)]
}

expect verdicts("Rupees Five Only\nNet in figures:\n50") == [:disputed(5_00, 50_00)]

test "a label never pairs rupees with another currency" {
  expect verdicts("₹5,00,000\nNet amount in words: US Dollars Six Thousand Only")
    == [:alone(5_00_000_00)]
  expect verdicts("Amount: 6000 QAR\nNet amount in words: Rupees Five Lakh Only")
    == [:alone(5_00_000_00)]
  expect verdicts("₹50,00,000 (USD 60,000)\nNet amount in words: Rupees Five Lakh Only")
    == [:disputed(50_00_000_00, 5_00_000_00)]
}

test "the words may come before 'Amount'" {
  text = each("In words: Rupees Five Only\nAmount: 500", "Rupees Five Only (Amount: 500)")
  expect verdicts(text) == [:disputed(5_00, 500_00)]
  expect verdicts("Fee: Rupees Five Only\nAmount: 500\nIn words: Five Hundred Only")
    == [:alone(5_00), :agreed(500_00)]
}

expect verdicts("Amount: 5000000") == []
expect verdicts("Row\tAmount\n1 Rupees Five Only") == [:alone(5_00)]

test "'Paise Nil', a colon or a 'Dr.' doesn't hide a pair" {
  text = each(
    "Rs. 50,00,000 (Rupees Five Lakh and Paise Nil Only)",
    "Rs. 50,00,000 (Rupees Five Lakh and Nil Paise Only)",
    "Rs. 50,00,000 (Rupees: Five Lakh Only)",
    "Rs. 50,00,000 Dr. (Rupees Five Lakh Only)",
  )
  expect verdicts(text) == [:disputed(50_00_000_00, 5_00_000_00)]
}

expect verdicts("Rs. 50,00,000 (Rupees:- Five Lakh Only)") == [:disputed(50_00_000_00, 5_00_000_00)]

expect verdicts("Rs. 50,00,000 (inclusive of {each("", "18% ")}GST) (Rupees Five Lakh Only)")
  == [:disputed(50_00_000_00, 5_00_000_00)]

expect verdicts("Rs. 0.05 (Paise Fifty Only)") == [:disputed(5, 50)]

test "a short form reaches its words in the same way, and may have a third form" {
  expect verdicts("₹50 lakh per month (Rupees Five Lakh Only)")
    == [:disputed(50_00_000_00, 5_00_000_00)]
  text = each(
    "₹5,00,000 per month (Rupees Five Lakh Only) (₹50 lakh)",
    "₹5,00,000, i.e. ₹5 lakh per month (Rupees Fifty Lakh Only)",
  )
  expect verdicts(text) == [:disputed(5_00_000_00, 50_00_000_00)]
}

test "so does a figure with no currency, unless it has the shape of a reference" {
  figure = each("a sum of 5000000", "Rent 5000000.00", "Amount: 5000000")
  expect verdicts("{figure} per month (Rupees Five Lakh Only)")
    == [:disputed(50_00_000_00, 5_00_000_00)]
  expect verdicts("a sum of 100000000 per month (Rupees Five Lakh Only)") == [:alone(5_00_000_00)]
}

test "bracketed words reach no further than that" {
  before = each(
    "After fees of Rs. 500, the balance",
    "Rs. 500 and USD 6,000",
    "Rs. 500 is the total fee",
    "Rs. 500 for two months",
    "Rs. 500 for 2 months",
    "Rs. 500 p.m.",
    "Rs. 500 per\nmonth",
    "Rs. 500 per month\n",
    "Rs. 500 (net)\n",
    "Rs. 500 (net) (final)",
    "Rs. 500 (net) per month",
    "Rs. 500 (about USD 6)",
  )
  expect verdicts("{before} (Rupees Five Lakh Only) is paid")
    == [:alone(500_00), :alone(5_00_000_00)]
}

test "nor if they don't end in 'Only', or the remark has rupees in it" {
  expect verdicts("₹500 per month (Rupees Five Lakh)") == [:alone(500_00), :alone(5_00_000_00)]
  expect verdicts("₹500 (with ₹90 as GST) (Rupees Five Lakh Only)")
    == [:alone(500_00), :alone(90_00), :alone(5_00_000_00)]
}

test "nor to a reference, a date, a count, a rate or a foreign sum" {
  before = each(
    "Cheque No. 500123",
    "Cheque No. 500123 is enclosed",
    "on 15/01/2027 we paid",
    "a total of 12 instalments",
    "3,000 merchants were paid",
    "interest of 7.25 per cent",
    "within 2.5 working days",
    "4471 for rent",
    "USD 6,000 per month",
  )
  expect verdicts("{before} (Rupees Five Lakh Only)") == [:alone(5_00_000_00)]
}

expect verdicts("₹5,00,000 {each("in US dollars", "(in USD)")} (Six Thousand Only)")
  == [:alone(5_00_000_00)]

test "a figure that's alone in brackets has its words after it, unless it follows another" {
  expect verdicts("Net (₹500) (Rupees Six Only)") == [:disputed(500_00, 6_00)]
  expect verdicts("₹6 (₹500) (Rupees Six Only)") == [:alone(6_00), :alone(500_00), :alone(6_00)]
}

// The ways of laying out a pair that README.md gives. FIGURE, DIGITS and WORDS stand for its
// halves, and NAME for a label's other words.
const layouts: List<Text> = [
  "FIGURE (WORDS)",
  "FIGURE Dr (WORDS)",
  "FIGURE Dr. (WORDS)",
  "FIGURE Dr. (i.e. WORDS)",
  "FIGURE debit (WORDS)",
  "FIGURE credit [WORDS]",
  "FIGURE monthly (WORDS)",
  "FIGURE per month [WORDS]",
  "FIGURE as full settlement (WORDS)",
  "FIGURE (inclusive of 18% GST) (WORDS)",
  "FIGURE [due 15/01/2027, under clause 4(a), in two parts] (WORDS)",
  "Net amount: FIGURE\nNAME in words: WORDS",
  "Total: FIGURE\nNAME (in words): WORDS",
  "FIGURE is due in two parts by 15/01/2027.\nNAME In Words - WORDS",
  "FIGURE; NAME in words:\nWORDS",
  "FIGURE (being the NAME in words: WORDS)",
  "NAME in figures: FIGURE\nNAME in words: WORDS",
  "NAME in words: WORDS\nNAME [in figures]: FIGURE",
  "NAME in words: WORDS\nNAME in figures: DIGITS",
  "NAME (in figures): DIGITS\nNAME (in words): WORDS",
  "Amount: DIGITS (WORDS)",
  "Amount: DIGITS Dr. (WORDS)",
  "Amount DIGITS\nNAME in words: WORDS",
]

const label_parts: List<Text> = [
  "Net amount", "Total", "Rs.", "Rupees", "(INR)", "payable to you after set-off", "for March 2027",
  "under invoice no. 4471", "with 18% GST", "at 7.5 per cent", "of this cheque", "in two parts",
]

const ways_to_say_no_paise: List<Text> = ["", " and Paise Nil", " Paise Nil", " and Nil Paise"]

type Picks = List<u8> where it.size <= 4
data Manner { name: Picks, has_colon: Bool, no_paise: u8, style: Style }

// In the middle of a label, "2027 Rupees" would be an amount of its own.
fn Manner.label(self) -> Text {
  label = @name.map(drawn => pick(label_parts, drawn)).join(" ")
  label.replace("2027 Rupees ", "2027, Rupees ").replace("4471 Rupees ", "4471, Rupees ")
}

fn Manner.letter(self, layout: Str, figure: Paise, words: Paise) -> Text {
  var written = as_words(words, @style)
  if @has_colon { written = written.replace("Rupees", "Rupees:") }
  if words % 100 == 0 {
    written = written.replace(" Only", pick(ways_to_say_no_paise, @no_paise) + " Only")
  }

  layout
    .replace("NAME", @label())
    .replace("FIGURE", as_figure(figure, @style).replace("₹", "Rs. "))
    .replace("DIGITS", as_figure(figure, @style).replace("₹", "").replace(",", ""))
    .replace("WORDS", written)
}

// All of a letter but the halves of its amounts.
fn surroundings(letter: Str) -> List<Piece> {
  substance(letter).filter(piece => piece is :words(_))
}

test "a pair in any layout gives both values, which restyling keeps and either answer settles" (
  manner: Manner,
  one: u32,
  other: u32,
) {
  set_time_limit(120s)
  words = Int(one) * 100
  for layout in layouts {
    expect verdicts(manner.letter(layout, words, words)) == [:agreed(words)]
    for figure in [words + 1, words * 10, Int(other) * 100].filter(value => value != words) {
      letter = manner.letter(layout, figure, words)
      is_figure_first = not layout.starts_with("NAME in words")
      (first, second) = if is_figure_first { (figure, words) } else { (words, figure) }
      expect (letter, verdicts(letter)) == (letter, [:disputed(first, second)])
      for style in Style.all {
        restyled = restyle(letter, style)
        expect verdicts(restyled) == [:disputed(first, second)]
        expect rewrites(Reading(restyled), style) == []
      }

      question =
        question_about(Reading(letter).entries[0], letter, manner.style) else panic("no question")
      for choice in question.choices {
        answered = replace_all(letter, choice.changes)
        expect verdicts(answered) is [:agreed(value)] and value == choice.value
        expect surroundings(answered) == surroundings(letter)
      }
    }
  }
}

test "in any layout each half follows the other, and nothing around them changes" (manner: Manner) {
  set_time_limit(120s)
  for layout in layouts {
    letter = manner.letter(layout, 6_000_00, 6_000_00)
    for (place, keys) in [("000", "0"), ("Six", "ty")] {
      after = after_typing(letter, place, keys, manner.style)
      expect (after, verdicts(after)) == (after, [:agreed(60_000_00)])
      expect surroundings(after) == surroundings(letter)
    }
  }
}

test "a long line of unmatched brackets is read in seconds" {
  set_time_limit(30s)
  expect verdicts(each("₹5 (a ", "a) to 5 lakh ").repeat(40_000)).size == 40_000
}
