import test_tabs { css }
import ./helpers { lines, open_with, pick, style_switch, summed }
import ./money { Style }
import ./notices { notices_after_restyling }
import ./reading { Reading }
import ./restyling { restyle }

const in_millions = "(Rs. in million) / UPI 12.50 / IMPS 3.20 / Total 15.70"

test "a date and references below a scaled schedule stay as written" with test_tabs {
  rest = "Value date: 15 Jan 27 / Cheque No. ...... 447123"
    + " / Reference number of the payment: 44712345"
  tab = open_with(lines("{summed} / {rest}"))
  expect tab.texts(css(".summary")) == ["3 amounts, no questions"]
  expect tab.texts(css(".check")) == ["Adds up"]
  expect tab.texts(css(".asides li"))
    == ["Date 15 Jan 27", "Reference 447123", "Reference 44712345"]
  tab.click(style_switch)
  expect tab.value("Letter") == lines("{in_millions} / {rest}") and tab.count(css(".toast")) == 0
}

test "rows that are named by their day, or come before a later total, are converted"
    with test_tabs {
  (before, after) = each(
    (
      "(Rs. in lakh) / 15 Jan 27 / 16 Jan 31 / Total 58",
      "(Rs. in million) / 15 Jan 2.70 / 16 Jan 3.10 / Total 5.80",
    ),
    ("{summed} / Less: fees 7.00 / Net 150.00", "{in_millions} / Less: fees 0.70 / Net 15.00"),
  )
  tab = open_with(lines(before))
  expect tab.texts(css(".check")).last() == "Adds up"
  tab.click(style_switch)
  expect tab.value("Letter") == lines(after) and tab.count(css(".toast")) == 0
}

test "a row below the last total holds its schedule back, and is quoted" with test_tabs {
  letter = lines("{summed} / Exchange rate 83.25")
  tab = open_with(letter)
  tab.click(style_switch)
  expect tab.value("Letter") == letter
  expect tab.has_text(css(".toast"), "under “(Rs. in lakh)” wasn't restyled, since “83.25”")
}

test "a year isn't money, and holds its schedule back" with test_tabs {
  letter = lines(summed.replace(" / UPI", " / Particulars 2026 / UPI"))
  tab = open_with(letter)
  expect tab.texts(css(".amounts .value")) == ["₹1,25,00,000", "₹32,00,000", "₹1,57,00,000"]
  expect tab.count(css(".question")) == 0
  tab.click(style_switch)
  expect tab.value("Letter") == letter
  expect tab.has_text(css(".toast"), "under “(Rs. in lakh)” wasn't restyled, since “2026”")
}

const date_labels: List<Text> = [
  "", "Value date: ", "Dated ", "Date of issue - ", "Paid on ", "As at ",
]

const date_layouts: List<Text> = [
  "15 Jan YY", "1st March, YY", "Jan 15, YY", "15 Jan 'YY", "15 Jan 20YY",
]

const reference_labels: List<Text> = [
  "Cheque No.", "Ref", "UTR", "Invoice", "A/c", "Reference number of the payment",
  "UTR for this transfer", "Our reference with the bank", "Batch ID at our end",
]

const joints: List<Text> = [" ", ": ", " ...... ", " ____ ", " … ", " ----- ", "\t", " is "]
const year_layouts: List<Text> = ["Particulars 20YY", "20YY", "Quarter 20YY (audited)"]

type TwoDigits = Int where 10 <= it <= 99
type Serial = Int where 1_000 <= it <= 99_999_999

type NotMoney =
  | date(label: u8, layout: u8, year: TwoDigits)
  | reference(label: u8, joint: u8, number: Serial)
  | year(layout: u8, year: TwoDigits)

fn NotMoney.line(self) -> Text {
  match self {
    :date(label, layout, year) =>
      "{pick(date_labels, label)}{pick(date_layouts, layout).replace("YY", "{year}")}"
    :reference(label, joint, number) =>
      "{pick(reference_labels, label)}{pick(joints, joint)}{number}"
    :year(layout, year) => pick(year_layouts, layout).replace("YY", "{year}")
  }
}

// Its lines are those of a schedule in lakh or in million, with one more line among them.
fn expect_to_survive(line: Str, place: Int, has_total: Bool, from: Style) {
  (own, other) = if from == :indian { (summed, in_millions) } else { (in_millions, summed) }
  [letter, converted] = [own, other].map(schedule => {
    var all = lines(schedule).lines().map(each => Text(each))
    if not has_total { all.truncate(3) }
    all.insert(min(place, all.size), line)
    all.join("\n")
  }) else panic("there are two")

  expect restyle(letter, from) == letter
  to: Style = if from == :indian { :international } else { :indian }
  restyled = restyle(letter, to)
  is_said = not notices_after_restyling(restyled, Reading(restyled), to).is_empty()
  expect restyled == if is_said { letter } else { converted }
}

type Place = Int where 1 <= it <= 4

test "wherever a date, a reference or a year stands in a schedule, the switch leaves it" (
  number: NotMoney,
  place: Place,
  has_total: Bool,
  from: Style,
) {
  expect_to_survive(number.line(), place, has_total, from)
}

test "and it leaves any number below the last total" (digits: u32, from: Style) {
  for number in ["{digits}", "{digits}.25", "({digits % 1000}.5)"] {
    expect_to_survive("Rate {number}", 4, true, from)
  }
}

// What the page says after a switch that has to leave this letter as it is.
fn notices(letter: Str, style: Style = :international) -> List<Text> {
  expect restyle(lines(letter), style) == lines(letter)
  notices_after_restyling(lines(letter), Reading(lines(letter)), style)
}

const left = "The schedule under “(Rs. in lakh)” wasn't restyled, since"

test "the page says why a number holds its schedule back" {
  (letter, reason) = each(
    ("(Rs. in lakh) / A 5 / B 2099", "“2099” could be a year. If it's an amount, give it a comma."),
    (
      "{summed} / Fees 5.00 (Rupees Six Lakh Only)",
      "“5.00” is below its last total, and may not be in that scale.",
    ),
    (
      "(Rs. in lakh) / Paid on 15 Jan 27 / A 5 / B 6 / Total 11",
      "“27” could be part of a date or a reference. If it's an amount, give it decimals.",
    ),
  )
  expect notices(letter) == ["{left} {reason}"]
}

test "it holds in the heading's own style too, but is mentioned only if something was left" {
  expect notices("{summed} / Exchange rate 83.25", :indian) == []
  expect notices("{summed} / Lot 44712", :indian).size == 1
}

test "words, a comma, decimals or a right total show that a number is an amount" {
  (before, after) = each(
    ("A 1999 / B 2100 / C 2,026 / D 2026.00", "A 199.90 / B 210.00 / C 202.60 / D 202.60"),
    ("A 2000 (Rupees Twenty Crore Only)", "A 200.00 (Rupees Two Hundred Million Only)"),
    ("A 2000 / In words: Twenty Crore Only", "A 200.00 / In words: Two Hundred Million Only"),
    (
      "A 1 / B 2 / Total 3 / Fees 10 (Rupees Ten Lakh Only) / GST Nil",
      "A 0.10 / B 0.20 / Total 0.30 / Fees 1.00 (Rupees One Million Only) / GST Nil",
    ),
    ("A 1 / Fees on 15 Jan 27 / Total 28", "A 0.10 / Fees on 15 Jan 2.70 / Total 2.80"),
    ("A 1 / Cheques ..... 4471 / Total 4472", "A 0.10 / Cheques ..... 447.10 / Total 447.20"),
    ("15 Jan 27 / 16 Jan 131.50", "15 Jan 2.70 / 16 Jan 13.15"),
  )
  expect restyle(lines("(Rs. in lakh) / {before}"), :international)
    == lines("(Rs. in million) / {after}")
}

test "a year's digits are an amount if their words disagree, or if there's no scale" {
  expect Reading(lines("(Rs. in lakh) / A 2000 (Rupees Five Only)")).entries
      .map(entry => entry.verdict())
    == [:disputed(20_00_00_000_00, 5_00)]
  expect Reading(lines("(Rs.) / A 2000")).entries.map(entry => entry.value()) == [2_000_00]
}

test "the rest of the letter is still restyled" {
  held = "{summed} / Exchange rate 83.25"
  expect restyle(lines("₹2 crore /  / {held} /  / {summed}"), :international)
    == lines("₹20 million /  / {held} /  / {in_millions}")
}

expect notices("(Rs. in lakh) / UPI 125.00 / Total 125.00 / Exchange rate 83.25").size == 1
