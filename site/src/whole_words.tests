// A pair agrees only if every number in its words was read.
import test_tabs { css }
import ./helpers { open_with, pick, style_switch, values }
import ./mentions { Shape }
import ./money { Paise, Style }
import ./questions { question_about }
import ./reading { Reading }
import ./replacements { replace_all }
import ./restyling { restyle }
import ./writing { as_figure, write }

const with_plural = "(Rupees Five Lakh(s) Fifty Thousand Only)"

test "words go on past 'Lakh(s)', and are asked about if they differ" with test_tabs {
  tab = open_with("Rs. 5,00,000 {with_plural}")
  expect tab.texts(css(".choice strong")) == ["₹5,00,000", "₹5,50,000"]
  tab.click(css(".choice", showing: "Keep the figure"))
  expect tab.value("Letter") == "Rs. 5,00,000 (Rupees Five Lakh Only)"
}

test "such words agree with their figure, and are restyled whole" with test_tabs {
  tab = open_with("Rs. 5,50,000 {with_plural}")
  expect tab.texts(css(".verdict")) == ["Pair agrees"]
  tab.click(style_switch)
  expect tab.value("Letter") == "Rs. 550,000 (Rupees Five Hundred Fifty Thousand Only)"
}

test "a typeset hyphen doesn't cut words in two" with test_tabs {
  tab = open_with("Rupees Twenty\u{2010}Five Crore Only")
  expect tab.texts(css(".amounts .value")) == ["₹25,00,00,000"]
  tab.click(style_switch)
  expect tab.value("Letter") == "Rupees Two Hundred Fifty Million Only"
}

test "a bracket that ends in 'Only' is compared with the figure before it" with test_tabs {
  (letter, offered) = each(
    ("Rs. 5,00,000 (Rupees Five Lakh, 50 Thousand Only)", "₹5,00,000"),
    ("Rs. 5,00,000 (Rupees Five Lakh & 50/100 Only)", "₹5,00,000 ₹5,00,000.50"),
    ("Rs. 50,00,000 (Rupees - Five Lakh Only)", "₹50,00,000 ₹5,00,000"),
    ("Ref: ₹1,25,000 (Rupees One Lakh Only)", "₹1,25,000 ₹1,00,000"),
  )
  tab = open_with(letter)
  expect tab.texts(css(".summary")) == ["1 question to answer"]
  expect tab.texts(css(".choice strong")).join(" ") == offered
  expect not tab.screen().contains("Pair agrees")
}

test "a reference with no words is still a reference" with test_tabs {
  tab = open_with("Ref: 1,25,000")
  expect tab.texts(css(".asides li")) == ["Reference 1,25,000"]
}

fn spelled(value: Paise, style: Style = :indian) -> Text {
  write(value, Shape { form: :words, casing: :title }, style)
}

const marks = `!"#$%&'*+,-./:;<=>?@\^_|~`.char_list() + "‐‑‒–—−·•…’\u{ad}\u{200b}".char_list()

const breaks = marks.flat_map(mark => ["{mark}", "{mark} ", " {mark} "])
  + ["(s) ", " plus ", " with ", " uh ", " (s) ", " and a further ", " Rupees ", " and Rupees "]

const layouts: List<Text> = [
  "FIGURE (Rupees WORDS Only)",
  "FIGURE (WORDS only.)",
  "FIGURE per month (Rs. WORDS Only)",
  "FIGURE, i.e. WORDS only",
  "FIGURE\nAmount in words: Rupees WORDS Only",
  "In words: WORDS Only\nIn figures: FIGURE",
]

type Count = Int where 1 <= it <= 99

test "whatever comes between two parts of its words, a pair never agrees with just one part" (
  lakhs: Count,
  thousands: Count,
  has_digits: Bool,
  drawn: u8,
) {
  (high, low) = (lakhs * 1_00_000_00, thousands * 1_000_00)
  rest = if has_digits { "{thousands} Thousand" } else { spelled(low) }
  words = spelled(high) + pick(breaks, drawn) + rest
  for layout in layouts {
    for figure in [high, low, high + low] {
      letter = layout.replace("FIGURE", as_figure(figure, :indian)).replace("WORDS", words)
      found = values(letter)

      // It's read whole and agrees, or else there's a question.
      is_right = figure == high + low and found == [some(figure)]
      expect (letter, is_right or found.has(none)) == (letter, true)

      // The switch rewrites all of the words, or none.
      restyled = restyle(letter, :international)
      is_whole = Reading(restyled).entries.any(
        entry => entry.forms.any(form => form.shape.form != :figures and form.value() == high + low)
      )
      expect (restyled, is_whole or restyled.contains(words)) == (restyled, true)
    }
  }
}

const figure_layouts: List<Text> = [
  "Rs. SUM", "₹SUM/-", "Ref: ₹SUM", "Cheque No. ₹SUM/-", "UTR INRSUM", "SUM rupees", "₹SUM Dr.",
  "Amount: SUM", "(Rs.)\nFees SUM",
]

const openings: List<Text> = [
  "Rupees ", "Rupees - ", "Rupees-", "Rs. = ", "being Rupees ", "in all, INR ", "net of tax: ₹",
]

const closings: List<Text> = [" Only", " only.", " per month only", " (net) Only", "/- ONLY"]

test "a bracket that ends in 'Only' is compared with any rupee figure, whatever else it says" (
  one: u32,
  other: u32,
  picks: (u8, u8, u8),
  style: Style,
) {
  (figure, words) = ((1_000 + Int(one)) * 100, (1_000 + Int(other)) * 100)
  before = pick(figure_layouts, picks.0).replace("SUM", as_figure(figure, style).trim_prefix("₹"))
  for value in [figure, words] {
    for amount in [spelled(value, style), Text(as_figure(value, style).trim_prefix("₹"))] {
      letter = "{before} ({pick(openings, picks.1)}{amount}" + "{pick(closings, picks.2)})"
      expect (letter, Reading(letter).entries.map(entry => entry.forms.map(form => form.value())))
        == (letter, [[some(figure), some(value)]])
    }
  }
}

test "a form's plurals and a PDF's hyphens are read wherever they are" {
  (indian, international) = each(
    ("Rupee(s) Two Crore(s) Only", "Rupee(s) Twenty Million Only"),
    ("RUPEES FIVE LAC(S) TWO HUNDRED(S) ONLY", "RUPEES FIVE HUNDRED THOUSAND TWO HUNDRED ONLY"),
    ("₹25 lakh(s) in all", "₹2.50 million in all"),
    ("(Rs. in lakh(s))\nUPI 5", "(Rs. in million)\nUPI 0.50"),
    ("twenty\u{ad}five lakh", "two million five hundred thousand"),
    ("Rupees Five Lakh 50/100 Only", "Rupees Five Hundred Thousand and Fifty Paise Only"),
    ("INV\u{2010}1,25,000", "INV\u{2010}1,25,000"),
  )
  expect restyle(indian, :international) == international
}

expect Reading("15\u{2010}01\u{2010}2027").asides.map(aside => aside.kind) == [:date]

test "nor does it agree if a number follows its 'Only', or if there's no 'Only'" {
  words = each(
    " (Rupees Five Lakh Only and Fifty Paise)",
    " (Rupees Five Lakh, 50 Thousand)",
    " (Five Lakh - Fifty Thousand Rupees Only)",
    "\nIn words: Rupees Five Lakh - Fifty Thousand.\nThank you.",
    "\nIn words: Rupees Five Lakh Only and 50 Paise",
    "\nIn words: Rupees Five Lakh,\n50 Thousand Only",
    "\nIn words: Rupees Five Lakh 050 Only",
    " Rupees Five Lakh / Fifty Thousand Only",
    " (Rupees Five Lakh ५० Only)",
    " (₹5 lakh) (Rupees Five Lakh, 50 Thousand Only)",
  )
  expect values("₹5,00,000{words}") == [none]
}

test "a number that's no part of the words doesn't stop a pair from agreeing" {
  words = each(
    " (Rupees Five Lakh, including 18% GST)",
    " (five lakh, 2%)",
    " (Rupees Five Lakh Only, one-time)",
    " (Rupees Five Lakh Only, 15/01/2027)",
    "\nIn words: Rupees Five Lakh. Enclosed two only.",
    "\nIn words: Rupees Five Lakh, 2 cheques only",
    "\nIn words: Rupees Five Lakh\t2",
    "\nIn words: Rupees Five Lakh\n2. Only this is due.",
    "\nIn words: Rupees Five Lakh Only\nTwo only",
  )
  expect values("₹5,00,000{words}") == [5_00_000_00]
}

expect values("Rupees five lakh, i.e. 5,00,000 only") == [5_00_000_00]

test "a bracket with more than one number, or a word that could be one, is asked about" {
  bracket = each(
    "(Rupees Five Lakh and a fee of Rs. 500 only)",
    "(Rupees Five Lakh for 2 months only)",
    "(for 2 months, Rupees Five Lakh Only)",
    "(Rupees Five Lakh on 15/01/2027 only)",
    "(USD 6,000 or Rupees Five Lakh Only)",
    "(Rupees 5 Lakh, Fifty Thousand Only)",
    "(Five Lakh Pachas Hazaar Only)",
  )
  letter = "₹5,00,000 {bracket}"
  entries = Reading(letter).entries
  expect entries.any(entry => entry.value() is none)
  expect not entries.any(entry => entry.verdict() is :agreed(_))
  expect restyle(letter, :international) == "₹500,000 {bracket}"

  // No answer may delete the bracket's other words.
  for entry in entries {
    expect (question_about(entry, letter, :indian)?.choices.size else 0) == 0
  }
}

test "one that holds no rupee amount is a remark" {
  remark = each(
    "by NEFT only",
    "for two months only",
    "for clause five only",
    "two hundred shops only",
    "one-time only",
    "2 lakh shares only",
    "USD 6,000 only",
    "Six Thousand in dollars only",
    "until 15/01/2027 only",
  )
  expect Reading("₹5,00,000 ({remark})").entries.map(entry => entry.verdict())
    == [:alone(5_00_000_00)]
}

test "its words make money of a figure with a currency, but not of a reference" {
  words = " (Rupees Six Only)"
  figure = each("INR500", "₹500.0000", "Ref: ₹500", "No. ₹0.005 lakh")
  expect Reading(figure + words).entries.map(entry => entry.verdict()) == [:disputed(500_00, 6_00)]
  expect values(each("Ref: 1,25,000", "Ref: RS2024001", "UTR: INR 4471") + words) == [6_00]
  expect values("Ref: ₹1,25,000{each("", " (for 2 months only)", " (USD Six Only)")}") == []
}

test "the dash after its 'Rupees' doesn't subtract a row, and stays through an answer" {
  row = "B ₹6 (Rupees{each("-", " -", " – ")}Six Only)"
  expect Reading("A ₹5\n{row}\nTotal ₹11").totals().map(total => total.check) == [:adds_up]
  expect restyle(row.replace("6", "6,00,000").replace("Six", "Six Lakh"), :international)
    == row.replace("6", "600,000").replace("Six", "Six Hundred Thousand")
}

expect values("Five Lakh, 50 Thousand Only (₹50,000)") == [none]
expect values("₹5,00,000\nIn words: Rupees Five Lakh (Fifty Thousand) Only") == [none]
expect values("In words: Rupees Five Lakh ({each("5,00,000", "₹5 lakh")}) only") == [5_00_000_00]
expect values("Ref: ₹1,25,000 ({each("being One", "1")} Lakh Only)") == [none]

test "keeping the figure mends broken words as words" {
  letter = "₹5,00,000 (Rupees Five Lakh, 50 Thousand Only)"
  question = question_about(Reading(letter).entries[0], letter, :indian) else panic("no question")
  expect question.choices.map(choice => replace_all(letter, choice.changes))
    == ["₹5,00,000 (Rupees Five Lakh Only)"]
}

test "digits that could be a code are compared with their words, but get no commas" {
  expect restyle("INR20270108 (Rupees Five Lakh Only)", :international)
    == "INR20270108 (Rupees Five Hundred Thousand Only)"
}

expect values("₹1,00,000 per month (Rs. One Lakh(s) 1 Thousand Only)") == [none]
