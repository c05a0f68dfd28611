import test_tabs { css }
import ./helpers { in_lakh, lines, open_with, pick, style_switch }
import ./highlights { stretches }
import ./money { Style }
import ./notices { notices_after_restyling }
import ./reading { Reading }
import ./replacements { replace_all }
import ./restyling { restyle }
import ./total_questions { question_about_total }

test "a heading and its numbers go to the other style and back" {
  (indian, international) = each(
    ("(₹ in Lakhs) / A 12.50 / B (0.01) / C Nil", "(₹ in Millions) / A 1.25 / B (0.001) / C Nil"),
    ("(INR LAKH) /  / A 12,50,000.00 Dr", "(INR MILLION) /  / A 125,000.00 Dr"),
    (
      "(Rs. lakh) / A 0.0000001 / B Rs. 5 lakh",
      "(Rs. million) / A 0.00000001 / B Rs. 500 thousand",
    ),
    ("(Rs. in thousands) / A 1,25,000.00 / B 1,250", "(Rs. in thousands) / A 125,000.00 / B 1,250"),
    ("Amount (Rs.) / A 1,25,000 / B 500", "Amount (Rs.) / A 125,000 / B 500"),
  )
  expect restyle(lines(indian), :international) == lines(international)
  expect restyle(lines(international), :indian) == lines(indian)
}

test "crores go to millions and billions to lakhs, with two decimals or more" {
  (before, style, after) = each(
    ("(₹ crore) / A 12 / B 0.00001", Style.international, "(₹ million) / A 120.00 / B 0.0001"),
    ("(₹ in Cr.) / A 1,250.5", Style.international, "(₹ in Million) / A 12,505.00"),
    ("(INR bn) / A 12.5", Style.indian, "(INR lakh) / A 1,25,000.00"),
    ("(₹ crore) / A 12 / B 125,000.5", Style.indian, "(₹ crore) / A 12 / B 1,25,000.50"),
  )
  expect restyle(lines(before), style) == lines(after)
}

// The rows with their own currency could have been meant in lakh.
test "a heading stays if it's foreign, or covers nothing" (style: Style) {
  letter = lines(each("(USD million) / A 1,250.50", "(Rs. in lakh) / A Rs. 12.50 / B Nil"))
  expect restyle(letter, style) == letter
}

const not_converted = "could be in lakh too, but wouldn't be converted"

test "a schedule that can't change as a whole stays as written, and the page says why" {
  (row, reason) = each(
    ("B 1.00 | 2.00", "a row has more than one number. “1.00” {not_converted}"),
    ("B 1 | 2", "a row has more than one number"),
    ("B 12,50.00", "one of its figures has an open question"),
    ("B 5.00 Cr", "one of its figures has an open question. “5.00 Cr” {not_converted}"),
    ("Total (in lakh) 5.00", "a scale is named in another place too"),
    ("B ₹5,00,000 (₹0.005 lakh)", "“₹5,00,000” {not_converted}"),
    ("B ₹0.005 lakh", "it would then read differently"),
    ("On ₹5,00,000 (₹0.005 lakh) B 6", "it would then read differently"),
  )
  schedule = lines("(Rs. in lakh) /  / A 5.00 (Rupees Five Lakh Only) / {row}")
  restyled = restyle("₹2 crore\n\n{schedule}\n\n₹3 crore", :international)
  expect restyled == "₹20 million\n\n{schedule}\n\n₹30 million"
  expect notices_after_restyling(restyled, Reading(restyled), :international)
    == ["The schedule under “(Rs. in lakh)” wasn't restyled, since {reason}."]
}

test "an amount that has to stay doesn't hold back a schedule" {
  stays = "Fee 1,01,105{each("\n", "\n\n")}Schedule"
  expect restyle(lines("{stays} (Rs. in lakh) /  / A 5 / B 6"), :international)
    == lines("{stays} (Rs. in million) /  / A 0.50 / B 0.60")
}

// Written by moving the point, and not by the page's own writer.
fn in_units(paise: Int, scale: Scale) -> Text {
  digits = paise.zero_pad(scale.places + 1)
  "{digits[..digits.size - scale.places]}.{digits[digits.size - scale.places..]}"
}

test "in any scale, the switch keeps each row's worth and whether its total adds up" (
  values: List<(u32, u8)>,
  scale: Scale,
  is_right: Bool,
  styles: (Style, Style),
) {
  worths =
    ([(u32(1), u8(0)), (2, 0)] + values).map(((count, zeros)) => Int(count) * 10.pow(zeros % 5))
  total = worths.sum() + (if is_right { 0 } else { 1 })
  rows = worths.map(worth => "Cards {in_units(worth, scale)}\n").join("")
  var letter = "(Rs. in {scale.name})\n{rows}Total {in_units(total, scale)}"
  for style in [styles.0, styles.1] {
    letter = restyle(letter, style)
    reading = Reading(letter)
    expect reading.entries.map(entry => entry.value() else -1) == worths + [total]
    expect reading.totals().map(each => each.check == :adds_up) == [is_right]
    expect reading.scaled_headings().map(heading => heading.word.scale.style else style) == [style]
  }
}

test "the switch puts a schedule in millions, and switching back restores it" with test_tabs {
  tab = open_with(lines(in_lakh))
  tab.click(style_switch)
  expect tab.value("Letter") == lines(
    "(Rs. in million) / UPI 125.05 / IMPS 32.025"
      + " / Total 157.075 (Rupees One Hundred Fifty-Seven Million Seventy-Five Thousand Only)"
  )
  expect tab.texts(css(".summary")) == ["3 amounts, no questions"]
  expect tab.texts(css(".check")) == ["Adds up"] and tab.count(css(".toast")) == 0
  tab.click(style_switch)
  expect tab.value("Letter") == lines(in_lakh)
}

test "a heading isn't counted among the numbers to restyle" with test_tabs {
  tab = open_with(lines("(Rs. in million) / A 1 / B 2"))
  tab.click("Put 2 numbers in lakh and crore style")
  expect tab.value("Letter") == lines("(Rs. in lakh) / A 10.00 / B 20.00")
}

test "columns under a scale aren't listed, checked or restyled" with test_tabs {
  letter = lines(
    "(Rs. in crore) / UPI: 1,200.00 | 1,250.50 / IMPS: 300.00 | 320.25 / Total: 1,500.00 | 1,570.75"
  )
  tab = open_with(letter)
  expect tab.texts(css(".amounts .value")) == []
  expect tab.texts(css(".check strong")) == ["Not checked"] and not tab.screen().contains("Adds up")
  tab.click(style_switch)
  expect tab.value("Letter") == letter
  expect tab.has_text(css(".toast"), "The schedule under “(Rs. in crore)” wasn't restyled")
}

const titles: List<Text> = [
  "", "(Rs.)", "(Rs. in lakh)", "(₹ Cr.)\n", "(INR million)", "(USD million)", "(Rs. thousand)",
]

const openings: List<Text> = [
  "\nA ", "\nA ", "\nTotal ", "\nNet in words: ", "\nNet in figures: ", "\nLess", "\nAdd", "\n---",
  "\n==", "\n", "\n\nTotal ", "\nCheques ", "\nNo. of cheques ",
]

const fragments: List<Text> = [
  "5", "12.50", "1,250", "1,01,105", "0.005", "99999999999", "Rs. ", "USD ", "Nil", " lakh",
  " million", "five", " Only", " Dr", " Cr", " (", ")", "-", " | ", " ", "%", " Ref ", "1. ",
  " (Rs. in lakh)", " (Rupees Five Lakh Only)", " 15/01/2027", "é", "2026", "15 Jan ", ":",
]

const scraps = openings + fragments

type Picks = List<u8> where it.size <= 200

// Each total's sums, which are none if it isn't checked.
fn outcomes(reading: Reading) -> List<List<i128>?> {
  reading.totals().map(total => match total.check {
    :adds_up => some(List<i128>())
    :differs(sums) => some(sums.map(sum => sum.paise))
    :not_checked(_) => none
  })
}

test "no jumble of rows makes it panic, or lets the switch change a value or a check" (
  heading: u8,
  picks: Picks,
  style: Style,
) {
  letter =
    "{pick(titles, heading)}\nA 1,000\nA 2,000" + picks.map(drawn => pick(scraps, drawn)).join("")
  before = Reading(letter)
  restyled = restyle(letter, style)
  after = Reading(restyled)
  expect (letter, outcomes(after)) == (letter, outcomes(before))
  expect after.schedules.map(each => each.rows.map(row => row.value()))
    == before.schedules.map(each => each.rows.map(row => row.value()))

  // No number lies across the edge of a hold, so a hold keeps back just those that are inside it.
  numbers = before.counts + before.entries.flat_map(entry => entry.forms)
  for hold in before.holds() {
    expect numbers.all(each => hold.reach.overlaps(each.span) == hold.reach.contains(each.span))
  }

  _ = notices_after_restyling(restyled, after, style)
  _ = stretches(letter, before)
  for total in before.totals() {
    question = question_about_total(total, style) else continue
    for choice in question.choices { _ = Reading(replace_all(letter, choice.changes)) }
  }
}
