import ./helpers { as_short_form, pick }
import ./questions { question_about }
import ./writing { as_figure, as_words }

test "each way of writing goes to the other style and back" {
  (indian, international) = each(
    (
      "Rs. 12,50,000/- (Rupees Twelve Lakh Fifty Thousand only)",
      "Rs. 1,250,000/- (Rupees One Million Two Hundred Fifty Thousand only)",
    ),
    ("INR 1,00,000.00", "INR 100,000.00"),
    ("2.50 crore and 5 lakh", "25 million and 500 thousand"),
    ("₹1,50,000 crore", "₹1.50 trillion"),
    ("ONE CRORE RUPEES AND ONE PAISA", "TEN MILLION RUPEES AND ONE PAISA"),
    ("32 lakh UPI transactions", "3.20 million UPI transactions"),
    ("₹-2,00,000", "₹-200,000"),
  )
  expect restyle(indian, :international) == international
  expect restyle(international, :indian) == indian
}

test "some things are never restyled" (style: Style) {
  text = each(
    "Ref: 12,50,000 of 15.01.2027",
    "UTR 1250000",
    "448812 (Rupees Five Only)",
    "USD 2,500,000",
    "₹5000 or twelve hundred rupees",
    "₹12,50,00",
    "₹2 to 3 crore",
    "₹2.5 crore (₹25 million)",
    "",
  )
  expect restyle(text, style) == text
}

test "an initial or a measure isn't restyled as a scale" {
  expect restyle("Rs. 5,00,000 L & T Finance", :international) == "Rs. 500,000 L & T Finance"
  text = each("Pay Rs. 5,000 K Rao", "rolls of 57 mm paper", "12 MN Road")
  expect restyle(text, :indian) == text
}

test "the next number in the sentence isn't restyled into an amount" {
  expect restyle("₹5 lakh 18% GST extra", :international) == "₹500 thousand 18% GST extra"
  expect restyle("Rupees five lakh and ten percent interest", :international)
    == "Rupees five hundred thousand and ten percent interest"
  text = each("₹5 lakh 2 working days before", "Rs. 5 crore 2027 limit")
  expect restyle(text, :international) == text
}

test "a reference or a date is left alone, even if its label isn't right before it" {
  text =
    each("UTR no. is 1,25,000", "Ref: SETT 1,25,000", "Ref: KPL 12 CR 2027", "Ref (ours): 1,25,000")
  expect restyle(text, :international) == text
}

expect Reading("March 31,2027 (Rupees Five Only)").entries.map(entry => entry.value()) == [5_00]

expect restyle("₹1250000", :indian) == "₹12,50,000"

test "a pair that disagrees keeps both of its values" {
  expect restyle("₹1,20,000 (twelve lakh)", :international)
    == "₹120,000 (one million two hundred thousand)"
}

test "two amounts never run together into one" {
  expect restyle("₹1,000,000.\n\nPay twenty million and five million.", :indian)
    == "₹10,00,000.\n\nPay twenty million and fifty lakh."
}

test "an amount that has to stay doesn't hold back the others" {
  dollars = "USD 2,000,000\n\nAmount in words: Two Million Only"
  expect restyle("₹1,000,000. Pay twenty million and five million.\n\n{dollars}", :indian)
    == "₹10,00,000. Pay twenty million and fifty lakh.\n\n{dollars}"
}

// "101,105" would read as a list of two numbers.
test "a long table is restyled in seconds, though one of its amounts has to stay" {
  set_time_limit(30s)
  row = "Merchant\tUTR N4471\t₹12,50,000.50\n"
  expect restyle(row.repeat(2000) + "Fee\t1,01,105", :international)
    == row.replace("12,50", "1,250").repeat(2000) + "Fee\t1,01,105"
}

test "so is any long letter, wherever such amounts are in it, and just they stay" {
  set_time_limit(30s)
  gap = each("\n", "\n\n")

  // The words of these dollars are in the next paragraph, so only the whole letter can be checked.
  ending = each("", "\n\nUSD 2,000,000\n\nAmount in words: Two Million Only")
  rows = "Merchant, UTR N4471, ₹2,00,000{gap}".repeat(1000)
  letter = "1,01,105{gap}{rows}1,01,105{gap}{rows}1,01,105{ending}"
  expect restyle(letter, :international) == letter.replace("₹2,00,000", "₹200,000")
}

// "₹0.005 lakh" would turn into "₹500", and two figures aren't a pair.
test "restyling never makes a pair's question go away" {
  other = each(" (₹0.005 lakh)", "\n\nIn words: ₹0.005 lakh")
  expect restyle("₹5,00,000{other}", :international) == "₹500,000{other}"
}

type Manner = figure | short_form | words | pair | bare

table Link    | text: Str {
  sentence    | ". We owe "
  list        | ", "
  conjunction | " and "
  line        | "\n"
  column      | "\t"
  date        | " on 15 January 2027, "
  reference   | " (ref. 12,50,000/A) plus "
}

fn letter_of(amounts: [(Paise, Manner, Link)], style: Style) -> Text {
  var letter = ""
  for (value, manner, link) in amounts {
    letter.add(match manner {
      :figure => as_figure(value, style)
      :short_form => as_short_form(value, style)
      :words => as_words(value, style)
      :pair => "{as_figure(value, style)} ({as_words(value, style)})"
      :bare => "some {as_short_form(value, style).trim_prefix("₹")} rupees"
    })

    letter.add(link.text)
  }

  letter
}

test "a restyled letter is the one that would have been written in that style" (
  amounts: List<(Paise, Manner, Link)>,
  from: Style,
  to: Style,
) {
  restyled = restyle(letter_of(amounts, from), to)
  expect restyled == letter_of(amounts, to)

  var values = List<Paise?>()
  for (value, manner, _) in amounts {
    values.grow_by(if manner == :pair { 2 } else { 1 }, value)
  }

  expect Reading(restyled).entries.flat_map(entry => entry.forms).map(half => half.value())
    == values
}

const scraps: List<Text> = [
  "₹", "Rs. ", "INR", "rupees ", "paise ", "only ", "five ", "twenty ", "hundred ", "lakh ",
  "crore ", "million ", "a ", "half ", "and ", "to ", "2", "2.5", "12,50,000",
  "99999999999999999999", " ", ",", "-", "/", "(", ")", "\n", "Ref ", "May ", "Cr", "fivty ", "é",
  "000", "'", "=", "%", " L ", "cr ", "Rao ", "up ", "SETT ", ": ", "¼", "in words ",
  "in figures ", "Total", "USD ", "Nepal ", "between ", ") (", "; ", "per ", "only)", "(s)", " MM ",
  "15 Jan ", "...", "/100 ",
]

test "no jumble of amount words makes reading, restyling or answering panic" (
  picks: List<u8>,
  style: Style,
) {
  letter = picks.map(drawn => pick(scraps, drawn)).join("")
  _ = restyle(letter, style)
  for entry in Reading(letter).entries {
    question = question_about(entry, letter, style) else continue
    for choice in question.choices { _ = Reading(replace_all(letter, choice.changes)) }
  }
}

test "the tail of a fraction is never restyled as if it were the whole" {
  text = each(
    "two point five crore rupees",
    ".5 crore",
    "₹.5 crore",
    "2·5 crore",
    "1/5 crore",
    "₹2 arab 50 crore",
  )
  expect restyle(text, :international) == text
  expect Reading(text).entries.map(entry => entry.value()) == [none]
}

expect restyle("Rupees Five Lakh and 50 Paise", :international)
  == "Rupees Five Hundred Thousand and Fifty Paise"

expect restyle("Rs.50 lakh-60 lakh", :international) == "Rs.5 million-6 million"
