import ./helpers { verdicts }
import ./mentions { Doubt }
import ./money { Paise, Style }
import ./writing { as_figure, as_words }

test "a figure is paired with its written form" {
  text = each(
    "₹12,50,000 (Rupees Twelve Lakh Fifty Thousand Only)",
    "Rupees Twelve Lakh Fifty Thousand [Rs. 12,50,000/-]",
    "INR 1,250,000 (twelve lakh fifty thousand, inclusive of tax)",
    "₹12.5 lakh (₹1.25 million)",
    "12,50,000, i.e., 12.5 lakh",
    "Rs. 12,50,000/- Rupees Twelve Lakh Fifty Thousand Only",
    "Amount: ₹12,50,000\nAmount (in words): twelve lakh fifty thousand",
    "totalling 1250000 (Rupees Twelve Lakh Fifty Thousand Only)",
  )
  expect verdicts(text) == [:agreed(12_50_000_00)]
}

test "a pair that disagrees gives both values, even if they're a paisa apart" {
  expect verdicts("₹500.01 (Rupees Five Hundred Only)") == [:disputed(500_01, 500_00)]
  expect verdicts("five hundred (₹5,000)") == [:disputed(500_00, 5_000_00)]
  expect verdicts("a sum of 50000 (Rupees Five Thousand Only)") == [:disputed(50_000_00, 5_000_00)]
  expect verdicts("₹12,50,00 (12.5 lakh)") == [:disputed(1_25_000_00, 12_50_000_00)]
}

test "a figure isn't set aside for a word that's merely near it" {
  figure = each(
    "Amount of cheque: 5,00,000",
    "Limit per transaction 5,00,000/-",
    "RS500000/-",
    "Rs. 5,00,000.0000",
  )
  expect verdicts("{figure} (Rupees Fifty Lakh Only)") == [:disputed(5_00_000_00, 50_00_000_00)]
}

expect verdicts("TDS of 1,25,000 u/s 194C") == [:alone(1_25_000_00)]

test "neighbors that are different amounts aren't paired" {
  text = each(
    "₹500 (₹200)",
    "₹500 and Rupees Two Hundred Only",
    "₹500 (two hundred rupees each)",
    "₹500. Rupees Two Hundred Only",
    "₹500\n\n(Rupees Two Hundred Only)",
  )
  expect verdicts(text) == [:alone(500_00), :alone(200_00)]
}

expect verdicts("Rs. 5,00,000 ({each("one-time fee", "half-yearly")})") == [:alone(5_00_000_00)]

test "words belong to the figure that they're most firmly tied to" {
  expect verdicts("₹500, Rupees Six Hundred Only (₹600)") == [:alone(500_00), :agreed(600_00)]
}

test "a reference or a date is never the figure for the words after it" {
  before = each("Invoice 4471", "Cheque No. 5000", "claim 448812", "on 15/01/2027", "March of 2027")
  expect verdicts("{before} (Rupees Five Thousand Only)") == [:alone(5_000_00)]
}

expect verdicts("₹1,2500 (Rupees Twelve Thousand Five Hundred Only)") is [:doubtful(_)]
expect verdicts("₹500 (Rupees Five Hundred Nil Paise Only)") == [:agreed(500_00)]
expect verdicts("") == []

// The text of the one amount in doubt, and the reason.
fn doubt(text: Str) -> (Text, Doubt)? {
  [:doubtful(mention)] = verdicts(text) else return none
  if mention.meaning is :unsure(reason) { (Text(mention.span.of_text(text)), reason) } else { none }
}

test "a misspelled amount is in doubt as a whole" {
  words = each(
    "Rupees Five Lakh Fivty Thousand Only",
    "fourty-five lakh rupees",
    "₹2.5 croer",
    "Rupees Five Hundred and Ten Pasie Only",
  )
  expect doubt("We paid {words} today.") == (Text(words), Doubt.flaw(:garbled))
}

test "a figure doesn't agree with words that only begin well" {
  words = each("Rupees Five Lakh Fi Only", "Rupes Five Lakh Only", "Rupees Five Lakh Six Lakh")
  expect doubt("₹5,00,000 ({words})") == (Text(words), Doubt.flaw(:garbled))
}

test "nor with words that break off and then go on" {
  words = each(
    "Rupees Five Lakh - Fifty Thousand Only",
    "Rupees Five Lakh   Fifty Thousand Only",
    "Five Lakh\nFifty Thousand Only",
    "Rupees Five Lakh Twentyfive Thousand Only",
    "Rupees Five Lakh and Fifty Ps. Only",
  )
  expect doubt("₹5,00,000\nAmount in words:\n{words}") == (Text(words), Doubt.flaw(:garbled))
}

expect verdicts(
  "₹500 ({each("Rupees Five Hundred, Paise Ten Only", "five hundred rupees, ten paise")})"
) == [:disputed(500_00, 500_10)]

test "'Paise Fifty' is the words for a figure in the other wordings too" {
  words = each(" (Paise Fifty)", " Paise Fifty Only", "\nAmount in words: Paise Fifty")
  expect verdicts("₹0.05{words}") == [:disputed(5, 50)]
}

expect verdicts("₹5 Paise Fifty Only") == [:alone(5_50)]
expect verdicts(each("to the nearest paise two days later", "Rupees\tPaise\n5\t50")) == []

expect verdicts("one and half crore rupees") == [:alone(1_50_00_000_00)]
expect doubt("₹2¼ crore") == (Text("₹2¼ crore"), Doubt.flaw(:garbled))

test "a figure that's broken up is in doubt as a whole" {
  figure = each(
    "INR 5 000 000",
    "5 000 000 rupees",
    "Rs. 12, 50, 000",
    "Rs. 12, 50,000/-",
    "Rs. 1'250'000",
    "Rs. 1,250.000",
    "Rs. 5,00,000-00",
    "Rs. 5,00,000=50",
  )
  expect doubt("We paid {figure} today.") == (Text(figure), Doubt.flaw(:garbled))
}

test "other numbers after a figure aren't its groups" {
  text = each(
    "₹500, 20 days on",
    "₹500, 1,000 and so on",
    "₹500 15/01/2027",
    "₹500\t250",
    "₹500/30 days",
  )
  expect verdicts(text)[0] == :alone(500_00)
}

test "ordinary words beside an amount aren't taken for slips" {
  text = each(
    "a ₹5 lakh fine",
    "raise five lakh",
    "five lakh for two banks",
    "(Rupees five lakh by NEFT only)",
  )
  expect verdicts(text) == [:alone(5_00_000_00)]
}

test "a range whose ends share a scale is in doubt" {
  range = each(
    "₹2 to 3 crore",
    "Rs. 2-3 crore",
    "two or three lakh",
    "2.5 and 3 million",
    "₹2 to ₹3 crore",
  )
  expect doubt("between {range}.") is some((text, :range(_, _))) and text == range
}

expect verdicts("₹500 and 2 crore") == [:alone(500_00), :alone(2_00_00_000_00)]
expect doubt("Balance ₹5,000.00 Cr") == (Text("₹5,000.00 Cr"), Doubt.crore_or_credit)
expect doubt("1/2 crore") is some((_, :flaw(:garbled)))

test "the number of the next row isn't the figure for these words" {
  expect verdicts("1 Rupees Five Only\n2 - Rupees Six Only\n₹7")
    == [:alone(5_00), :alone(6_00), :alone(7_00)]
}

expect doubt("12,50,00 was paid") == (Text("12,50,00"), Doubt.commas(1_25_000_00))

test "a colon after 'Rupees' changes nothing" {
  text = each(
    "₹500 (Rupees Five Hundred Only)",
    "₹500 (Rupees Hundred Only)",
    "500 Rupees Five Hundred Only",
    "Invoice 4471 Rupees Five Hundred Only",
    "Rupees 1250000000",
    "Rupees 5L",
    "Sri Lankan Rupees 5 lakh",
  )
  expect verdicts(text.replace("Rupees ", each("Rupees: ", "Rupees:", "Rupees : ")))
    == verdicts(text)
}

test "nor does a dash after a currency's colon" (one: u32, other: u32, style: Style) {
  figure = as_figure(Int(one), style).trim_prefix("₹")
  words = as_words(Int(other), style).trim_prefix("Rupees ")
  for currency in ["Rupees", "RUPEES", "Rs.", "INR"] {
    for layout in ["₹{figure} (LEAD{words})", "LEAD{figure} ({words})", "LEAD12, 50, 000"] {
      plain = Reading(layout.replace("LEAD", "{currency} ")).entries
      for mark in [":- ", ":-", " :- ", ":– ", ": - "] {
        letter = layout.replace("LEAD", currency + mark)
        expect (letter, values_in(Reading(letter).entries)) == (letter, values_in(plain))
        expect Reading(letter).asides == []
      }
    }
  }
}

fn values_in(entries: [Entry]) -> List<List<Paise?>> {
  entries.map(entry => entry.forms.map(half => half.value()))
}

expect doubt("₹50 (Rupees: Fivty Only)") == (Text("Rupees: Fivty Only"), Doubt.flaw(:garbled))

expect verdicts("We sent five lakh rupees: only ₹200 is left")
  == [:alone(5_00_000_00), :alone(200_00)]

test "a word for debit or credit doesn't part a figure from its words" {
  figure = each(
    "₹5,000 DR",
    "₹5,000/- Cr.",
    "₹5,000 credit.",
    "₹5,000, debit",
    "₹5,000 (Dr.)",
    "a sum of 5000 debit",
    "₹5 thousand Dr",
  )
  expect verdicts("{figure} (Rupees Five Hundred Only)") == [:disputed(5_000_00, 500_00)]
}

test "nor does it join two amounts" {
  text = each(
    "₹5 lakh credit (₹2 lakh)",
    "₹5,00,000 (credit two lakh)",
    "₹5,00,000 to Dr. Rao (two lakh)",
  )
  expect verdicts(text) == [:alone(5_00_000_00), :alone(2_00_000_00)]
}
