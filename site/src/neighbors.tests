// The words beside an amount can look like a part of it. The check of a restyled letter can't tell,
// since it reads both letters in the same way, so these tests know what each letter means.
import ./helpers { values }
import ./mentions { Shape }
import ./money { Style }
import ./questions { question_about }
import ./reading { Reading }
import ./replacements { replace_all }
import ./restyling { restyle }
import ./writing { as_figure, write }

fn answers(letter: Str) -> List<Text> {
  question = question_about(Reading(letter).entries[0], letter, :indian) else return []
  question.choices.map(choice => replace_all(letter, choice.changes))
}

test "a balance marked as a credit is never restyled as crores" (paise: u32, style: Style) {
  value = 1_000_00 + Int(paise)
  figure = write(value, Shape { form: :figures, lead: "Rs. ", shows_zero_paise: true }, style)
  for mark in [" Cr", " CR", " cr", "Cr"] {
    for rest in ["", ".", " only", " INR", "/-", " 25 entries", " 250"] {
      letter = figure + mark + rest
      expect (letter, values(letter)) == (letter, [none])
      expect Style.all.all(other => restyle(letter, other) == letter)
      expect answers(letter) == ["{figure} crore{rest}", "{figure} credit{rest}"]
    }
  }
}

type Width = Int where 1 <= it <= 6

test "nor is one of any size, with no decimals or with two, wherever it stands" (
  digits: u32,
  size: Width,
  style: Style,
) {
  rupees = Int(digits) % 10.pow(size)
  whole = as_figure(rupees * 100, style).trim_prefix("₹")
  for figure in [whole, "{rupees}", "{whole}.00", "{whole}.50", "{whole}.05"] {
    for mark in [" Cr", " CR", " cr"] {
      for place in ["Rs. SUM", "₹SUM.", "Balance SUM", "SUM (Rupees Five Only)", "₹2 lakh SUM"] {
        letter = place.replace("SUM", figure + mark)
        expect (letter, values(letter)) == (letter, [none])
        expect Style.all.all(other => restyle(letter, other) == letter)
        expect answers(letter)
          == ["crore", "credit"].map(word => place.replace("SUM", "{figure} {word}"))
      }
    }
  }
}

test "what can't be a credit balance is still crores" {
  expect values(each("₹2.5 Cr", "₹2.5 cr", "2.5cr", "₹2.500 cr")) == [some(2_50_00_000_00)]
  expect values(each("Rs. 500 Crs", "Rs. 500 crore")) == [some(500_00_00_000_00)]
  expect restyle("2 cr transactions", :international) == "20 million transactions"
  expect values(each("USD 5 Cr (50,000,000)", "USD 50,000,000 (5 Cr)")) == []
}

expect values(each("₹125.5 Cr", "₹2.125 CR", "₹1250.5 cr")) == [none]

test "a name after a figure never multiplies it, whatever its initial" (rupees: u32, style: Style) {
  value = Int(rupees) * 100
  figure = as_figure(value, style)
  for initial in "ABCDEFGHIJKLMNOPQRSTUVWXYZ".chars {
    for name in ["{initial} Rao", "{initial}. Rao", "{initial} & T Ltd", "{initial} G Road"] {
      letter = "Pay {figure} {name}"

      // "₹5 L" could be either, and may be asked about.
      is_asked_about = not figure.has(',') and values(letter) == [none]
      expect is_asked_about or values(letter) == [some(value)]
      expect Style.all.all(other => restyle(letter, other).ends_with(name))
    }
  }
}

test "a measure or an address is never money" (number: u16, style: Style) {
  for letter in [
    "rolls of {number} mm paper",
    "{number}mm rolls",
    "{number} MN Road",
    "{number} CR Park",
    "Chennai {600_000 + Int(number)} TN",
  ] {
    expect (letter, values(letter), restyle(letter, style)) == (letter, [], letter)
  }
}

type Count = Int where 1 <= it <= 99

test "the next number in a sentence is never added to an amount" (
  thousands: u16,
  count: Count,
  style: Style,
) {
  value = (100 + Int(thousands)) * 1_000_00
  short = write(value, Shape { form: :short_form, lead: "₹" }, style)
  words = write(value, Shape { form: :words, lead: "Rupees " }, style)
  spelled = write(count * 100, Shape { form: :words }, style)
  for thing in [
    "% GST",
    " per cent",
    " percent",
    " working days before",
    " day limit",
    " days on",
  ] {
    for (amount, rest) in [(short, " {count}{thing}"), (words, ", {spelled}{thing}")] {
      letter = amount + rest
      expect (letter, values(letter).filter(read => read is some(other) and other != value))
        == (letter, [])
      expect values(letter).size == 1
      expect Style.all.all(other => restyle(letter, other).ends_with(rest))
    }
  }
}

test "a remark in brackets isn't the words for a figure" (rupees: u32, count: Count, style: Style) {
  value = Int(rupees) * 100
  spelled = write(count * 100, Shape { form: :words }, style)
  for thing in [" instalments", "-day notice", "-time fee", "‑year term", "% GST", "/month"] {
    letter = "{as_figure(value, style)} ({spelled}{thing})"
    expect (letter, Reading(letter).entries.map(entry => entry.verdict()))
      == (letter, [:alone(value)])
  }
}

test "a scale that may cover both ends is asked about, and the answer gives it to both" (
  one: Count,
  other: Count,
  style: Style,
) {
  if one == other { return }
  for (scale, unit) in [("crore", 10.pow(9)), ("million", 10.pow(8)), ("lakh crore", 10.pow(14))] {
    for joint in [" to ", "-", " – ", "—", " or ", " through ", " up to "] {
      letter = "from Rs. {one}{joint}{other} {scale}"
      expect (letter, values(letter), restyle(letter, style)) == (letter, [none], letter)
      expect (letter, answers(letter).map(answer => values(answer)))
        == (letter, [[some(one * unit), some(other * unit)]])
    }
  }
}

const places_for_money: List<Text> = [
  "Amount of cheque: SUM",
  "Value of invoice: SUM",
  "Limit per transaction: SUM",
  "Per account SUM/-",
  "Total-SUM/-",
  "INRSUM/-",
  "Rs. SUM.0000",
  "SUM u/s 194C",
  "SUM U/S 194C",
  "SUM Singapore branch",
  "SUM Swiss bank fee",
  "SUM Sri Ram Finance",
  "of SUM us and they paid",
]

test "rupees among words that could mark something else are listed and restyled" (
  lakhs: u16,
  from: Style,
  to: Style,
) {
  value = (1 + Int(lakhs)) * 1_00_000_00
  for place in places_for_money {
    letter = place.replace("SUM", as_figure(value, from).trim_prefix("₹"))
    expect (letter, values(letter)) == (letter, [some(value)])
    expect restyle(letter, to).contains(as_figure(value, to).trim_prefix("₹"))
  }
}

test "a reference that looks like money is never listed or restyled" (number: u32, style: Style) {
  digits = as_figure((1_000 + Int(number)) * 100, style).trim_prefix("₹")
  for label in ["Ref", "Our ref.", "UTR no.", "Reference number", "Batch ID"] {
    for joint in [" ", ": ", " is ", " (ours): ", ": SETT ", ": KPL SETT ", ": SETT."] {
      for reference in [digits, "{number % 1000} CR 2027"] {
        letter = "{label}{joint}{reference}\nWe paid ₹500."
        expect (letter, values(letter)) == (letter, [some(500_00)])
        expect Style.all.all(other => restyle(letter, other) == letter)
      }
    }
  }
}

test "nor are plain digits after a label and letters that look like a currency" (
  number: u32,
  style: Style,
) {
  for letter in [
    "Ref: RS 2024001",
    "Ref: RS {number}",
    "UTR: INR {number}",
    "Ref. no. RS.{number}",
  ] {
    expect (letter, values(letter), restyle(letter, style)) == (letter, [], letter)
  }
}

test "but money in a subject line is still money" {
  line = each(
    "Ref: INR 5,00,000 sent",
    "Ref: NEFT 5 lakh",
    "Ref: GST 5,00,000/-",
    "no NEFT 5,00,000",
    "REF: PAYMENT OF 5,00,000",
    "Sl. No. AMOUNT 5,00,000",
    "Ref: TDS 5,00,000",
    "Ref: NEFT 0.05 Crs",
  )
  expect values(line) == [some(5_00_000_00)]
}

expect answers("Ref: NEFT 0.05 Cr") == ["Ref: NEFT 0.05 crore", "Ref: NEFT 0.05 credit"]

const under_a_crore: List<(Text, Int)> = [
  ("Rs. COUNT lakh", 1_00_000), ("₹COUNT.0L", 1_00_000), ("₹COUNT L", 1_00_000),
  ("INR COUNT Lacs", 1_00_000), ("COUNT lakh", 1_00_000), ("₹COUNT thousand", 1_000),
  ("₹COUNTK", 1_000), ("Rupees WORDS Lakh", 1_00_000), ("Rupees WORDS Hundred", 100),
]

test "wherever 'Cr' could multiply an amount, it's asked about, and each answer gives its value" (
  count: Count,
  style: Style,
) {
  words = write(count * 100, Shape { form: :words, casing: :title }, style)
  for (layout, unit) in under_a_crore {
    amount = layout.replace("COUNT", "{count}").replace("WORDS", words)
    for mark in [" Cr", " CR", " cr", " Cr.", "-Cr"] {
      letter = "We settled {amount}{mark} last year."
      expect (letter, values(letter), restyle(letter, style)) == (letter, [none], letter)
      expect (letter, answers(letter).map(answer => values(answer)))
        == (letter, [[some(count * unit * 1_00_00_000_00)], [some(count * unit * 100)]])
    }
  }
}

test "after a larger scale it's a credit, and in 'Crs' or a count it's crores" {
  expect values(each("₹2.5 crore Cr", "₹25 million Cr", "Rupees Two Crore and Fifty Lakh Cr"))
    == [2_50_00_000_00]
  expect values("₹2 crore, 20 lakh Cr") == [some(2_00_00_000_00), none]
  expect restyle("₹2 lakh Crs, 2 lakh cr transactions", :international)
    == "₹2 trillion, 2 trillion transactions"
}
