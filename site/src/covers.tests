import test_tabs { css }
import ./helpers { in_lakh, lines, open_with, style_switch, values }
import ./reading { Reading }

test "under rupees, the digits that end a row are an amount" {
  heading = each(
    "Amount (Rs.)",
    "(₹)",
    "Value [INR]",
    "(All amounts in Indian Rupees)",
    "Table 2 (Rs.)",
    "(Rs.) 2026 2027",
    "Amount (USD) | Amount (Rs.)",
  )
  expect values(lines("{heading} / Tier 2 cities 500 / PNB 750.05 Dr / Fees (20)"))
    == [500_00, 750_05, 20_00]
}

test "a heading reaches two lines down, and past dashes" {
  expect values(
    lines("(Rs.) / {each("", "Particulars", "--- / Particulars / --- / Less")} / BOB 500")
  ) == [500_00]
  expect values(lines("(Rs.) / {each(" / ", "Receipts / Particulars", "Receipts / ")} / BOB 500"))
    == []
}

test "it covers only its own schedule" {
  expect values(lines("(Rs.) / BOB 500 / {each("", "Receipts")} / PNB 750")) == [500_00]
}

test "other brackets aren't a heading" {
  line = each("(in lakh)", "(Rs. in words)", "(USD/INR)", "(Rs. per month)", "Amount in Rs", "(Rs.")
  expect values(lines("{line} / BOB 500")) == []
}

test "references, dates, percentages and foreign sums stay what they are" {
  line = each("UTR 500123", "Paid 15.01.2027", "GST 18%", "Visa USD 500", "Visa USD (500)")
  expect values(lines("Amount (Rs.) / {line}")) == []
}

test "under another currency, the digits and their words are foreign" {
  heading = each("Amount (USD)", "(in US dollars)", "(US$)", "(€)", "(Sri Lankan Rupees)")
  letter = "{heading} / A 1,250,000 (One Million Two Hundred Fifty Thousand Only) / B Rs. 5 / C 500"
  expect values(lines(letter)) == [5_00]
  expect Reading(lines(letter)).asides.map(aside => aside.kind) == [:foreign, :foreign, :foreign]
}

test "under a scale, they're read at their full value" {
  (heading, value) = each(
    ("(Rs. in lakh)", 12_50_000_00),
    ("Amount (Rupees in Lacs)", 12_50_000_00),
    ("(in lakhs of rupees)", 12_50_000_00),
    ("(Rs. in lakh) / Particulars\tAmount (Rs.)", 12_50_000_00),
    ("(INR crore)", 12_50_00_000_00),
    ("(₹ Cr.)", 12_50_00_000_00),
    ("(Rs. in thousands)", 12_500_00),
    ("(INR mn)", 1_25_00_000_00),
  )
  expect values(lines("{heading} / UPI {each("12.5", "12.50", "12.500", "(12.50)")}"))
    == [some(value)]
}

test "a number with its own currency or scale isn't multiplied" {
  expect values(lines("(Rs. in lakh) / A Rs. 500 / B 2 crore / C 50 paise / D Rs. (1,000) / E 3"))
    == [500_00, 2_00_00_000_00, 50, 1_000_00, 3_00_000_00]
}

expect values(lines("(Rs. in lakh) / A 0.00000001 / B 12,50.00")) == [none, none]

expect values(
  lines("(USD million) / A 1.25 / In words: One Million Two Hundred Fifty Thousand Only")
) == []

test "with a second number in one row, none of the schedule's is listed" {
  row = each(
    "UPI 1,200.00 | 1,250.50",
    "UPI 12 15",
    "UPI 120 125",
    "UPI\t1200\t1250",
    "UPI 12 Dr 15 Dr",
    "UPI 1,200.00 Nil",
    "GST on 50: 9",
    "UPI 1,250.50 (last year 1,200.00)",
    "12 | 15",
    "(12) (15)",
  )
  expect values(lines("({each("Rs. in lakh", "USD million")}) / IMPS 1,320.25 / {row}")) == []
}

test "but a label may have a line's number, a percentage, a count, a date or a reference" {
  label = each(
    "1. UPI",
    "1.",
    "12\tUPI",
    "1.1 UPI",
    "(2) UPI",
    "GST at 18%",
    "GST at 12.5 per cent",
    "250 merchants",
    "Tier 2 cities",
    "Tranche 2:",
    "15/01/2027",
    "Batch 4471:",
  )
  expect values(lines("(Rs. in lakh) / {label} 1,250.50")) == [12_50_50_000_00]
}

test "a schedule in lakh is listed, paired, summed and answered at its full value" with test_tabs {
  tab = open_with(lines(in_lakh))
  expect tab.texts(css(".amounts .value")) == ["₹12,50,50,000", "₹3,20,25,000", "₹15,70,75,000"]
  expect tab.texts(css("li:has(.check)")) == ["₹15,70,75,000 Pair agrees Adds up"]
  tab.click(css(".value", text: "₹3,20,25,000"))
  for key in ["backspace", "backspace", "3", "0"] { tab.press(key) }
  tab.click(css(".choice", showing: "₹15,70,80,000"))
  expect tab.value("Letter") == lines(
    "(Rs. in lakh) / UPI 1,250.50 / IMPS 320.30"
      + " / Total 1,570.80 (Rupees Fifteen Crore Seventy Lakh Eighty Thousand Only)"
  )
}

test "a disputed pair under a scale is answered in that scale" with test_tabs {
  (answer, row) = each(
    ("Keep the figure", "UPI 5 (Rupees Five Lakh Only)"),
    ("Keep the words", "UPI 0.00005 (Rupees Five Only)"),
  )
  tab = open_with(lines("(Rs. in lakh) / UPI 5 (Rupees Five Only)"))
  expect tab.texts(css(".choice strong")) == ["₹5,00,000", "₹5"]
  tab.click(css(".choice", showing: answer))
  expect tab.value("Letter") == lines("(Rs. in lakh) / {row}")
  expect tab.texts(css(".verdict")) == ["Pair agrees"]
}

const banks = "Cheque No. 500123 / SBI 12,50,000 / BOB 500 / PNB 750.00 / Total 12,51,250"

test "a schedule under 'Amount (Rs.)' is listed, and adds up" with test_tabs {
  tab = open_with(lines("Amount (Rs.) / {banks}"))
  expect tab.texts(css(".amounts .value")) == ["₹12,50,000", "₹500", "₹750", "₹12,51,250"]
  expect tab.texts(css(".check")) == ["Adds up"]
  expect tab.texts(css(".asides li")) == ["Reference 500123"]
}

test "without its heading it isn't checked" with test_tabs {
  tab = open_with(lines(banks))
  expect tab.texts(css(".summary")) == ["2 amounts, no questions"]
  expect tab.texts(css(".check strong")) == ["Not checked"]
}

test "under 'Amount (USD)' it isn't listed or restyled" with test_tabs {
  letter = lines("Amount (USD) / {banks}")
  tab = open_with(letter)
  expect tab.texts(css(".amounts .value")) == []
  expect tab.texts(css(".check strong")) == ["Not checked"]
  for _ in 0..2 {
    tab.click(style_switch)
    expect tab.value("Letter") == letter
  }
}

test "digits that look like a year still end a row among others" {
  expect Reading(lines("A (Rs.) 5,000 / B (Rs.) 2000 / Total (Rs.) 7,000")).totals().size == 1
}
