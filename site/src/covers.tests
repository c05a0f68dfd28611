import test_tabs { css }
import ./helpers { lines, open_with, style_switch }
import ./money { Paise }
import ./reading { Reading }

fn values(letter: Str) -> List<Paise?> {
  Reading(lines(letter)).entries.map(entry => entry.value())
}

test "under rupees, the digits that end a row are an amount" {
  heading = each(
    "Amount (Rs.)",
    "(₹)",
    "Value [INR]",
    "(All amounts in Indian Rupees)",
    "Table 2 (Rs.)",
    "(Rs.) 2026 2027",
    "Amount (USD) | Amount (Rs.)",
  )
  expect values("{heading} / Tier 2 cities 500 / PNB 750.05 Dr / Fees (20)")
    == [500_00, 750_05, 20_00]
}

test "a heading reaches two lines down, and past dashes" {
  expect values("(Rs.) / {each("", "Particulars", "--- / Particulars / --- / Less")} / BOB 500")
    == [500_00]
  expect values("(Rs.) / {each(" / ", "Receipts / Particulars", "Receipts / ")} / BOB 500") == []
}

test "it covers only its own schedule" {
  expect values("(Rs.) / BOB 500 / {each("", "Receipts")} / PNB 750") == [500_00]
}

test "other brackets aren't a heading" {
  line = each("(in lakh)", "(Rs. in words)", "(USD/INR)", "(Rs. per month)", "Amount in Rs", "(Rs.")
  expect values("{line} / BOB 500") == []
}

test "references, dates, percentages and foreign sums stay what they are" {
  line = each("UTR 500123", "Paid 15.01.2027", "GST 18%", "Visa USD 500", "Visa USD (500)")
  expect values("Amount (Rs.) / {line}") == []
}

test "under another currency, the digits and their words are foreign" {
  heading = each("Amount (USD)", "(in US dollars)", "(US$)", "(€)", "(Sri Lankan Rupees)")
  letter = "{heading} / A 1,250,000 (One Million Two Hundred Fifty Thousand Only) / B Rs. 5 / C 500"
  expect values(letter) == [5_00]
  expect Reading(lines(letter)).asides.map(aside => aside.kind) == [:foreign, :foreign, :foreign]
}

const banks = "Cheque No. 500123 / SBI 12,50,000 / BOB 500 / PNB 750.00 / Total 12,51,250"

test "a schedule under 'Amount (Rs.)' is listed, and adds up" with test_tabs {
  tab = open_with(lines("Amount (Rs.) / {banks}"))
  expect tab.texts(css(".amounts .value")) == ["₹12,50,000", "₹500", "₹750", "₹12,51,250"]
  expect tab.texts(css(".check")) == ["Adds up"]
  expect tab.texts(css(".asides li")) == ["Reference 500123"]
}

test "without its heading it isn't checked" with test_tabs {
  tab = open_with(lines(banks))
  expect tab.texts(css(".summary")) == ["2 amounts, no questions"]
  expect tab.texts(css(".check strong")) == ["Not checked"]
}

test "under 'Amount (USD)' it isn't listed or restyled" with test_tabs {
  letter = lines("Amount (USD) / {banks}")
  tab = open_with(letter)
  expect tab.texts(css(".amounts .value")) == []
  expect tab.texts(css(".check strong")) == ["Not checked"]
  for _ in 0..2 {
    tab.click(style_switch)
    expect tab.value("Letter") == letter
  }
}
