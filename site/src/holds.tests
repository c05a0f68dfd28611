import test_tabs { css }
import ./helpers { lines, open_with, style_switch }

const summed = "(Rs. in lakh) / UPI 125.00 / IMPS 32.00 / Total 157.00"
const in_millions = "(Rs. in million) / UPI 12.50 / IMPS 3.20 / Total 15.70"

test "a date and references below a scaled schedule stay as written" with test_tabs {
  rest = "Value date: 15 Jan 27 / Cheque No. ...... 447123"
    + " / Reference number of the payment: 44712345"
  tab = open_with(lines("{summed} / {rest}"))
  expect tab.texts(css(".summary")) == ["3 amounts, no questions"]
  expect tab.texts(css(".check")) == ["Adds up"]
  expect tab.texts(css(".asides li"))
    == ["Date 15 Jan 27", "Reference 447123", "Reference 44712345"]
  tab.click(style_switch)
  expect tab.value("Letter") == lines("{in_millions} / {rest}") and tab.count(css(".toast")) == 0
}

test "rows that are named by their day, or come before a later total, are converted"
    with test_tabs {
  (before, after) = each(
    (
      "(Rs. in lakh) / 15 Jan 27 / 16 Jan 31 / Total 58",
      "(Rs. in million) / 15 Jan 2.70 / 16 Jan 3.10 / Total 5.80",
    ),
    ("{summed} / Less: fees 7.00 / Net 150.00", "{in_millions} / Less: fees 0.70 / Net 15.00"),
  )
  tab = open_with(lines(before))
  expect tab.texts(css(".check")).last() == "Adds up"
  tab.click(style_switch)
  expect tab.value("Letter") == lines(after) and tab.count(css(".toast")) == 0
}

test "a row below the last total holds its schedule back, and is quoted" with test_tabs {
  letter = lines("{summed} / Exchange rate 83.25")
  tab = open_with(letter)
  tab.click(style_switch)
  expect tab.value("Letter") == letter
  expect tab.has_text(css(".toast"), "under “(Rs. in lakh)” wasn't restyled, since “83.25”")
}

test "a year isn't money, and holds its schedule back" with test_tabs {
  letter = lines(summed.replace(" / UPI", " / Particulars 2026 / UPI"))
  tab = open_with(letter)
  expect tab.texts(css(".amounts .value")) == ["₹1,25,00,000", "₹32,00,000", "₹1,57,00,000"]
  expect tab.count(css(".question")) == 0
  tab.click(style_switch)
  expect tab.value("Letter") == letter
  expect tab.has_text(css(".toast"), "under “(Rs. in lakh)” wasn't restyled, since “2026”")
}
