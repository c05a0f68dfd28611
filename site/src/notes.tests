// A scale that's named between two tables may belong to either.
import test_tabs { css }
import ./helpers { lines, open_with, style_switch }

test "the switch leaves a note below a table, and the figures on both sides" with test_tabs {
  letter = lines(
    each(
      "UPI 1,125.00 / IMPS 1,032.00 / Total 2,157.00 / (All figures in Rs. lakh) /  / Encl: 2",
      "UPI 125.00 / IMPS 32.00 / Total 157.00 / (Rs. in lakh) /  / Fees 5.00 / GST 0.90"
        + " / Total 5.90 / (Rs. in lakh)",
    )
  )
  tab = open_with(letter)
  tab.click(style_switch)
  expect tab.value("Letter") == letter
  expect tab.has_text(
    css(".toast"),
    "lakh)” weren't restyled, since its scale could belong to either",
  )
}

test "a heading that a blank line parts from the table above is its own table's" with test_tabs {
  tab = open_with(
    lines("(Rs. in lakh) / UPI 125.00 / IMPS 32.00 /  / (Rs. in crore) / Fees 1.00 / GST 0.18")
  )
  tab.click(style_switch)
  expect tab.value("Letter") == lines(
    "(Rs. in million) / UPI 12.50 / IMPS 3.20 /  / (Rs. in million) / Fees 10.00 / GST 1.80"
  )
  expect tab.count(css(".toast")) == 0
}
