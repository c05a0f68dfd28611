import test_tabs { css }
import ./helpers { in_lakh, lines, open_with, style_switch }

test "a total below a blank line or a rule changes with its heading" with test_tabs {
  gap = each("", "======", "______")
  pasted = lines(in_lakh.replace(" / Total", " / {gap} / Total"))
  tab = open_with(pasted)
  expect tab.texts(css(".summary")) == ["3 amounts, no questions"]
  expect tab.texts(css("li:has(.check)")) == ["₹15,70,75,000 Pair agrees Adds up"]
  tab.click(style_switch)
  expect tab.value("Letter") == lines(
    "(Rs. in million) / UPI 125.05 / IMPS 32.025 / {gap}"
      + " / Total 157.075 (Rupees One Hundred Fifty-Seven Million Seventy-Five Thousand Only)"
  )
  tab.click(style_switch)
  expect tab.value("Letter") == pasted and tab.count(css(".toast")) == 0
}

test "a table that a subheading cuts short stays, and the rest is restyled" with test_tabs {
  cut_short = "(Rs. in lakh) / Receipts / UPI 1,250.50 / IMPS 320.25 / Deductions / Fees 20.00"
    + " / Net 1,550.75"
  tab = open_with(lines("{cut_short} /  / We hold ₹75 lakh."))
  tab.click(style_switch)
  expect tab.value("Letter") == lines("{cut_short} /  / We hold ₹7.5 million.")
  expect tab.has_text(css(".toast"), "under “(Rs. in lakh)” wasn't restyled, since “20.00”")
}

const summed = "(Rs. in lakh) / UPI 125.00 / IMPS 32.00 / Total 157.00"

test "the switch leaves a table, and quotes the first number that it would miss" with test_tabs {
  (letter, number) = each(
    ("(Rs. in crore) / UPI 12.50 /  / IMPS 3.25 /  / Cards 1.00", "3.25"),
    ("(Rs. in lakh) / UPI 125 / Wallets NA / IMPS 320", "320"),
    ("(Rs. in lakh) / UPI 125.00 / Vouchers 32.00", "32.00"),
    ("(Rs. in lakh) / UPI 125.00 / IMPS 32.00 / Total Rs. 157.00", "Rs. 157.00"),
    ("{summed} /  / Of this, 12.50 is on hold.", "12.50"),
  )
  tab = open_with(lines(letter))
  tab.click(style_switch)
  expect tab.value("Letter") == lines(letter)
  expect tab.has_text(css(".toast"), "wasn't restyled, since “{number}”")
}

test "numbers that don't matter don't hold it back" with test_tabs {
  (rest, restyled) = each(
    ("Of this, Rs. 12.50 lakh is on hold.", some("Of this, Rs. 1.25 million is on hold.")),
    ("GST is 18.5% under clause 4.2 from 15.02.2027. / Mumbai 400001", none),
    ("Amount (Rs.) / Fees 1,250.50", none),
  )
  tab = open_with(lines("{summed} /  / {rest}"))
  tab.click(style_switch)
  expect tab.value("Letter")
    == lines("(Rs. in million) / UPI 12.50 / IMPS 3.20 / Total 15.70 /  / {restyled else rest}")
  expect tab.count(css(".toast")) == 0
}
