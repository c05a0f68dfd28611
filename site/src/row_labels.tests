import test_tabs { css }
import ./helpers { lines, open_with, style_switch }

test "a row for cheques or an account is added in" with test_tabs {
  row = each("Cheques 50,000", "Nodal account 50,000", "Nodal A/c 50,000")
  tab = open_with(
    lines("Amount (Rs.) / UPI 5,00,000 / {row} / IMPS 2,50,000 / Cards 1,00,000 / Total 9,00,000")
  )
  expect tab.texts(css(".amounts .value"))
    == ["₹5,00,000", "₹50,000", "₹2,50,000", "₹1,00,000", "₹9,00,000"]
  expect tab.texts(css(".check")) == ["Adds up"] and tab.count(css(".asides li")) == 0
}

test "under a scale, it changes with its heading" with test_tabs {
  pasted = lines("(Rs. in lakh) / UPI 1,250.50 / Cheques 320.25 / Total 1,570.75")
  tab = open_with(pasted)
  expect tab.texts(css(".check")) == ["Adds up"]
  tab.click(style_switch)
  expect tab.value("Letter")
    == lines("(Rs. in million) / UPI 125.05 / Cheques 32.025 / Total 157.075")
  expect tab.texts(css(".check")) == ["Adds up"]
  tab.click(style_switch)
  expect tab.value("Letter") == pasted and tab.count(css(".toast")) == 0
}

test "a cheque's number or an account's is still a reference" with test_tabs {
  (label, number) = each(("Cheque No.", "5,00,123"), ("Account", "500123"))
  top = "Amount (Rs.) / {label} {number}"
  tab = open_with(lines("{top} / UPI 5,00,000 / IMPS 2,50,000 / Total 7,50,000"))
  expect tab.texts(css(".check")) == ["Adds up"]
  expect tab.texts(css(".asides li")) == ["Reference {number}"]
  tab.click(style_switch)
  expect tab.value("Letter") == lines("{top} / UPI 500,000 / IMPS 250,000 / Total 750,000")
}

test "so is an invoice's, outside a schedule with a heading" with test_tabs {
  tab = open_with("Invoice: 5,00,000")
  expect tab.texts(css(".asides li")) == ["Reference 5,00,000"]
}
