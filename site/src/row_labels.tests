import test_tabs { css }
import ./helpers { lines, open_with, style_switch }
import ./reading { Reading }

test "a row for cheques or an account is added in" with test_tabs {
  row = each("Cheques 50,000", "Nodal account 50,000", "Nodal A/c 50,000")
  tab = open_with(
    lines("Amount (Rs.) / UPI 5,00,000 / {row} / IMPS 2,50,000 / Cards 1,00,000 / Total 9,00,000")
  )
  expect tab.texts(css(".amounts .value"))
    == ["₹5,00,000", "₹50,000", "₹2,50,000", "₹1,00,000", "₹9,00,000"]
  expect tab.texts(css(".check")) == ["Adds up"] and tab.count(css(".asides li")) == 0
}

test "under a scale, it changes with its heading" with test_tabs {
  pasted = lines("(Rs. in lakh) / UPI 1,250.50 / Cheques 320.25 / Total 1,570.75")
  tab = open_with(pasted)
  expect tab.texts(css(".check")) == ["Adds up"]
  tab.click(style_switch)
  expect tab.value("Letter")
    == lines("(Rs. in million) / UPI 125.05 / Cheques 32.025 / Total 157.075")
  expect tab.texts(css(".check")) == ["Adds up"]
  tab.click(style_switch)
  expect tab.value("Letter") == pasted and tab.count(css(".toast")) == 0
}

test "a cheque's number or an account's is still a reference" with test_tabs {
  (label, number) = each(("Cheque No.", "5,00,123"), ("Account", "500123"))
  top = "Amount (Rs.) / {label} {number}"
  tab = open_with(lines("{top} / UPI 5,00,000 / IMPS 2,50,000 / Total 7,50,000"))
  expect tab.texts(css(".check")) == ["Adds up"]
  expect tab.texts(css(".asides li")) == ["Reference {number}"]
  tab.click(style_switch)
  expect tab.value("Letter") == lines("{top} / UPI 500,000 / IMPS 250,000 / Total 750,000")
}

test "so is an invoice's, outside a schedule with a heading" with test_tabs {
  tab = open_with("Invoice: 5,00,000")
  expect tab.texts(css(".asides li")) == ["Reference 5,00,000"]
}

fn references(letter: Str) -> List<Text> {
  text = lines(letter)
  Reading(text).asides
    .filter(aside => aside.kind == :reference)
    .map(aside => Text(aside.span.of_text(text)))
}

test "it's an amount in any row of the schedule, with commas or with two decimals" {
  row = each(
    "Drafts 500.00",
    "Cheques 0.005",
    "Cheques 1,250.",
    "Cheques 1,250 Cr",
    "Cheques 1,250 (12 items)",
    "Cheques 1,250 (Rupees Five Only)",
    "No-frills accounts 1,250",
    " / Total cheques 1,250",
  )
  layout = each("(Rs.) / ROW / A 5", "(₹ in lakh) / A 5 / B 6 / ROW", "(USD) / A 5 / B 6 / ROW")
  expect references(layout.replace("ROW", row)) == []
}

expect references("(Rs.) / Ref 4471, cheques 1,250") == ["4471"]

test "it stays a reference with other digits, another label, or another number after it" {
  (row, number) = each(
    ("Cheques 500", "500"),
    ("Cheques 12.5", "12.5"),
    ("Invoice 4.2.100", "4.2.100"),
    ("Vouchers 1,250", "1,250"),
    ("A/c No. 1,250", "1,250"),
    ("Invoice ref: 1,250", "1,250"),
    ("Ref: our invoice 1,250", "1,250"),
    ("Invoice 1,250 is unpaid", "1,250"),
    ("Invoice 1,250: 500", "1,250"),
    ("Invoice 1,250 Nil", "1,250"),
    ("Invoice 1,250 (₹500)", "1,250"),
    ("Invoice 1,250 dated 15/01/2027", "1,250"),
    ("Cheques 1,250 and 1,251", "1,250 and 1,251"),
  )
  expect references("(Rs.) / A 5 / {row} / B 6") == [number]
}

test "and anywhere but in a schedule that has a heading" {
  above = each("A ₹5", "(Rs.) / A 5 / ", "(Rs.) / A 5 / Notes", "(Rs.) / Notes / More notes")
  expect references("{above} / Cheques 1,250 / B ₹6 / (Rs.) / C 7") == ["1,250"]
}
