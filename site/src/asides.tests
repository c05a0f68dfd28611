import ./meanings { tokens_of }

fn found(text: Str) -> List<Text> {
  var tokens = tokens_of(text)
  shield(edit tokens).map(aside => "{aside.kind.name} {aside.span.of_text(text)}")
}

test "a date is found whole" {
  date = each(
    "15/01/2027",
    "15-01-27",
    "15.01.2027",
    "2027-01-15",
    "15-Jan-2027",
    "15 January 2027",
    "08 Jan 2027",
    "1st of March, 2027",
    "January 8, 2027",
    "March 2027",
    "15 May",
    "2026-27",
    "14:30",
  )
  expect found("Value INR {date} Rs. 500") == ["date {date}"]
}

test "a reference is known by its shape" {
  code = each(
    "SETT/2027/00125",
    "HDFC0001234",
    "INV-12CR-44",
    "RS2024001",
    "INR-2027-118",
    "INR20270108",
    "12CR",
    "004512",
    "50100123456789",
    "CR/2.5/LAKH",
    "2027/114",
    "MAR2027/114",
  )
  expect found("See {code} today") == ["reference {code}"]
}

test "a reference is known by its label, even if it looks like money" {
  label = each("Ref:", "Our ref.", "UTR", "Cheque No.", "A/c", "invoice", "#", "The reference is")
  number = each("4471", "12,50,000", "1250.50", "5010 0123 4567")
  expect found("{label} {number} INR") == ["reference {number}"]
}

test "money isn't taken for a date or a reference" {
  text = each(
    "Rs. 15 may be charged",
    "In March 25 lakh was paid",
    "credit your account 5 lakh",
    "Rs500",
    "₹500",
    "INR1,250,000",
    "2.5cr",
    "₹5L",
    "Rs. 5L",
    "Rs. 500/month",
    "a 2.5-crore limit",
    "Rs. 1250000000",
    "₹2027.50",
    "2-3 crore",
    "0.50 rupees",
    "to your account. 12,50,000 is due",
  )
  expect found(text) == []
}

expect found("On 5 March 2000 rupees were paid") == ["date 5 March"]
expect found(each("the 2026 rupee settlement", "in 2026 rupees")) == ["date 2026"]
expect found("A/c No. 123456 Cr") == ["reference 123456"]
expect found("Cheque nos. 4,471, 4,472 and 4,480 for 5,000") == ["reference 4,471, 4,472 and 4,480"]

test "the 'Rupees' that opens a label doesn't make money of the number before it" {
  label = each("Rupees in words:", "Rupees (in words):")
  expect found("For March 2027 {label} Five Only") == ["date March 2027"]
  expect found("Invoice 4471 {label} Five Only") == ["reference 4471"]
  expect found("125000000 {label} Five Only") == []
}

expect found("credit your account 5000 Rupees (in words: five thousand)") == []

test "a year of two digits is part of a date that has a label or an apostrophe" {
  (label, date) = each(
    ("Value date: ", "15 Jan 27"),
    ("Dated ", "Jan 15, 27"),
    ("Date of issue - Friday, ", "15th January 27"),
    ("Paid on ", "15 Jan ’27"),
    ("Fees for ", "Jan '27"),
  )
  expect found("{label}{date}") == ["date {date}"]
}

test "other digits after a day and a month aren't its year" {
  text = each(
    "15 Jan 27",
    "Date\n15 Jan 27",
    "Date: 15 Jan\t27",
    "Date: 15 Jan 27.50",
    "Date: 15 Jan 27 lakh",
    "Dated ₹5, 15 Jan 27",
    "Total to date 15 Jan 27",
  )
  expect found(text) == ["date 15 Jan"]
}

test "a reference's label reaches over dots, and over the words that say what it's for" {
  label = each(
    "Cheque No. ...... ",
    "Ref ____ ",
    "Reference number of the payment: ",
    "Ref. No. of our letter … ",
    "A/c No. for this transfer is ",
  )
  number = each("447123", "4,47,123")
  expect found("{label}{number}") == ["reference {number}"]
}

expect found("UTR of the payment 447123") == ["reference 447123"]

test "but not to money" {
  text = each(
    "Cheques ...... 5,000",
    "SWIFT ...... 500",
    "Ref No.\n------\n500",
    "Ref ...... Rs. 5,000",
    "Ref ...... 5 lakh",
    "Thank you for the reference. 5,000 is due",
    "With reference to the fee: 5000",
    "Reference for a payment of 5000",
    "UTR for the amount paid: 5000",
    "Fees by number of cards: 5000",
  )
  expect found(text) == []
}
