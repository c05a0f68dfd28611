import test_tabs { css }
import ./helpers { lines, open_with, style_switch }
import ./reading { Reading }
import ./restyling { restyle }

test "a count isn't added to the money, and is restyled like any count" with test_tabs {
  tab = open_with(
    lines(
      "No. of transactions: 1,25,000 / Gross Rs. 5,00,000 / Number of refunds: 12"
        + " / Less: fees Rs. 10,000 / Net Rs. 4,90,000"
    )
  )
  expect tab.texts(css(".amounts .value")) == ["₹5,00,000", "₹10,000", "₹4,90,000"]
  expect tab.texts(css(".asides li")) == ["Count 1,25,000", "Count 12"]
  expect tab.texts(css(".summary")) == ["3 amounts, no questions"]
  expect tab.texts(css(".check")) == ["Adds up"]
  tab.click(style_switch)
  expect tab.value("Letter") == lines(
    "No. of transactions: 125,000 / Gross Rs. 500,000 / Number of refunds: 12"
      + " / Less: fees Rs. 10,000 / Net Rs. 490,000"
  )
  expect tab.texts(css(".check")) == ["Adds up"]
}

test "so is one whose label begins with 'Total'" with test_tabs {
  label = each("Total no. of transactions:", "Total number of transactions:")
  rows = "Gross Rs. 5,00,000 / Less: fees Rs. 10,000 / Net Rs. 4,90,000"
  tab = open_with(lines("{label} 1,25,000 / {rows}"))
  expect tab.texts(css(".amounts .value")) == ["₹5,00,000", "₹10,000", "₹4,90,000"]
  expect tab.texts(css(".asides li")) == ["Count 1,25,000"]
  expect tab.texts(css(".summary")) == ["3 amounts, no questions"]
  expect tab.texts(css(".check")) == ["Adds up"]
  tab.click(style_switch)
  expect tab.value("Letter").lines()[0] == "{label} 125,000"
}

fn counts(letter: Str) -> List<Text> {
  text = lines(letter)
  Reading(text).counts.map(count => Text(count.span.of_text(text)))
}

test "a count is known by its label, whatever it looks like" {
  label = each(
    "No. of transactions: ",
    "no of cheques ",
    "(b) NUMBER OF ACCOUNTS - ",
    "a. Nos. of IDs = ",
    "| No. of txns. paid | ",
    "No. of Txns. Paid ...... ",
    "No. of cheques, drafts and invoices: ",
    "No. of payments over 2,000 (by card) on 15/01/2027: ",
    "No. of transactions: / ",
    "Thank you. Number of refunds is ",
    "UPI Rs. 500, no. of payments ",
    "Total no. of cheques: ",
    "(b) TOTAL NUMBER OF ACCOUNTS - ",
    "Total No. of transactions: / ",
    "We enclose the cheques. Total no. of cheques: ",
    "UPI Rs. 500, total number of payments ",
  )
  number = each("1,25,000", "12", "05", "125000000", "1.25 lakh", "twelve")
  expect counts("{label}{number}").last() == number
}

expect counts("No. of cheques\t1,200\t1,250 (One Thousand Two Hundred Fifty)").size == 3

test "money near such a label is still money" {
  letter = each(
    "No. of transactions: Rs. 5,000",
    "No. of refunds: 12, value 5,000",
    "No. of refunds: 12 Amount: 5,000",
    "No. of refunds paid 12 worth 5,000",
    "No. of refunds: Nil Fees: 5,000",
    "No. of invoice: INV/27/12 Amount: 5,000",
    "No. of refunds: 12 / 5,000",
    "No. of refunds: / 5,000 is due",
    "UPI (no. of payments: 12) 5,000",
    "Fees by number of cards: 5,000",
    "We paid a large / number of merchants 5,000",
    "Number of refunds is up. We paid 5,000",
    "Number of refunds rose, and we paid 5,000",
    "Total no. of transactions: Rs. 5,000",
    "Total no. of refunds: 12 worth 5,000",
    "Total of refunds: 5,000",
    "Fees by total number of cards: 5,000",
    "Fees go by the / total number of cards: 5,000",
  )
  expect Reading(lines(letter)).entries.map(entry => entry.value()) == [5_000_00]
}

test "and a reference is still a reference" {
  letter = each(
    "No. of cheques under Ref 1,25,000",
    "No. of cheques: 12, invoice 1,25,000",
    "A/c. No. of payee: 50100123456789",
    "Cheque No. of payee: 004512",
  )
  expect Reading(letter).asides.last()?.kind == :reference
  expect restyle(letter, :international) == letter
}

test "a line that ends in a count isn't a row, and doesn't break a schedule" {
  line = each(
    "No. of refunds: 12.",
    "No. of refunds: Nil",
    "No. of refunds: twelve",
    "No. of refunds: 12 (Rs. 5,000)",
    "No. of refunds: 1,250 on 15/01/2027",
    "(No. of refunds: 12)",
    "Less: no. of refunds 12",
    "Total no. of refunds: 12",
    "Total number of refunds: Nil",
  )
  reading = Reading(lines("₹1 / {line} / ₹2 /  / {line} / Total ₹3"))
  expect reading.schedules.map(schedule => schedule.rows.size) == [3]
  expect reading.totals().map(total => total.check) == [:adds_up]
}

test "under a scale, a count isn't converted, and doesn't hold back its heading" {
  layout = "(Rs. in SCALE) / Particulars / No. of banks: 12 / UPI (no. of payments: COUNT) FIGURE"
    + " / No. of cheques: COUNT / IMPS FIGURE /  / Notes / Number of refunds: 12"
  indian = layout.replace("SCALE", "lakh").replace("COUNT", "1,25,000").replace("FIGURE", "12.50")
  foreign = layout.replace("SCALE", "million").replace("COUNT", "125,000").replace("FIGURE", "1.25")
  expect restyle(lines(indian), :international) == lines(foreign)
  expect restyle(lines(foreign), :indian) == lines(indian)
}

test "a heading still counts if its line ends in a count" {
  letter = "{each("", "(Rs.) / A 1 / ")}Paid (Rs. in lakh) (no. of banks: 3) / B 5"
  expect Reading(lines(letter)).entries.last()?.value() == 5_00_000_00
}
