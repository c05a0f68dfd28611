import test_tabs { css, open_tab }
import ./helpers { lines, mixed_marks, open_with, press_from_end, style_switch }

with test_tabs

test "the sample's amounts are listed by value, apart from its other numbers" {
  tab = open_tab("/")
  expect tab.texts(css(".amounts .value")) == [
    "₹2,50,00,000", "₹1,82,50,000", "₹70,25,000", "₹2,75,000", "₹2,50,00,000", "₹1,23,45,678.50",
    "₹12,50,000", "₹75,00,000",
  ]
  expect tab.texts(css(".check")) == ["Adds up"]
  expect tab.texts(css(".asides li")) == [
    "Reference KPL/SETT/2027/00125", "Date 8 January 2027", "Date 31/12/2026", "Count 3.2 lakh",
    "Reference 50100125000000", "Reference KPLN27008125000", "Date 15.02.2027",
  ]
  tab.click(style_switch)
  expect tab.texts(css(".amounts .value")) == [
    "₹25,000,000", "₹18,250,000", "₹7,025,000", "₹275,000", "₹25,000,000", "₹12,345,678.50",
    "₹1,250,000", "₹7,500,000",
  ]
  expect tab.texts(css(".check")) == ["Adds up"] and tab.count(css(".toast")) == 0
}

test "an amount with a question is quoted, and given no value" {
  tab = open_with("₹5 (five), Rs. 5 (six), Rs. 1,2500")
  expect tab.texts(css(".amounts .value")) == ["₹5", "“Rs. 5”", "“Rs. 1,2500”"]
  expect tab.texts(css(".verdict")) == ["Pair agrees", "Pair disagrees", "In doubt"]
}

test "an amount that's written once can be given its other form" {
  tab = open_with("Pay 2.5 crore, less ten rupees.")
  tab.click("Add words for 2.5 crore")
  tab.click("Add figure for ten rupees")
  expect tab.value("Letter")
    == "Pay 2.5 crore (Rupees Two Crore Fifty Lakh Only), less ten rupees (₹10)."
  expect tab.texts(css(".verdict")) == ["Pair agrees", "Pair agrees"]
}

test "what's added is in the letter's style" {
  tab = open_with("Pay 2.5 crore, less ten lakh.")
  tab.click(style_switch)
  tab.click("Add words for 25 million")
  tab.click("Add figure for one million")
  expect tab.value("Letter")
    == "Pay 25 million (Rupees Twenty-Five Million Only), less one million (₹1,000,000)."
}

test "the list and the caret follow each other" {
  tab = open_with("₹5, ₹6 and ₹7")
  press_from_end(tab, 7, [])
  expect tab.texts(css(".current .value")) == ["₹6"]
  tab.click(css(".value", text: "₹5"))
  tab.press("0")
  expect tab.texts(css(".current .value")) == ["₹50"]
}

test "an empty letter says what to write" {
  tab = open_with("")
  expect tab.has_text(css(".margin"), "None yet.")
}

test "a labelled pair is one amount, whose words follow its figure" {
  words = "\nAmount payable (in words): Rupees Five Lakh Only"
  tab = open_with("Total: Rs. 5,00,000{words}")
  expect tab.texts(css(".amounts .value")) == ["₹5,00,000"]
  expect tab.texts(css(".verdict")) == ["Pair agrees"]
  press_from_end(tab, words.size, ["0"])
  expect tab.value("Letter")
    == "Total: Rs. 50,00,000\nAmount payable (in words): Rupees Fifty Lakh Only"
}

test "a cheque's number isn't the figure for the words below it" {
  tab = open_with("Cheque No. 500123\nAmount in words: Rupees Five Lakh Only")
  expect tab.texts(css(".summary")) == ["1 amount, no questions"]
  expect tab.texts(css(".amounts .value")) == ["₹5,00,000"]
  expect tab.texts(css(".asides li")) == ["Reference 500123"]
}

test "dollars in words aren't listed as rupees, and the switch leaves them" {
  dollars = "We have remitted USD 150,000 (US Dollars One Hundred Fifty Thousand Only), being"
  letter = "{dollars} Rs. 1,25,00,000 (Rupees One Crore Twenty-Five Lakh Only)."
  tab = open_with(letter)
  expect tab.texts(css(".amounts .value")) == ["₹1,25,00,000"]
  expect tab.texts(css(".asides li"))
    == ["Other currency 150,000", "Other currency One Hundred Fifty Thousand Only"]
  tab.click(style_switch)
  expect tab.value("Letter")
    == "{dollars} Rs. 12,500,000 (Rupees Twelve Million Five Hundred Thousand Only)."
  tab.click(style_switch)
  expect tab.value("Letter") == letter
}

test "QAR is a currency, and GST isn't" {
  letter = "QAR 1,500,000 and Euros Two Million Only, less GST 2,25,000"
  tab = open_with(letter)
  expect tab.texts(css(".amounts .value")) == ["₹2,25,000"]
  tab.click(style_switch)
  expect tab.value("Letter") == "QAR 1,500,000 and Euros Two Million Only, less GST 225,000"
  tab.click(style_switch)
  expect tab.value("Letter") == letter
}

test "BOB is a bank, so the figure after it is compared with its words" {
  tab = open_with("BOB 50,00,000 (Rupees Five Lakh Only)")
  expect tab.texts(css(".choice strong")) == ["₹50,00,000", "₹5,00,000"]
}

test "a range of dollars and Pakistan's rupees aren't listed, and the switch leaves them" {
  letter = "USD 2 million to 3 million, and Pakistan Rupees 5,00,000"
  tab = open_with(letter)
  expect tab.texts(css(".amounts .value")) == []
  for _ in 0..2 {
    tab.click(style_switch)
    expect tab.value("Letter") == letter
  }
}

test "an amount between the two lines of a pair is listed, and can be the current one" {
  tab = open_with("Net in figures: ₹500, with ₹20 as tax\nNet in words: Rupees Five Hundred Only")
  expect tab.texts(css(".amounts .value")) == ["₹500", "₹20"]
  tab.click(css(".value", text: "₹20"))
  expect tab.texts(css(".current .value")) == ["₹20"]
  tab.click(css(".value", text: "₹500"))
  expect tab.texts(css("mark.current")) == ["₹500", "Rupees Five Hundred Only"]
}

test "a total that's right adds up in either style, and a row that only begins with Total doesn't" {
  tab = open_with(lines(mixed_marks))
  for net in ["₹6,23,500", "₹623,500"] {
    expect tab.texts(css(".check")) == ["Adds up"]
    expect tab.texts(css("li:has(.check) .value")) == [net]
    expect tab.texts(css(".summary")) == ["6 amounts, no questions"]
    tab.click(style_switch)
  }
}

test "a total that can't be checked says why, and isn't asked about" {
  (row, reason) = each(
    ("Visa USD 6,000", "is in another currency"),
    ("BOB 500", "has digits that aren't marked as rupees"),
  )
  tab = open_with(lines("UPI Rs. 5,00,000 / {row} / IMPS Rs. 2,50,000 / Total Rs. 7,50,000"))
  expect tab.texts(css(".check")) == ["Not checked “{row}” {reason}."]
  expect tab.texts(css(".summary")) == ["3 amounts, no questions"]
}

test "a total that isn't a rupee amount is listed apart" {
  tab = open_with(lines("A ₹5 / Less ₹5 / Net Nil /  / A $1 / B $2 / Total $3"))
  expect tab.texts(css(".totals li"))
    == ["Net Nil Adds up", "Total $3 Not checked “A $1” is in another currency."]
}

test "a row keeps its sign and its scale when it's given its words" {
  tab = open_with(lines("(Rs. in lakh) / A 9 / B (2) / C 3 Dr / D -1.50 / Total 2.50"))
  for figure in ["9", "2", "3", "1.50", "2.50"] { tab.click("Add words for {figure}") }
  expect tab.texts(css(".verdict")) == List.filled(5, Text("Pair agrees"))
  expect tab.texts(css(".check")) == ["Adds up"]
}
