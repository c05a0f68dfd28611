import test_tabs { css, wait }
import ./helpers { lines, mixed_marks, open_with, press_from_end }
import ./reading { Reading }
import ./replacements { replace_all }

// The last line as each answer would leave it. Each has to add up, with nothing else changed.
fn outcomes(rows: Str, total: Str, style: Style = :indian) -> List<Text> {
  above = lines("{rows} / ")
  letter = above + lines(total)
  [wrong] = Reading(letter).totals() else panic("there isn't just one total")
  question = question_about_total(wrong, style) else panic("there's no question")
  question.choices.map(choice => {
    answered = replace_all(letter, choice.changes)
    expect Reading(answered).totals().map(each => each.check) == [:adds_up]
    Text(answered.strip_prefix(above) else panic("a row has changed"))
  })
}

test "a sum is written in each of the total's forms, in its own manner and style" {
  (before, after) = each(
    ("Total Rs. 5/-, UTR 4471", "Total Rs. 7,50,000/-, UTR 4471"),
    ("Total INR 1,000,000.00 (ONE MILLION)", "Total INR 750,000.00 (SEVEN HUNDRED FIFTY THOUSAND)"),
    ("Total ₹2.5 crore (₹25 million)", "Total ₹7.50 lakh (₹750 thousand)"),
    (
      "Net in words: Five Only / Net in figures: ₹5",
      "Net in words: Seven Lakh Fifty Thousand Only\nNet in figures: ₹7,50,000",
    ),
    ("Total Nil", "Total ₹7,50,000"),
    ("Total Rs. NIL", "Total Rs. 7,50,000"),
  )
  expect outcomes("UPI ₹5,00,000 / IMPS ₹2,50,000", before) == [after]
}

expect outcomes("(Rs.) / A 200 / B 300", "Total {each("Nil", "1,500")}") == ["Total 500"]

expect outcomes("(Rs. in lakh) / A 2 / B 3", "Total Nil") == ["Total 5.00"]

test "a negative total keeps its mark, and a sum of the other sign can't be chosen" {
  total = each("Net (₹7)", "Net ₹-7", "Net -₹7", "Net ₹7 Dr")
  expect outcomes("₹1 / Less ₹4", total) == [total.replace("7", "3")]
  expect outcomes("₹1 / Less ₹1", total) == [total.replace("7", "0")]
  expect outcomes("₹4 / Less ₹1", total) == []
}

expect outcomes("₹1 / Less ₹4", "Net (₹7) (Rupees Seven Only)") == ["Net (₹3) (Rupees Three Only)"]

test "a sum that's too large to write is only described" {
  largest = "₹99,99,99,99,99,99,999.99"
  [total] = Reading(lines("{largest} / ₹0.01 / Total ₹1")).totals() else panic("there's no total")
  question = question_about_total(total, :indian) else panic("there's no question")
  expect question.choices == [] and question.detail.contains("a thousand trillion rupees or more")
}

const gross = "Gross settlement: Rs. 12,50,000 / Less: chargebacks: Rs. 25,000"
  + " / Less: fees: Rs. 2,950.50 / Net payable: "

test "a wrong net is asked about and warned of, and one Undo takes back its answer" with test_tabs {
  words = "(Rupees Twelve Lakh Twenty-Two Thousand Nine Hundred Forty-Nine and Fifty Paise Only)"
  pasted = lines("{gross}Rs. 12,22,949.50 {words}")
  tab = open_with(pasted)
  expect tab.texts(css(".summary")) == ["1 question to answer"]
  expect tab.texts(css(".detail"))
    == ["It says ₹12,22,949.50. The rows above it come to ₹12,22,049.50, a difference of ₹900."]
  expect tab.count(css("mark.tone-disputed")) == 2
  tab.click("Copy letter")
  expect tab.is_visible("This letter has 1 open question")
  tab.click("Check first")

  wait(1s)
  tab.click(css(".choice", showing: "₹12,22,049.50"))
  expect tab.value("Letter")
    == lines("{gross}Rs. 12,22,049.50 {words.replace("Nine Hundred ", "")}")
  expect tab.texts(css("li:has(.check)")) == ["₹12,22,049.50 Pair agrees Adds up"]
  expect tab.count(css(".question")) == 0
  tab.click("Undo")
  expect tab.value("Letter") == pasted and tab.count(css(".question")) == 1
}

test "downloading and printing warn of it too" with test_tabs {
  tab = open_with(lines("{gross}Rs. 5"))
  tab.click("More")
  tab.click(each("Download as text", "Print"))
  expect tab.is_visible("This letter has 1 open question")
}

test "typing or pasting in a row leaves its total, and brings a question" with test_tabs {
  tab = open_with(lines(mixed_marks))
  tab.click(css(".value", text: "₹500"))
  for key in ["left", "left", "backspace"] { tab.press(key) }
  if each(true, false) { tab.press("6") } else { tab.paste("Letter", "6") }
  expect tab.value("Letter") == lines(mixed_marks).replace("Rs. 500 Dr", "Rs. 600 Dr")
  expect tab.texts(css(".detail"))
    == ["It says ₹6,23,500. The rows above it come to ₹6,23,400, a difference of ₹100."]
}

test "a wrong subtotal is offered both of its sums, and the other totals add up" with test_tabs {
  letter = lines(
    "UPI Rs. 5,00,000 / IMPS Rs. 2,50,000 / Total receipts Rs. 7,50,000 / Less: / Fees Rs. 10,000"
      + " / GST at 18% on Rs. 10,000: Rs. 1,800 / Total deductions Rs. 11,800"
      + " / Net payable Rs. 7,38,200"
  )
  tab = open_with(letter)
  expect tab.texts(css(".check")) == ["Adds up", "Adds up", "Adds up"]
  tab.press_in("Letter", "ctrl+a")
  tab.paste("Letter", letter.replace("11,800", "11,000"))
  expect tab.texts(css(".summary")) == ["1 question to answer"]
  expect tab.texts(css(".choice strong")) == ["₹11,800", "₹7,38,200"]
  expect tab.texts(css(".check")) == ["Adds up", "Differs from its rows", "Adds up"]
  tab.click(css(".choice", showing: "₹11,800"))
  expect tab.value("Letter") == letter
}

const overdrawn = "Sales Rs. 5,00,000 / Less: refunds Rs. 6,00,000 / Net Rs. 1,00,000"

test "a net that should be negative has no sum to choose, and adds up with Dr" with test_tabs {
  tab = open_with(lines(overdrawn))
  expect tab.has_text(css(".detail"), "come to minus ₹1,00,000, a difference of ₹2,00,000.")
  expect tab.count(css(".choice")) == 0
  press_from_end(tab, 0, ["space", "D", "r"])
  expect tab.texts(css(".check")) == ["Adds up"]
}

const refunded = "Sales Rs. 5,00,000 / Less: refunds Rs. 1,00,000"

test "after a blank line it's still a total" with test_tabs {
  tab = open_with(lines("{refunded} /  / Net Rs. 3,00,000"))
  expect tab.texts(css(".summary")) == ["1 question to answer"]
  expect tab.texts(css(".choice strong")) == ["₹4,00,000"]
}

test "but not if the schedule has its total already" with test_tabs {
  tab = open_with(lines("{refunded} / Net Rs. 4,00,000 /  / Net exposure is Rs. 9,00,000."))
  expect tab.texts(css(".summary")) == ["4 amounts, no questions"]
  expect tab.texts(css(".check")) == ["Adds up"]
}

test "a total waits for the question about a row" with test_tabs {
  row = "UPI Rs. 5,00,000 (Rupees Fifty Lakh Only)"
  tab = open_with(lines("{row} / IMPS Rs. 2,50,000 / Total Rs. 7,50,000"))
  expect tab.texts(css(".question h2")) == ["These disagree. Which is right?"]
  expect tab.texts(css(".check")) == ["Not checked “{row}” has an open question."]
  tab.click(css(".choice", showing: "Keep the figure"))
  expect tab.texts(css(".check")) == ["Adds up"]
  tab.click("Undo")
  wait(1s)
  tab.click(css(".choice", showing: "Keep the words"))
  expect tab.texts(css(".detail"))
    == ["It says ₹7,50,000. The rows above it come to ₹52,50,000, a difference of ₹45,00,000."]
}

test "a total that's being typed is asked about only after a pause" with test_tabs {
  tab = open_with(lines("₹20 / ₹30 / Total ₹"))
  press_from_end(tab, 0, ["5"])
  expect tab.count(css(".question")) == 0
  wait(2s)
  expect tab.texts(css(".choice strong")) == ["₹50"]
}

test "a line that ends in a colon isn't a row, and 'Deduct' subtracts" with test_tabs {
  rows = "We have paid you Rs. 4,90,000: / Gross Rs. 5,00,000 / Deduct: fees Rs. 10,000"
  tab = open_with(lines("{rows} / Net Rs. 4,90,000"))
  expect tab.texts(css(".summary")) == ["4 amounts, no questions"]
  expect tab.texts(css(".check")) == ["Adds up"]
  tab.press_in("Letter", "ctrl+a")
  tab.paste("Letter", lines("{rows} / Net Rs. 5,10,000"))
  expect tab.texts(css(".choice strong")) == ["₹4,90,000"]
}
