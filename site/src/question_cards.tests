import test_tabs { css, wait }
import ./helpers { open_with, press_from_end, style_switch }

with test_tabs

const disputed = "₹1,25,000 (Rupees Twelve Lakh Fifty Thousand Only)"

test "a pasted pair that disagrees is left alone, and both values are shown" {
  tab = open_with(disputed)
  expect tab.value("Letter") == disputed
  expect tab.texts(css(".choice .label")) == ["Keep the figure", "Keep the words"]
  expect tab.texts(css(".choice strong")) == ["₹1,25,000", "₹12,50,000"]
  expect tab.texts(css(".detail"))
    == ["They're ₹11,25,000 apart. One is exactly 10 times the other."]
}

test "either half can be kept" {
  (answer, letter) = each(
    ("Keep the figure", "₹1,25,000 (Rupees One Lakh Twenty-Five Thousand Only)"),
    ("Keep the words", "₹12,50,000 (Rupees Twelve Lakh Fifty Thousand Only)"),
  )
  tab = open_with(disputed)
  tab.click(css(".choice", showing: answer))
  expect tab.value("Letter") == letter
  expect tab.count(css(".question")) == 0
}

test "the question outlasts a change of style" {
  tab = open_with(disputed)
  tab.click(style_switch)
  expect tab.texts(css(".choice strong")) == ["₹125,000", "₹1,250,000"]
  expect tab.texts(css(".choice small")) == [
    "Rupees One Hundred Twenty-Five Thousand Only",
    "Rupees One Million Two Hundred Fifty Thousand Only",
  ]
}

test "a pair pasted over one that differs only in its figure is asked about" {
  tab = open_with("₹500 (five hundred)")
  tab.press_in("Letter", "ctrl+a")
  tab.paste("Letter", "₹600 (five hundred)")
  expect tab.texts(css(".choice strong")) == ["₹600", "₹500"]
}

test "so is a digit that's pasted into a figure" {
  tab = open_with("five hundred (₹500)")
  press_from_end(tab, 1, [])
  tab.paste("Letter", "0")
  expect tab.texts(css(".choice strong")) == ["₹500", "₹5,000"]
}

test "so is a figure that's typed into a form's blank, and the words stay" {
  form = "Amount in words: Rupees Five Hundred Only\nAmount in figures: Rs. "
  tab = open_with(form)
  press_from_end(tab, 0, ["5", "0", "0", "0"])
  wait(2s)
  expect tab.value("Letter") == "{form}5000"
  expect tab.texts(css(".choice strong")) == ["₹500", "₹5,000"]
}

test "words that break off are asked about, and the answer replaces them all" {
  tab = open_with("Rs. 5,00,000 (Rupees Five Lakh - Fifty Thousand Only)")
  expect tab.texts(css(".verdict")) == ["In doubt"]
  tab.click(css(".choice", showing: "Keep the figure"))
  expect tab.value("Letter") == "Rs. 5,00,000 (Rupees Five Lakh Only)"
}

test "a double click answers only one question" {
  tab = open_with("₹5 (six), ₹7 (ten)")
  tab.double_click(css(".choice", showing: "₹5"))
  expect tab.value("Letter") == "₹5 (five), ₹7 (ten)"
}

test "half-typed words are asked about only after a pause" {
  tab = open_with("₹6 (Rupees Six Only)")
  press_from_end(tab, " Only)".size, ["t"])
  expect tab.count(css(".question")) == 0
  wait(2s)
  expect tab.texts(css(".question h2")) == ["What should this say?"]
  tab.press("y")
  expect tab.value("Letter") == "₹60 (Rupees Sixty Only)"
}

test "a labelled pair on two lines is asked about, and the answer leaves its labels" {
  letter = "Net amount: Rs. 50,00,000\nNet amount in words: Rupees Five Lakh Only"
  tab = open_with(letter)
  expect tab.value("Letter") == letter
  expect tab.texts(css(".summary")) == ["1 question to answer"]
  expect tab.texts(css(".choice strong")) == ["₹50,00,000", "₹5,00,000"]
  tab.click(css(".choice", showing: "Keep the figure"))
  expect tab.value("Letter")
    == "Net amount: Rs. 50,00,000\nNet amount in words: Rupees Fifty Lakh Only"
}

test "digits with no commas after 'in figures' are asked about" {
  tab = open_with("Amount in words: Rupees Five Lakh Only\nAmount in figures: 5000000")
  expect tab.texts(css(".summary")) == ["1 question to answer"]
  expect tab.texts(css(".choice strong")) == ["₹5,00,000", "₹50,00,000"]
}

test "'Paise Nil' disagrees with one paisa, and agrees with none" {
  tab = open_with("Rs. 5,00,000.01 (Rupees Five Lakh and Paise Nil Only)")
  expect tab.texts(css(".summary")) == ["1 question to answer"]
  expect tab.texts(css(".choice strong")) == ["₹5,00,000.01", "₹5,00,000"]
  tab.click(css(".choice", showing: "Keep the words"))
  expect tab.value("Letter") == "Rs. 5,00,000.00 (Rupees Five Lakh and Paise Nil Only)"
  expect tab.texts(css(".verdict")) == ["Pair agrees"]
}

test "once 'Cr' is known to be a credit, the pair is asked about" {
  tab = open_with("Rs. 50,00,000.00 Cr (Rupees Five Lakh Only)")
  tab.click(css(".choice", showing: "credit"))
  expect tab.texts(css(".choice strong")) == ["₹50,00,000", "₹5,00,000"]
  wait(1s)
  tab.click(css(".choice", showing: "Keep the words"))
  expect tab.value("Letter") == "Rs. 5,00,000.00 credit (Rupees Five Lakh Only)"
}

test "a small balance before 'Cr' is asked about, and isn't restyled meanwhile" {
  tab = open_with("Closing balance Rs. 500 Cr; limit ₹2.5 Cr")
  expect tab.texts(css(".question h2")) == ["Is “Cr” crore or credit?"]
  expect tab.texts(css(".question blockquote")) == ["Rs. 500 Cr"]
  tab.click(style_switch)
  expect tab.value("Letter") == "Closing balance Rs. 500 Cr; limit ₹25 million"
  tab.click(css(".choice", showing: "credit"))
  expect tab.value("Letter") == "Closing balance Rs. 500 credit; limit ₹25 million"
}

test "typing 'Cr' after a figure asks, and leaves its words" {
  words = " (Rupees Five Hundred Only)"
  tab = open_with("Rs. 500{words}")
  press_from_end(tab, words.size, ["space", "C", "r"])
  wait(2s)
  expect tab.value("Letter") == "Rs. 500 Cr{words}"
  expect tab.texts(css(".question h2")) == ["Is “Cr” crore or credit?"]
}

test "a third form is compared with its pair, and an answer settles all three" {
  tab = open_with("Rs. 2,50,00,000 (Rs. 2.5 crore) (Rupees Twenty-Five Crore Only)")
  expect tab.texts(css(".summary")) == ["1 question to answer"]
  expect tab.texts(css(".choice strong")) == ["₹2,50,00,000", "₹25,00,00,000"]
  tab.click(css(".choice", showing: "₹25,00,00,000"))
  expect tab.value("Letter") == "Rs. 25,00,00,000 (Rs. 25 crore) (Rupees Twenty-Five Crore Only)"
  expect tab.texts(css(".summary")) == ["1 amount, no questions"]
}

test "words are compared with their figure across 'per month', which an answer leaves" {
  tab = open_with("Rs. 50,00,000 per month (Rupees Five Lakh Only)")
  expect tab.texts(css(".choice strong")) == ["₹50,00,000", "₹5,00,000"]
  tab.click(css(".choice", showing: "Keep the words"))
  expect tab.value("Letter") == "Rs. 5,00,000 per month (Rupees Five Lakh Only)"
}

test "words pair with the figure that shares their label, and not with the one above" {
  gross = "Gross: Rs. 5,00,000\nNet amount in words: Rupees"
  figure = "Only\nNet amount in figures: Rs. 50,00,000"
  tab = open_with("{gross} Five Lakh {figure}")
  expect tab.texts(css(".tone-alone .value")) == ["₹5,00,000"]
  expect tab.texts(css(".summary")) == ["1 question to answer"]
  expect tab.texts(css(".choice strong")) == ["₹5,00,000", "₹50,00,000"]
  tab.click(css(".choice", showing: "Keep the figure"))
  expect tab.value("Letter") == "{gross} Fifty Lakh {figure}"
}

test "the 'Cr' of 'lakh Cr' is asked about, and isn't restyled meanwhile" {
  (answer, restyled) = each(("crore", "20 trillion"), ("credit", "2 million credit"))
  tab = open_with("We settled Rs. 20 lakh Cr last year.")
  expect tab.texts(css(".question h2")) == ["Is “Cr” crore or credit?"]
  for _ in 0..2 {
    tab.click(style_switch)
    expect tab.value("Letter") == "We settled Rs. 20 lakh Cr last year."
  }

  tab.click(css(".choice", showing: answer))
  expect tab.value("Letter") == "We settled Rs. 20 lakh {answer} last year."
  tab.click(style_switch)
  expect tab.value("Letter") == "We settled Rs. {restyled} last year."
}
