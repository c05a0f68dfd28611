// The pattern of the short forms that the page writes, and which of them it leaves as written.
import test_tabs { css }
import ./helpers { as_short_form, lines, open_with, press_from_end, style_switch }
import ./money { Paise, Style }
import ./questions { question_about }
import ./reading { Reading }
import ./replacements { replace_all }
import ./restyling { restyle }

test "the switch writes whole numbers or two decimals, in both styles" with test_tabs {
  tab = open_with("We settled ₹75 lakh, ₹2.5 crore, ₹1.25 crore and ₹150 crore.")
  tab.click(style_switch)
  expect tab.value("Letter")
    == "We settled ₹7.50 million, ₹25 million, ₹12.50 million and ₹1.50 billion."
  tab.click(style_switch)
  expect tab.value("Letter") == "We settled ₹75 lakh, ₹2.50 crore, ₹1.25 crore and ₹150 crore."
}

test "a restyled short form still agrees with its figure and words" with test_tabs {
  tab = open_with("Rs. 75,00,000 (Rs. 75 lakh) (Rupees Seventy-Five Lakh Only)")
  tab.click(style_switch)
  expect tab.value("Letter")
    == "Rs. 7,500,000 (Rs. 7.50 million) (Rupees Seven Million Five Hundred Thousand Only)"
  expect tab.texts(css(".summary")) == ["1 amount, no questions"]
}

test "a count gets the pattern too, but what's in style or foreign stays" with test_tabs {
  rest = "We also hold ₹7.5 million and USD 1.5 million."
  tab = open_with("15 lakh transactions brought ₹15 lakh. {rest}")
  tab.click(style_switch)
  expect tab.value("Letter") == "1.50 million transactions brought ₹1.50 million. {rest}"
}

test "a short form that follows its figure gets two decimals" with test_tabs {
  tab = open_with("Rs. 2,00,00,000 (Rs. 2 crore)")
  press_from_end(tab, "0,00,000 (Rs. 2 crore)".size, ["backspace", "5"])
  expect tab.value("Letter") == "Rs. 2,50,00,000 (Rs. 2.50 crore)"
}

test "one that's typed in stays as it's typed" with test_tabs {
  tab = open_with("₹2.5 crore (Rupees Two Crore Fifty Lakh Only)")
  press_from_end(tab, " crore (Rupees Two Crore Fifty Lakh Only)".size, ["backspace", "8"])
  expect tab.value("Letter") == "₹2.8 crore (Rupees Two Crore Eighty Lakh Only)"
}

test "so does one whose partner is typed back to the value that it had" with test_tabs {
  tab = open_with("₹2,50,00,000 (₹2.5 crore)")
  press_from_end(tab, " (₹2.5 crore)".char_count(), ["backspace", "1"])
  expect tab.value("Letter") == "₹2,50,00,001 (₹2.5000001 crore)"
  for key in ["backspace", "0"] { tab.press(key) }
  expect tab.value("Letter") == "₹2,50,00,000 (₹2.5 crore)"
}

test "an answer about a pair writes two decimals" with test_tabs {
  tab = open_with("₹3 crore (Rupees Two Crore Fifty Lakh Only)")
  tab.click(css(".choice", showing: "Keep the words"))
  expect tab.value("Letter") == "₹2.50 crore (Rupees Two Crore Fifty Lakh Only)"
}

test "so does an answer about a total, which then adds up" with test_tabs {
  tab = open_with(lines("UPI ₹2 crore / IMPS ₹50 lakh / Total ₹3 crore"))
  tab.click(css(".choice", showing: "Use the sum"))
  expect tab.value("Letter") == lines("UPI ₹2 crore / IMPS ₹50 lakh / Total ₹2.50 crore")
  expect tab.texts(css(".check")) == ["Adds up"]
}

test "an answer leaves the digits of a short form that has the chosen value" {
  (letter, answered) = each(
    ("₹2.5 crore (₹3,00,00,000)", "₹2.5 crore (₹2,50,00,000)"),
    ("₹2,50,00,000 (₹2.5 crore) (three crore)", "₹2,50,00,000 (₹2.5 crore) (two crore fifty lakh)"),
    ("₹2.5 to 3 crore", "₹2.5 crore to 3 crore"),
    ("₹125.5 Cr", "₹125.5 crore"),
  )
  question = question_about(Reading(letter).entries[0], letter, :indian) else panic("no question")
  expect replace_all(letter, question.choices[0].changes) == answered
}

test "the switch never rewrites a short form for its decimals" {
  number = each("7.5", "7.0", "7.00", "7.500", "7.125", "0.5")
  (scale, style) = each(
    ("lakh", Style.indian),
    ("Cr", Style.indian),
    ("thousand", Style.indian),
    ("thousand", Style.international),
    ("million", Style.international),
  )
  letter = "₹{number} {scale} for {number} {scale} transactions"
  expect restyle(letter, style) == letter
}

expect restyle("₹1500.5 crore", :indian) == "₹1,500.50 crore"

test "an amount that two decimals can't hold isn't rounded" {
  (indian, international) = each(
    ("₹12.25 lakh", "₹1.225 million"),
    ("₹123.45 crore", "₹1.2345 billion"),
    ("₹99.9999999 lakh", "₹9.99999999 million"),
    ("12.25 lakh transactions", "1.225 million transactions"),
    ("₹1,23,45,678 (₹1.2345678 crore)", "₹12,345,678 (₹12.345678 million)"),
  )
  expect restyle(indian, :international) == international
  expect restyle(international, :indian) == indian
}

type Zeros = Int where 0 <= it <= 12

test "it has more than two decimals only if the last of them isn't zero" (
  digits: u16,
  zeros: Zeros,
  style: Style,
) {
  value: Paise = Int(digits) * 10.pow(zeros)
  decimals = as_short_form(value, style).cut(' ').0.cut('.').1 else return
  expect decimals.size == 2 and decimals != "00"
    or decimals.size > 2 and not decimals.ends_with("0")
}
