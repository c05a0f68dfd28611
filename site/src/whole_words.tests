// A pair agrees only if every number in its words was read.
import test_tabs { css }
import ./helpers { open_with, style_switch }

const with_plural = "(Rupees Five Lakh(s) Fifty Thousand Only)"

test "words go on past 'Lakh(s)', and are asked about if they differ" with test_tabs {
  tab = open_with("Rs. 5,00,000 {with_plural}")
  expect tab.texts(css(".choice strong")) == ["₹5,00,000", "₹5,50,000"]
  tab.click(css(".choice", showing: "Keep the figure"))
  expect tab.value("Letter") == "Rs. 5,00,000 (Rupees Five Lakh Only)"
}

test "such words agree with their figure, and are restyled whole" with test_tabs {
  tab = open_with("Rs. 5,50,000 {with_plural}")
  expect tab.texts(css(".verdict")) == ["Pair agrees"]
  tab.click(style_switch)
  expect tab.value("Letter") == "Rs. 550,000 (Rupees Five Hundred Fifty Thousand Only)"
}

test "a typeset hyphen doesn't cut words in two" with test_tabs {
  tab = open_with("Rupees Twenty\u{2010}Five Crore Only")
  expect tab.texts(css(".amounts .value")) == ["₹25,00,00,000"]
  tab.click(style_switch)
  expect tab.value("Letter") == "Rupees Two Hundred Fifty Million Only"
}

test "a bracket that ends in 'Only' is compared with the figure before it" with test_tabs {
  (letter, values) = each(
    ("Rs. 5,00,000 (Rupees Five Lakh, 50 Thousand Only)", "₹5,00,000"),
    ("Rs. 5,00,000 (Rupees Five Lakh & 50/100 Only)", "₹5,00,000 ₹5,00,000.50"),
    ("Rs. 50,00,000 (Rupees - Five Lakh Only)", "₹50,00,000 ₹5,00,000"),
    ("Ref: ₹1,25,000 (Rupees One Lakh Only)", "₹1,25,000 ₹1,00,000"),
  )
  tab = open_with(letter)
  expect tab.texts(css(".summary")) == ["1 question to answer"]
  expect tab.texts(css(".choice strong")).join(" ") == values
  expect not tab.screen().contains("Pair agrees")
}

test "a reference with no words is still a reference" with test_tabs {
  tab = open_with("Ref: 1,25,000")
  expect tab.texts(css(".asides li")) == ["Reference 1,25,000"]
}
