// The letters after a figure may be its scale, or may begin a name or number a list.
import test_tabs { css, wait }
import ./helpers { lines, open_with, press_from_end, style_switch }

test "initials and a list's letter after a figure with commas aren't its scale" with test_tabs {
  pasted = "Paid Rs. 2,50,000 MM Traders, Rs. 2,50,000 BN Rao, Rs. 2,50,000 m-wallet fees,"
    + " a) Rs. 2,50,000 b) Rs. 1,25,000."
  tab = open_with(pasted)
  expect tab.texts(css(".summary")) == ["5 amounts, no questions"]
  tab.click(style_switch)
  expect tab.value("Letter") == pasted.replace("2,50,000", "250,000").replace("1,25,000", "125,000")
  tab.click(style_switch)
  expect tab.value("Letter") == pasted
}

test "typing a name after a figure leaves its words as they were" with test_tabs {
  letter = lines("Amount in words: Rupees Five Lakh Only / Amount in figures: Rs. 5,00,000")
  tab = open_with(letter)
  press_from_end(tab, 0, ["space", "M", "M", "space", "T", "r", "a", "d", "e", "r", "s"])
  wait(2s)
  expect tab.value("Letter") == "{letter} MM Traders"
  expect tab.texts(css(".verdict")) == ["Pair agrees"]
}

test "after any other figure, they're asked about" with test_tabs {
  tab = open_with("Rs. 500 MM Traders")
  expect tab.texts(css(".question blockquote")) == ["Rs. 500 MM"]
}

test "a scale that begins no name is still a scale" with test_tabs {
  tab = open_with("We hold Rs. 1,250 mn and (Rs. 1,250 M).")
  expect tab.texts(css(".amounts .value")) == ["₹1,25,00,00,000", "₹1,25,00,00,000"]
}
