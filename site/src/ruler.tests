import test_tabs { css, open_tab }
import ./helpers { open_with, style_switch }

with test_tabs

test "the ruler names each group of the current amount in both styles" {
  tab = open_tab("/")
  tab.click(css(".value", text: "₹1,23,45,678.50"))
  if each(false, true) { tab.click(style_switch) }
  expect tab.texts(css(".style-indian .place"))
    == ["1 crore", "2 3 lakh", "4 5 thousand", "6 7 8 rupees", "5 0 paise"]
  expect tab.texts(css(".style-international .place"))
    == ["1 2 million", "3 4 5 thousand", "6 7 8 rupees", "5 0 paise"]
}

test "it keeps empty groups, and counts past a hundred crore" {
  tab = open_with("₹1,20,00,00,000.05")
  expect tab.texts(css(".style-indian .place"))
    == ["1 2 0 crore", "0 0 lakh", "0 0 thousand", "0 0 0 rupees", "0 5 paise"]
  expect tab.texts(css(".ruler .words")) == [
    "Rupees One Hundred Twenty Crore and Five Paise Only",
    "Rupees One Billion Two Hundred Million and Five Paise Only",
  ]
}

test "it takes no side in a pair that disagrees" {
  tab = open_with("₹5 (six)")
  expect tab.texts(css(".ruler p")) == ["The amount at the cursor has no clear value yet."]
}

test "a point comes before the paise, and commas between the other groups" {
  tab = open_with("₹1,234.50")
  expect tab.texts(css(".style-indian [data-separator=',']")) == ["1"]
  expect tab.texts(css(".style-indian [data-separator='.']")) == ["2 3 4"]
}
