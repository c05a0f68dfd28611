import test_tabs { css, open_tab }
import ./helpers { open_with }

with test_tabs

test "the letter with slips can be put right, one question at a time" {
  tab = open_tab("/")
  tab.click("More")
  tab.click("Sample: a letter with slips")
  expect tab.texts(css(".summary")) == ["4 questions to answer"]
  tab.click(css(".choice", showing: "₹4,74,100"))
  tab.click(css(".choice", showing: "₹2 crore to 3 crore"))
  tab.click(css(".choice", showing: "₹11,800"))
  tab.click(css(".choice", showing: "₹47,50,000"))
  tab.click("Put 2 numbers in lakh and crore style")
  expect tab.texts(css(".summary")) == ["9 amounts, no questions"]
  expect tab.value("Letter")
    .contains("INR 32,00,000 (Rupees Thirty-Two Lakh Only), which is about USD 38,000.")
}

test "a number that can't be restyled safely is pointed out" {
  tab = open_with("Pay twenty million and five million.")
  tab.click("Put 2 numbers in lakh and crore style")
  expect tab.has_text(css(".toast"), "“twenty million” wasn't restyled")
  expect tab.is_visible("Put 1 number in lakh and crore style")
}

test "starting a new letter can be undone" {
  tab = open_with("Pay ₹5.")
  tab.click("More")
  tab.click("New letter")
  tab.click("Replace it")
  expect tab.texts(css(".summary")) == ["0 amounts, no questions"]
  tab.click("Undo")
  expect tab.value("Letter") == "Pay ₹5."
}
