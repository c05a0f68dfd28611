import test_tabs { css, open_tab, wait }
import ./helpers { open_with, press_from_end, style_switch }

with test_tabs

test "the first screen marks the sample's amounts, references and dates" {
  tab = open_tab("/")
  expect tab.count(css("mark.tone-agreed")) == 4
  expect tab.texts(css("mark.tone-alone"))
    == ["2.5 crore", "182.50", "70.25", "2.75", "250.00", "₹75 lakh"]
  expect tab.count(css("mark.tone-aside")) == 7
}

test "the switch restyles the amounts and nothing else, and switching back restores the letter" {
  letter =
    "Ref 12,50,000 of 15.01.2027: ₹12,50,000.05 (twelve lakh fifty thousand rupees and five paise)"
  tab = open_with(letter)
  tab.click(style_switch)
  expect tab.value("Letter")
    == "Ref 12,50,000 of 15.01.2027: ₹1,250,000.05 (one million two hundred fifty thousand rupees and five paise)"
  tab.click(style_switch)
  expect tab.value("Letter") == letter
}

test "typing in a figure updates the words before it, and the caret keeps its place" {
  tab = open_with("Rupees Five Hundred Only (₹500) is due")
  press_from_end(tab, "00) is due".size, ["1", "2", "3"])
  expect tab.value("Letter")
    == "Rupees Five Lakh Twelve Thousand Three Hundred Only (₹5,12,300) is due"
}

test "typing in the words updates the figure" {
  tab = open_with("₹6,00,000 (Rupees Six Lakh Only)")
  press_from_end(tab, " Lakh Only)".size, ["t", "y"])
  expect tab.value("Letter") == "₹60,00,000 (Rupees Sixty Lakh Only)"
}

test "the page fits a phone, even with the largest amount in dispute" {
  tab = open_with("₹99,99,99,99,99,99,999.99, or ₹99,99,99,99,99,99,999.99 (one paisa)")
  tab.resize(360, 740)
  tab.click(css(".tone-alone .value"))
  expect not tab.overflows_horizontally(css("html"))
    and not tab.overflows_horizontally(css(".panel"))
}

test "going to an amount far down a long letter brings it into view, and it stays there as it's edited" {
  tab = open_with("₹1\n{"A line.\n".repeat(60)}seven (₹7)\n{"A line.\n".repeat(60)}")
  tab.press_in("Letter", "ctrl+home")
  tab.click(css(".value", text: "₹7"))
  wait(1s)
  expect 60.0 < tab.bounding_box(css("mark", text: "₹7")).y < 780.0
  tab.press("t")
  tab.press("y")
  wait(1s)
  expect 60.0 < tab.bounding_box(css("mark", text: "₹70")).y < 780.0
}

test "random use doesn't break it" { open_tab("/").run_random_steps(40) }

test "the example in README.md runs as shown" {
  opening = "Dear Ms Okafor,\n\nWe have paid"
  middle = "The payment went on 15/01/2027, under UTR 4471.\nYour daily limit stays at"
  tab = open_with(
    "{opening} Rs. 12,50,000 (Rupees Twelve Lakh Fifteen Thousand Only).\n{middle} ₹2.5 crore."
  )
  expect tab.texts(css(".question h2")) == ["These disagree. Which is right?"]
  expect tab.texts(css(".choice .label")) == ["Keep the figure", "Keep the words"]
  expect tab.texts(css(".choice strong")) == ["₹12,50,000", "₹12,15,000"]
  tab.click(css(".choice", showing: "Keep the figure"))
  expect tab.value("Letter").contains("Rs. 12,50,000 (Rupees Twelve Lakh Fifty Thousand Only)")
  expect tab.texts(css(".verdict")) == ["Pair agrees"]
  tab.click(style_switch)
  expect tab.value("Letter")
    == "{opening} Rs. 1,250,000 (Rupees One Million Two Hundred Fifty Thousand Only).\n"
      + "{middle} ₹25 million."
}
