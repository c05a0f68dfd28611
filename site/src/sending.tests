import test_tabs { css, open_tab, wait }
import ./helpers { open_with, style_switch }

with test_tabs

test "the letter is copied and downloaded as it stands" {
  tab = open_with("Pay 2.5 crore.")
  tab.click(style_switch)
  tab.click("Copy letter")
  expect tab.copied() == "Pay 25 million."
  tab.click("More")
  tab.click("Download as text")
  expect tab.downloads().map(file => file.text()) == ["Pay 25 million."]
}

test "a letter with an open question leaves only after a warning" {
  tab = open_with("₹5 (six)")
  tab.click("Copy letter")
  expect tab.is_visible("This letter has 1 open question")
  tab.click("Check first")
  expect tab.copied() is none and tab.is_focused(css("#questions"))
  tab.click("Copy letter")
  tab.click("Go on anyway")
  expect tab.copied() == "₹5 (six)"
}

test "a printout has the letter and nothing else" {
  tab = open_with("Pay 2.5 crore.")
  tab.set_printing(true)
  expect tab.texts(css("body")) == ["Pay 2.5 crore."]
}

test "Undo does nothing behind the warning, so what's copied is what was warned about" {
  letter = "Rs. 500 (Rupees Six Hundred Only)"
  tab = open_with(letter)
  tab.click("Copy letter")
  tab.press("ctrl+z")
  tab.press("ctrl+z")
  tab.click("Go on anyway")
  expect tab.value("Letter") == letter
  expect tab.copied() == letter
}

test "no key changes the letter or its history while a dialog is open" {
  tab = open_with("₹5 (six)")
  tab.paste("Letter", ".")
  tab.click("Undo")
  tab.click("More")
  tab.click("Download as text")
  for key in ["ctrl+z", "ctrl+shift+z", "ctrl+y"] {
    tab.press(key)
    expect (key, tab.value(css("textarea"))) == (key, "₹5 (six)")
  }

  tab.click(each("Check first", "Go on anyway"))
  expect tab.value("Letter") == "₹5 (six)"
  expect tab.downloads().all(file => file.text() == "₹5 (six)")
  tab.press("ctrl+y")
  expect tab.value("Letter") == "₹5 (six)."
}

test "if another tab changes the letter behind the warning, it warns again" {
  first = open_with("₹5 (six)")
  second = open_tab("/")
  first.click("Copy letter")
  second.type("Letter", "₹5 (six), ₹7 (ten)")
  first.click("Go on anyway")
  expect first.copied() is none and first.is_visible("This letter has 2 open questions")
  wait(1s)
  first.click("Go on anyway")
  expect first.copied() == "₹5 (six), ₹7 (ten)"
}
