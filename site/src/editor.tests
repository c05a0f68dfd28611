import test_tabs { css, open_tab, wait }
import ./helpers { open_with, press_from_end, style_switch }

with test_tabs

test "undo takes back a burst of typing together with what followed it" {
  tab = open_with("five (₹5)")
  press_from_end(tab, 1, ["0", "0"])
  wait(2s)
  tab.press("0")
  tab.press("ctrl+z")
  expect tab.value("Letter") == "five hundred (₹500)"
  tab.press("ctrl+z")
  expect tab.value("Letter") == "five (₹5)"
  tab.press("ctrl+shift+z")
  tab.press("1")
  expect tab.value("Letter") == "five thousand one (₹5,001)"
  expect tab.is_disabled("Redo")
}

test "undoing a change of style brings back the very wording, and the switch" {
  tab = open_with("two and a half crore")
  tab.click(style_switch)
  tab.click("Undo")
  expect tab.value("Letter") == "two and a half crore" and not tab.is_checked(style_switch)
  tab.click("Redo")
  expect tab.value("Letter") == "twenty-five million" and tab.is_checked(style_switch)
}

test "the letter, its style and its questions outlast a reload" {
  tab = open_with("₹1,00,000 (ten lakh)")
  tab.click(style_switch)
  press_from_end(tab, 0, ["."])
  tab.reload()
  expect tab.value("Letter") == "₹100,000 (one million)." and tab.is_checked(style_switch)
  expect tab.count(css(".question")) == 1
}

test "two tabs take turns at one letter, and neither can undo the other's work" {
  first = open_with("five (₹5)")
  second = open_tab("/")
  press_from_end(first, 1, ["0"])
  press_from_end(second, 1, ["0"])
  expect first.value("Letter") == "five hundred (₹500)" and first.is_disabled("Undo")
  press_from_end(first, 1, ["0"])
  expect second.value("Letter") == "five thousand (₹5,000)"
}

test "typing goes on when the browser can't save" {
  tab = open_with("five (₹5)")
  tab.set_storage_full(true)
  press_from_end(tab, 1, ["0"])
  expect tab.value("Letter") == "fifty (₹50)"
}

test "a letter of ten pages is restyled, and its last pair still follows" {
  set_time_limit(120s)
  tab = open_with("{samples.settlement_advice}\n\n".repeat(40) + "Fee (Rs.)\nfive (₹5)")
  tab.click(style_switch)
  expect tab.texts(css(".summary")) == ["321 amounts, no questions"]
  expect not tab.value("Letter").lower_ascii().contains("lakh")
  press_from_end(tab, 1, ["0", "0", "0", "0", "0", "0"])
  expect tab.value("Letter").ends_with("five million (₹5,000,000)")
}

test "'New letter' asks first, and declining keeps the letter through a reload" {
  tab = open_with("Pay Rs. 5,00,000")
  tab.click("More")
  tab.click("New letter")
  expect tab.is_visible("Replace this letter?")
  tab.click("Cancel")
  tab.reload()
  expect tab.value("Letter") == "Pay Rs. 5,00,000"

  tab.click("More")
  tab.click("New letter")
  tab.click("Replace it")
  expect tab.value("Letter") == ""
  tab.click("Undo")
  expect tab.value("Letter") == "Pay Rs. 5,00,000"
}

const openers: List<Text> = [
  "New letter",
  "Sample: a settlement advice",
  "Sample: a letter with slips",
]

test "nothing replaces even a sample with one key typed in it, unless that's accepted" {
  tab = open_tab("/")
  tab.click(style_switch)
  press_from_end(tab, 0, ["."])
  (letter, stored) = (tab.value("Letter"), tab.stored(:local, "letter"))
  for opener in openers {
    tab.click("More")
    tab.click(opener)
    expect tab.is_visible("Replace this letter?")
    tab.press("ctrl+z")
    tab.press("escape")
    expect tab.value("Letter") == letter and tab.is_checked(style_switch)
    expect tab.stored(:local, "letter") == stored
  }

  tab.click("Undo")
  expect tab.value("Letter") + "." == letter
}

test "a blank letter or an unchanged sample is replaced without asking" {
  tab = open_with(" \n")
  for (opener, letter) in [
    (openers[1], samples.settlement_advice),
    (openers[2], samples.letter_with_slips),
    (openers[0], ""),
  ] {
    tab.click("More")
    tab.click(opener)
    expect tab.value("Letter") == letter
  }
}
