import test_tabs { BrowserTab, open_tab }
import ./drafts { Draft }
import ./entries { Verdict }
import ./mentions { Shape }
import ./money { Paise, Style }
import ./reading { Reading }
import ./writing { write }

pub const style_switch = "Million style, for a foreign reader"

pub fn open_with(letter: Str) -> BrowserTab {
  tab = open_tab("/")
  tab.type("Letter", "")
  tab.paste("Letter", letter)
  tab
}

// Presses keys with the caret this many characters before the end of the letter.
pub fn press_from_end(tab: BrowserTab, distance: Int, keys: [Str]) {
  tab.press_in("Letter", "ctrl+end")
  for _ in 0..distance { tab.press("left") }
  for key in keys { tab.press(key) }
}

// A slash with a space on each side stands for a new line.
pub fn lines(letter: Str) -> Text { letter.replace(" / ", "\n") }

// The choice that a drawn byte stands for.
pub fn pick<T>(choices: [T], drawn: u8) -> read T { choices[drawn % choices.size] }

// The value of each amount, which is none if it has a question.
pub fn values(letter: Str) -> List<Paise?> { Reading(letter).entries.map(entry => entry.value()) }

pub fn verdicts(letter: Str) -> List<Verdict> {
  Reading(letter).entries.map(entry => entry.verdict())
}

pub fn as_short_form(value: Paise, style: Style) -> Text {
  write(value, Shape { form: :short_form, lead: "₹" }, style)
}

// Presses keys with the caret just after `place`. A "<" is Backspace.
pub fn type_in(edit draft: Draft, place: Str, keys: Str, style: Style = :indian) {
  var caret = draft.text.cut_text(place).0.size + place.size
  for key in keys.chars {
    var before = draft.text[..caret]
    if key == '<' { _ = before.next_back() }
    typed = if key == '<' { Text(before) } else { "{before}{key}" }
    draft.take_key(typed + draft.text[caret..], typed.size, style)
    draft.follow(style)
    caret = draft.caret
  }
}

pub fn after_typing(letter: Str, place: Str, keys: Str, style: Style = :indian) -> Text {
  var draft = Draft(letter)
  type_in(edit draft, place, keys, style)
  draft.text
}

pub const summed = "(Rs. in lakh) / UPI 125.00 / IMPS 32.00 / Total 157.00"

pub const mixed_marks = "Total sales - Rs. 5,00,000 / Refunds (Rs. 25,000) / Net banking ₹1.5 lakh"
  + " / Less: fees -Rs. 1,000 / Wallets Nil / Reversal Rs. 500 Dr / ------"
  + " / Net in figures: Rs. 6,23,500"
  + " / Net in words: Rupees Six Lakh Twenty-Three Thousand Five Hundred Only"

pub const in_lakh = "(Rs. in lakh) / UPI 1,250.50 / IMPS 320.25"
  + " / Total 1,570.75 (Rupees Fifteen Crore Seventy Lakh Seventy-Five Thousand Only)"
