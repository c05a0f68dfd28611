import test_tabs { BrowserTab, open_tab }

pub const style_switch = "Million style, for a foreign reader"

pub fn open_with(letter: Str) -> BrowserTab {
  tab = open_tab("/")
  tab.type("Letter", "")
  tab.paste("Letter", letter)
  tab
}

// Presses keys with the caret this many characters before the end of the letter.
pub fn press_from_end(tab: BrowserTab, distance: Int, keys: [Str]) {
  tab.press_in("Letter", "ctrl+end")
  for _ in 0..distance { tab.press("left") }
  for key in keys { tab.press(key) }
}

// A slash with a space on each side stands for a new line.
pub fn lines(letter: Str) -> Text { letter.replace(" / ", "\n") }

pub const mixed_marks = "Total sales - Rs. 5,00,000 / Refunds (Rs. 25,000) / Net banking ₹1.5 lakh"
  + " / Less: fees -Rs. 1,000 / Wallets Nil / Reversal Rs. 500 Dr / ------"
  + " / Net in figures: Rs. 6,23,500"
  + " / Net in words: Rupees Six Lakh Twenty-Three Thousand Five Hundred Only"

pub const in_lakh = "(Rs. in lakh) / UPI 1,250.50 / IMPS 320.25"
  + " / Total 1,570.75 (Rupees Fifteen Crore Seventy Lakh Seventy-Five Thousand Only)"
