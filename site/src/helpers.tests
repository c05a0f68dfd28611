import test_tabs { BrowserTab, open_tab }

pub const style_switch = "Million style, for a foreign reader"

pub fn open_with(letter: Str) -> BrowserTab {
  tab = open_tab("/")
  tab.type("Letter", "")
  tab.paste("Letter", letter)
  tab
}

// Presses keys with the caret this many characters before the end of the letter.
pub fn press_from_end(tab: BrowserTab, distance: Int, keys: [Str]) {
  tab.press_in("Letter", "ctrl+end")
  for _ in 0..distance { tab.press("left") }
  for key in keys { tab.press(key) }
}
