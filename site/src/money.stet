// What an amount is, and the two styles that it can be written in.
import json { Json }

pub const paise_per_rupee = 100

// A thousand trillion rupees, which is where the million style runs out of everyday words.
pub const too_many_paise = 100_000_000_000_000_000

// An amount is always a whole number of paise, so nothing is ever rounded.
pub type Paise = Int where 0 <= it < too_many_paise

pub table Style | label: Str {
  indian        | "Lakh and crore"
  international | "Million"
}

pub Style is Json

// `places` is how many decimals it takes to count single paise in that unit.
pub table Scale | rupees: Int       | places: Int | style: Style? {
  thousand      | 1_000             | 5           | none
  lakh          | 100_000           | 7           | :indian
  million       | 1_000_000         | 8           | :international
  crore         | 10_000_000        | 9           | :indian
  billion       | 1_000_000_000     | 11          | :international
  trillion      | 1_000_000_000_000 | 14          | :international
}

pub fn Scale.paise(self) -> Int { @rupees * paise_per_rupee }

// What a heading's scale becomes in a style.
pub fn Scale.restyled(self, style: Style) -> Scale {
  claim result.style is none or result.style == style

  if (@style else style) == style { return self }
  if style == :indian { :lakh } else { :million }
}
