// How someone at a bank would read a number. The claims on what the page writes go by this. It
// mustn't share a word or a sum with the page's own reader or writer, or one slip would be in both.
import ./money { Style }

// Counting from the right, commas are the 4th, 8th, 12th... character, or the 4th, 7th, 10th...
pub spec fn has_commas_of(whole: [u8], style: Style) -> Bool {
  every at, byte in whole {
    place = whole.size - at
    is_comma_place = if style == :indian { place >= 4 and place % 3 == 1 } else { place % 4 == 0 }
    (byte == ',') == is_comma_place and (at > 0 or byte != ',')
  }
}

// Whether this many units, of `unit` paise each, come to exactly `paise`.
pub spec fn is_figure_for(figure: [u8], unit: Int, paise: Int, style: Style) -> Bool {
  (whole, after_point) = figure.cut('.')
  digits = whole.filter(byte => byte != ',')
  decimals = after_point else []
  one = 10.power(decimals.size)
  has_commas_of(whole, style)
    and are_digits(digits)
    and (after_point is none or are_digits(decimals))
    and (value_of_digits(digits, 10) * one + value_of_digits(decimals, 10)) * unit == paise * one
}

pub spec fn are_digits(bytes: [u8]) -> Bool {
  bytes.size > 0 and every byte in bytes { '0' <= byte <= '9' }
}
