// Numbers in digits, such as 12,50,000.50 or the 2.5 of "2.5 crore".
import ./money { Style }
import ./plain_reading { decimals_in, has_commas_of, is_figure_for }

// One paisa is the fourteenth decimal of a trillion rupees.
pub type Places = Int where 0 <= it <= 14
type Natural = Int where it >= 0

// 2.05 has a `whole` of 2, a `fraction` of 5 and 2 `places`.
pub data Numeral { whole: Natural, fraction: Natural = 0, places: Places = 0 }
  where fraction < ten_to(places)

pub fn ten_to(places: Places) -> Int { 10.pow(places) }

table is_comma_before(style: Style, digits_left: Int) -> Bool {
  :indian        | _ => digits_left >= 3 and digits_left % 2 == 1
  :international | _ => digits_left % 3 == 0
}

pub fn grouped(digits: [u8], style: Style) -> List<u8> {
  claim result.filter(byte => byte != ',') == digits.filter(byte => byte != ',')
  claim result.has('.') == digits.has('.')
  claim every byte in result { byte == ',' or digits.has(byte) }
  claim if not digits.has(',') { has_commas_of(result, style) }

  var bytes = List<u8>()
  for at, digit in digits {
    invariant if at == 0 {
      bytes.size == 0
    } else {
      bytes.size + width(digits.size - at + 1, style) - 1 == width(digits.size, style)
    }

    invariant if not digits.has(',') {
      every done, byte in bytes {
        place = width(digits.size, style) - done
        is_comma_place = if style == :indian {
          place >= 4 and place % 3 == 1
        } else {
          place % 4 == 0
        }

        (byte == ',') == is_comma_place and (done > 0 or byte != ',')
      }
    }

    if at > 0 and is_comma_before(style, digits.size - at) { bytes.push(',') }
    bytes.push(digit)
  }

  bytes
}

// How many characters this many digits take, with the commas between them.
spec fn width(digits: Int, style: Style) -> Int {
  digits + (if style == :indian { max(digits - 2, 0) / 2 } else { max(digits - 1, 0) / 3 })
}

pub fn Numeral.written(self, style: Style) -> List<u8> {
  var bytes = grouped("{@whole}", style)
  if @places > 0 {
    bytes.push('.')
    bytes.extend(@fraction.zero_pad(@places))
  }

  bytes
}

// Commas don't count toward the value. `is_grouped` says whether they're in the right places.
pub fn Numeral.read(text: [u8]) -> Numeral? {
  (before_point, after_point) = text.cut('.')
  whole = try before_point.filter(byte => byte != ',').parse_digits(10)
  decimals = after_point else return Numeral { whole }
  places = try Places.of(decimals.size)
  Numeral { whole, fraction: try decimals.parse_digits(10), places }
}

pub fn is_grouped(text: Str, style: Style) -> Bool {
  (whole, _) = text.cut('.')
  grouped(whole.replace(",", ""), style) == whole.bytes
}

// Whether the commas follow one of the styles, or there are none.
pub fn has_sound_commas(text: Str) -> Bool {
  not text.has(',') or Style.all.any(style => is_grouped(text, style))
}

pub spec fn Numeral.comes_to(self, unit: Int, paise: Int) -> Bool {
  (@whole * 10.power(@places) + @fraction) * unit == paise * 10.power(@places)
}

proof fn fits_its_places(number: Int, places: Int) {
  require 1 <= places and 0 <= number < 10.power(places)
  claim decimal(number).size <= places

  if number >= 10 { fits_its_places(number / 10, places - 1) }
}

// Wherever the commas go, the digits that are written read back as the same number.
pub proof fn digits_read_back(numeral: Numeral, style: Style) {
  claim Numeral.read(numeral.written(style)) == numeral

  // So they do to a plain reader, who finds the commas where that style has them.
  claim every byte in numeral.written(style) { byte is '0'..='9' | ',' | '.' }
  claim decimals_in(numeral.written(style)) == numeral.places
  claim every unit: Int {
    every paise: Int {
      if numeral.comes_to(unit, paise) { is_figure_for(numeral.written(style), unit, paise, style) }
    }
  }

  number_reads_back(numeral.whole, 0)
  number_reads_back(numeral.fraction, numeral.places)
  filter_all(decimal(numeral.whole), byte => byte != ',')
  spec whole = grouped("{numeral.whole}", style)
  prove not whole.has('.')
  if numeral.places > 0 {
    fits_its_places(numeral.fraction, numeral.places)
    spec decimals = zero_padded(numeral.fraction, numeral.places)
    prove numeral.written(style) == whole + ['.'] + decimals
    prove numeral.written(style).cut('.') == (whole, some(decimals))
  }
}
