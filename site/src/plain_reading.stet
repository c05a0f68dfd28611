// How someone at a bank would read a number. The claims on what the page writes go by this. It
// mustn't share a word or a sum with the page's own reader or writer, or one slip would be in both.
import ./money { Style }

// Counting from the right, commas are the 4th, 8th, 12th... character, or the 4th, 7th, 10th...
pub spec fn has_commas_of(whole: [u8], style: Style) -> Bool {
  every at, byte in whole {
    place = whole.size - at
    is_comma_place = if style == :indian { place >= 4 and place % 3 == 1 } else { place % 4 == 0 }
    (byte == ',') == is_comma_place and (at > 0 or byte != ',')
  }
}

// Whether this many units, of `unit` paise each, come to exactly `paise`.
pub spec fn is_figure_for(figure: [u8], unit: Int, paise: Int, style: Style) -> Bool {
  (whole, after_point) = figure.cut('.')
  digits = whole.filter(byte => byte != ',')
  decimals = after_point else []
  one = 10.power(decimals.size)
  has_commas_of(whole, style)
    and are_digits(digits)
    and (after_point is none or are_digits(decimals))
    and (value_of_digits(digits, 10) * one + value_of_digits(decimals, 10)) * unit == paise * one
}

pub spec fn decimals_in(figure: [u8]) -> Int { (figure.cut('.').1 else []).size }

pub spec fn are_digits(bytes: [u8]) -> Bool {
  bytes.size > 0 and every byte in bytes { '0' <= byte <= '9' }
}

// Capitals and hyphens make no difference.
pub spec fn folded(text: [u8]) -> [u8] {
  text.map(byte => if byte == '-' { u8(' ') } else { byte.lower_ascii() })
}

pub spec fn words_of(text: [u8]) -> List<List<u8>> { folded(text).parts(' ') }

// This is -1 for a word that isn't a number.
pub spec fn number_for(word: [u8]) -> Int {
  opaque

  match word {
    "zero" => 0
    "one" => 1
    "two" => 2
    "three" => 3
    "four" => 4
    "five" => 5
    "six" => 6
    "seven" => 7
    "eight" => 8
    "nine" => 9
    "ten" => 10
    "eleven" => 11
    "twelve" => 12
    "thirteen" => 13
    "fourteen" => 14
    "fifteen" => 15
    "sixteen" => 16
    "seventeen" => 17
    "eighteen" => 18
    "nineteen" => 19
    "twenty" => 20
    "thirty" => 30
    "forty" => 40
    "fifty" => 50
    "sixty" => 60
    "seventy" => 70
    "eighty" => 80
    "ninety" => 90
    "hundred" => 100
    "thousand" => 1_000
    "lakh" => 100_000
    "million" => 1_000_000
    "crore" => 10_000_000
    "billion" => 1_000_000_000
    "trillion" => 1_000_000_000_000
    else => -1
  }
}

// Neither style's reader knows the other's scales.
pub spec fn is_known_in(number: Int, style: Style) -> Bool {
  0 <= number <= 1000 or match style {
    :indian => number is 100_000 | 10_000_000
    :international => number is 1_000_000 | 1_000_000_000 | 1_000_000_000_000
  }
}

// After "two crore fifty", `scaled` is two crore, `scale` is a crore and `rest` is 50.
pub spec data Sum { scaled: Int = 0, scale: Int = 0, rest: Int = 0 }

pub spec fn sum_of(numbers: [Int]) -> Sum {
  number = numbers.last() else return Sum {}
  sum_of(numbers[..numbers.size - 1]).after(number)
}

pub spec fn Sum.after(self, number: Int) -> Sum {
  if number < 100 { return Sum { ..self, rest: @rest + number } }
  if number == 100 { return Sum { ..self, rest: @rest * 100 } }

  // A larger scale multiplies all that came before it, as in "two lakh crore".
  if number > @scale {
    return Sum { scaled: (@scaled + @rest) * number, scale: number }
  }

  Sum { scaled: @scaled + @rest * number, scale: number }
}

pub spec fn are_words_for(words: [List<u8>], count: Int, style: Style) -> Bool {
  numbers = words.map(number_for)
  sum = sum_of(numbers)
  words.size > 0
    and sum.scaled + sum.rest == count
    and every number in numbers { is_known_in(number, style) }
}
