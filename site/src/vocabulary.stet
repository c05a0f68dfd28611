// The words that amounts are made of, all in lower case.
import ./money { Scale }
import ./plain_reading { number_for }

const below_twenty = word_list("""
  zero one two three four five six seven eight nine ten eleven twelve thirteen fourteen fifteen
  sixteen seventeen eighteen nineteen
  """)

const tens = word_list("twenty thirty forty fifty sixty seventy eighty ninety")

pub const scale_words =
  word_list("hundred thousand lakh lakhs million crore crores billion trillion")

pub const number_words = below_twenty + tens + scale_words + word_list("rupees paise only")

// These hold a sentence together, so they're never a slip for a number or the name of a thing.
pub const linking_words = word_list("""
  a after an and are as at be been before being but by each for from had has have if in into is
  less of on or our over per plus than that the then there this to towards was were which will
  with your
  """)

pub fn word_list(words: Str) -> List<Text> { words.words().list().map(word => Text(word)) }

pub fn number_named(word: Str) -> u8? {
  if below_twenty.find_where(name => name == word) is some(number) { return u8(number) }
  u8(20 + 10 * (try tens.find_where(name => name == word)))
}

pub fn name_of(number: u8) -> Str {
  claim if number < 20 or number % 10 == 0 { is_name_for(result, number) }

  if number < 20 { below_twenty[number] } else { tens[number / 10 - 2] }
}

pub spec fn is_name_for(word: [u8], number: Int) -> Bool {
  number_for(word) == number and every byte in word { 'a' <= byte <= 'z' }
}

pub table scale_named(word: Str) -> Scale? {
  "thousand" or "thousands"            => :thousand
  "lakh" or "lakhs" or "lac" or "lacs" => :lakh
  "million" or "millions"              => :million
  "crore" or "crores"                  => :crore
  "billion" or "billions"              => :billion
  "trillion" or "trillions"            => :trillion
  else                                 => none
}

// These only mean a scale when they follow digits, but for the "Cr" of "lakh Cr".
pub table scale_abbreviated(word: Str) -> Scale? {
  "k"                                   => :thousand
  "l"                                   => :lakh
  "m" or "mn" or "mm" or "mln" or "mio" => :million
  "cr" or "crs"                         => :crore
  "b" or "bn" or "bln"                  => :billion
  "tn" or "trn"                         => :trillion
  else                                  => none
}
