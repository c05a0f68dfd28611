// Turns a value into a phrase. spelling_proofs.stet shows that the phrase has that same value.
import ./money { Paise, Scale, Style, paise_per_rupee }
import ./numerals { Numeral, Places, ten_to }
import ./phrases { Phrase, Term }
import ./plain_reading { is_known_in }

pub fn in_figures(value: Paise, shows_zero_paise: Bool) -> Phrase {
  fraction = value % paise_per_rupee
  places = if fraction > 0 or shows_zero_paise { 2 } else { 0 }
  Phrase { rupees: [:digits(Numeral { whole: value / paise_per_rupee, fraction, places })] }
}

table largest_scale(style: Style, rupees: Int) -> Scale? {
  _              | ..1_000             => none
  _              | ..100_000           => :thousand
  :indian        | ..10_000_000        => :lakh
  :indian        | _                   => :crore
  :international | ..1_000_000         => :thousand
  :international | ..1_000_000_000     => :million
  :international | ..1_000_000_000_000 => :billion
  :international | _                   => :trillion
}

// A short form such as "25 million" or "2.50 crore". Nothing is ever rounded, so it takes more than
// two decimals if it needs them to be exact.
pub fn in_short(value: Paise, style: Style) -> Phrase {
  claim if result.rupees is [:digits(numeral), :scale(scale)] {
    numeral.comes_to(scale.paise(), value)
      and value >= scale.paise()
      and (value % scale.paise() != 0 or numeral.places == 0)
      and (value % scale.paise() == 0 or value % scale.rupees != 0 or numeral.places == 2)
  }

  scale = largest_scale(style, value / paise_per_rupee) else return in_figures(value, false)
  fewest_places: Places = if value % scale.paise() == 0 { 0 } else { 2 }
  Phrase { rupees: [:digits(count_of(scale, value, fewest_places)), :scale(scale)] }
}

// A figure under a heading such as "(Rs. in lakh)". It has two decimals, or more if it needs them.
pub fn in_scale(value: Paise, scale: Scale) -> Phrase {
  claim result.rupees is [:digits(numeral)] and numeral.comes_to(scale.paise(), value)
  claim result.rupees is [:digits(numeral)] and numeral.places >= 2

  Phrase { rupees: [:digits(count_of(scale, value, 2))] }
}

fn count_of(scale: Scale, value: Paise, fewest_places: Places) -> Numeral {
  claim result.whole == value / scale.paise()
  claim result.fraction * scale.paise() == value % scale.paise() * ten_to(result.places)
  claim result.places >= min(fewest_places, scale.places)
  claim result.places <= fewest_places or result.fraction % 10 != 0

  var fraction = value % scale.paise(), places: Places = scale.places
  while places > fewest_places and fraction % 10 == 0 {
    invariant fraction * scale.paise() == value % scale.paise() * ten_to(places)

    fraction /= 10
    places -= 1
  }

  Numeral { whole: value / scale.paise(), fraction, places }
}

pub fn in_words(value: Paise, style: Style) -> Phrase {
  claim are_words_of(result.rupees, style) and are_words_of(result.paise, style)

  if value == 0 { return Phrase { rupees: [:word(0)] } }
  rupees = match style {
    :indian => in_crores(value / paise_per_rupee)
    :international => in_millions(value / paise_per_rupee)
  }

  Phrase { rupees, paise: with_count([], value % paise_per_rupee) }
}

// The number that a term's word stands for, or -1 if there's no word for it.
pub spec fn number_in(term: Term) -> Int {
  match term {
    :word(number) if number < 20 or number < 100 and number % 10 == 0 => Int(number)
    :hundred => 100
    :scale(scale) => scale.rupees
    else => -1
  }
}

pub spec fn are_words_of(terms: [Term], style: Style) -> Bool {
  every term in terms { is_known_in(number_in(term), style) }
}

pub fn in_millions(rupees: Int) -> List<Term> {
  trillions = with_group([], rupees / 1_000_000_000_000, :trillion)
  billions = with_group(trillions, rupees / 1_000_000_000 % 1000, :billion)
  millions = with_group(billions, rupees / 1_000_000 % 1000, :million)
  with_count(with_group(millions, rupees / 1000 % 1000, :thousand), rupees % 1000)
}

pub fn in_crores(rupees: Int) -> List<Term> {
  with_lakhs(whole_crores(rupees / 10_000_000), rupees % 10_000_000)
}

// Banks use no word above crore, so crores are themselves counted in lakhs and thousands.
pub fn whole_crores(count: Int) -> List<Term> {
  var terms = with_lakhs([], count)
  if count > 0 { terms.push(:scale(:crore)) }
  terms
}

pub fn with_lakhs(take terms: List<Term>, count: Int) -> List<Term> {
  lakhs = with_group(terms, count / 100_000, :lakh)
  with_count(with_group(lakhs, count / 1000 % 100, :thousand), count % 1000)
}

pub fn with_group(take terms: List<Term>, count: Int, scale: Scale) -> List<Term> {
  var group = with_count(terms, count)
  if count > 0 { group.push(:scale(scale)) }
  group
}

pub fn with_count(take terms: List<Term>, count: Int) -> List<Term> {
  require 0 <= count < 1000
  claim every term in result { terms.has(term) or 0 <= number_in(term) <= 100 }

  if count >= 100 {
    terms.push(:word(u8(count / 100)))
    terms.push(:hundred)
  }

  rest = count % 100
  tens = if rest >= 20 { rest - rest % 10 } else { 0 }
  if tens > 0 { terms.push(:word(u8(tens))) }
  if rest > tens { terms.push(:word(u8(rest - tens))) }
  terms
}
