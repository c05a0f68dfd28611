// Writes a value out as text, in a given shape and style.
import ./mentions { Casing, Shape }
import ./money { Paise, Scale, Style, paise_per_rupee }
import ./numerals { Numeral, digits_read_back }
import ./phrases { Term }
import ./plain_reading {
  are_words_for, decimals_in, folded, is_figure_for, is_known_in, number_for, words_of,
}
import ./spelling { number_in }
import ./spelling_proofs { words_read_plainly }
import ./vocabulary { is_name_for, name_of }

//     lead      rupees   unit   joint   paise           tail
//     "Rupees " "Five"   ""     " and " "Fifty Paise"   " Only"
data Parts { lead: Text, rupees: Text, unit: Text, joint: Text, paise: Text, tail: Text }

// Whether a plain reader finds exactly this value in the text, with this style's words and commas.
// Beside its numbers, it has only the currency and the closing that the shape gives. A figure
// under a heading is read in that heading's scale, and a short form keeps to its pattern.
pub spec fn says(text: [u8], value: Int, shape: Shape, style: Style) -> Bool {
  opaque

  any parts: Parts {
    are_parts_of(text, parts, shape) and come_to(parts, value, shape, style)
  }
}

spec fn are_parts_of(text: [u8], parts: Parts, shape: Shape) -> Bool {
  text == parts.lead + parts.rupees + parts.unit + parts.joint + parts.paise + parts.tail
    and is_same_or_plural(parts.lead, shape.lead)
    and (if parts.rupees == "" {
      parts.unit == ""
    } else {
      is_same_or_plural(parts.unit, shape.unit)
    })
    and (if parts.rupees == "" or parts.paise == "" {
      parts.joint == ""
    } else {
      parts.joint is " and " | " AND "
    })
    and parts.tail == shape.tail
}

spec fn come_to(parts: Parts, value: Int, shape: Shape, style: Style) -> Bool {
  if shape.form != :words {
    return is_in_digits(words_of(parts.rupees), value, shape, style) and parts.paise == ""
  }

  has_rupees = if parts.rupees == "" {
    0 < value < 100
  } else {
    are_words_for(words_of(parts.rupees), value / 100, style)
  }

  has_paise = if parts.paise == "" {
    value % 100 == 0
  } else {
    are_paise(words_of(parts.paise), value % 100, style)
  }

  has_rupees and has_paise
}

spec fn is_in_digits(words: [List<u8>], value: Int, shape: Shape, style: Style) -> Bool {
  if shape.form == :figures and shape.scale is some(scale) {
    return words.size == 1 and is_figure_for(words[0], 100 * number_for(scale.name), value, style)
  }

  if words.size == 1 { return is_figure_for(words[0], 100, value, style) }
  shape.form == :short_form
    and words.size == 2
    and number_for(words[1]) >= 1000
    and is_known_in(number_for(words[1]), style)
    and is_figure_for(words[0], 100 * number_for(words[1]), value, style)
    and has_short_pattern(words[0], number_for(words[1]), value)
}

// A short form counts at least one of its scale. It's whole if it can be, and otherwise has two
// decimals if they can hold the value. A hundredth of a scale has as many paise as it has rupees.
spec fn has_short_pattern(figure: [u8], scale: Int, value: Int) -> Bool {
  value >= 100 * scale
    and if value % (100 * scale) == 0 {
      decimals_in(figure) == 0
    } else {
      value % scale != 0 or decimals_in(figure) == 2
    }
}

spec fn are_paise(words: [List<u8>], count: Int, style: Style) -> Bool {
  unit = if count == 1 { "paisa" } else { "paise" }
  last = words.size - 1
  last > 0
    and (words[0] == unit and are_words_for(words[1..], count, style)
      or words[last] == unit and are_words_for(words[..last], count, style))
}

pub fn write(value: Paise, shape: Shape, style: Style) -> Text {
  claim says(result, value, shape, style)

  parts = parts_of(value, shape, style)
  parts.lead + parts.rupees + parts.unit + parts.joint + parts.paise + parts.tail
}

fn parts_of(value: Paise, shape: Shape, style: Style) -> Parts {
  claim come_to(result, value, shape, style)
  claim are_parts_of(
    result.lead + result.rupees + result.unit + result.joint + result.paise + result.tail,
    result,
    shape,
  )

  has_paise = shape.form == :words and value % paise_per_rupee > 0
  needs_zero = not shape.lead.is_empty() or shape.is_paise_first and shape.tail.is_empty()
  has_rupees = not has_paise or value >= paise_per_rupee or needs_zero

  // In a sentence's case, only the very first word has a capital.
  casing = if shape.casing == :sentence and has_rupees { Casing.lower } else { shape.casing }
  joint = if casing == :upper { " AND " } else { " and " }
  Parts {
    lead: inflected(shape.lead, value),
    rupees: if has_rupees { cased(rupees_of(value, shape, style), shape.casing) } else { "" },
    unit: if has_rupees { inflected(shape.unit, value) } else { "" },
    joint: if has_rupees and has_paise { joint } else { "" },
    paise: if has_paise { cased(paise_of(value, shape, style), casing) } else { "" },
    tail: shape.tail,
  }
}

// These two are the page's own manner, for where the letter has none to copy.
pub fn as_figure(value: Paise, style: Style) -> Text {
  write(value, Shape { form: :figures, lead: "₹" }, style)
}

pub fn as_words(value: Paise, style: Style) -> Text {
  write(value, Shape { form: :words, lead: "Rupees ", tail: " Only", casing: :title }, style)
}

pub spec fn is_word_for(text: [u8], scale: Scale) -> Bool {
  word = folded(text)
  number_for(word) == scale.rupees
    or word.last() == 's' and number_for(word[..word.size - 1]) == scale.rupees
}

pub fn as_scale_word(scale: Scale, casing: Casing, is_plural: Bool) -> Text {
  claim is_word_for(result, scale)

  cased(word_for(:scale(scale)), casing)
    + if not is_plural { "" } else if casing == :upper { "S" } else { "s" }
}

// In digits, this covers the paise too.
fn rupees_of(value: Paise, shape: Shape, style: Style) -> Text {
  claim is_plain(result)
  claim if shape.form == :words {
    are_words_for(words_of(result), value / 100, style)
  } else {
    is_in_digits(words_of(result), value, shape, style)
  }

  match shape.form {
    :figures if shape.scale is some(scale) =>
      in_digits(spelling.in_scale(value, scale).rupees, style)
    :figures => in_digits(spelling.in_figures(value, shape.shows_zero_paise).rupees, style)
    :short_form => in_digits(spelling.in_short(value, style).rupees, style)
    :words => {
      proof words_read_plainly(value, style)
      terms = spelling.in_words(value, style).rupees
      if terms.is_empty() { joined([:word(0)], shape) } else { joined(terms, shape) }
    }
  }
}

fn paise_of(value: Paise, shape: Shape, style: Style) -> Text {
  proved require value % 100 > 0
  claim is_plain(result) and are_paise(words_of(result), value % 100, style)

  // The terms add up to the paise, so their words do too.
  proof words_read_plainly(value, style)
  count = joined(spelling.in_words(value, style).paise, shape)
  prove are_words_for(words_of(count), value % 100, style)
  unit = if value % paise_per_rupee == 1 { "paisa" } else { "paise" }
  if shape.is_paise_first { beside(unit, count) } else { beside(count, unit) }
}

fn in_digits(terms: [Term], style: Style) -> Text {
  match terms {
    [:digits(numeral)] => figure(numeral, style)
    [:digits(numeral), :scale(scale)] => beside(figure(numeral, style), word_for(:scale(scale)))
    else => panic("spelling gives one numeral, and at most one scale")
  }
}

fn figure(numeral: Numeral, style: Style) -> Text {
  claim is_plain(result) and words_of(result) == [result.bytes]
  claim decimals_in(result) == numeral.places
  claim every unit: Int {
    every paise: Int {
      if numeral.comes_to(unit, paise) { is_figure_for(result, unit, paise, style) }
    }
  }

  bytes = numeral.written(style)
  proof digits_read_back(numeral, style)
  bytes.utf8_lossy()
}

fn joined(terms: [Term], shape: Shape) -> Text {
  proved require terms.size > 0 and every term in terms { number_in(term) >= 0 }
  claim is_plain(result) and words_of(result).map(number_for) == terms.map(number_in)

  var text = word_for(terms[0])
  for at in 1..terms.size {
    is_compound = terms[at] is :word(_) and terms[at - 1] is :word(_)
    text = beside(text, word_for(terms[at]), has_hyphen: is_compound and shape.has_hyphens)
  }

  text
}

fn word_for(term: Term) -> Text {
  proved require number_in(term) >= 0
  claim is_name_for(result, number_in(term)) and is_plain(result)
  claim words_of(result) == [result.bytes]

  match term {
    :word(number) => name_of(number)
    :hundred => "hundred"
    :scale(scale) => scale.name
    :digits(_) | :half | :unknown => panic("this term has no word")
  }
}

fn beside(take text: Text, next: Str, has_hyphen: Bool = false) -> Text {
  proved require is_plain(text) and is_plain(next)
  claim is_plain(result) and words_of(result) == words_of(text) + words_of(next)

  spec before = text
  text.add(if has_hyphen { "-" } else { " " })
  text.add(next)
  prove folded(text) == folded(before) + [' '] + folded(next)
  text
}

spec fn is_plain(text: [u8]) -> Bool {
  text.size > 0 and every byte in text { byte < 128 }
}

fn cased(lower: Str, casing: Casing) -> Text {
  proved require is_plain(lower)
  claim result.size == lower.size and folded(result) == folded(lower)

  var bytes = List<u8>()
  for at, byte in lower.bytes {
    is_capital = match casing {
      :lower => false
      :sentence => at == 0
      :title => at == 0 or lower[at - 1] is ' ' | '-'
      :upper => true
    }

    bytes.push(if is_capital { byte.upper_ascii() } else { byte })
  }

  bytes.utf8_lossy()
}

spec fn is_same_or_plural(text: [u8], currency: [u8]) -> Bool {
  text == currency
    or text
      == currency
        .replace("upee", "upees")
        .replace("UPEE", "UPEES")
        .replace("e.", "s.")
        .replace("E.", "S.")
}

// "One rupee" and "Re. 1" turn plural with any other number.
fn inflected(currency: Str, value: Paise) -> Text {
  claim is_same_or_plural(result, currency)

  is_plural = currency.lower_ascii().replace("(s)", "s").contains("rupees")
  if value == paise_per_rupee or is_plural { return currency }
  currency.replace("upee", "upees").replace("UPEE", "UPEES").replace("e.", "s.").replace("E.", "S.")
}
