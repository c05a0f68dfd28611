// Writes a value out as text, in a given shape and style.
import ./mentions { Casing, Shape }
import ./money { Paise, Style, paise_per_rupee }
import ./phrases { Term }
import ./spelling
import ./vocabulary { name_of }

pub fn write(value: Paise, shape: Shape, style: Style) -> Text {
  phrase = match shape.form {
    :figures => spelling.in_figures(value, shape.shows_zero_paise)
    :mixture => spelling.in_short(value, style)
    :words => spelling.in_words(value, style)
  }

  var parts = List<Text>()
  if not phrase.rupees.is_empty() or not shape.lead.is_empty() or shape.is_paise_first {
    rupees = if phrase.rupees.is_empty() { "zero" } else { joined(phrase.rupees, shape, style) }
    parts.push(cased(rupees, shape.casing) + inflected(shape.unit, value))
  }

  // In a sentence's case, only the very first word has a capital.
  casing = if shape.casing == :sentence and not parts.is_empty() {
    Casing.lower
  } else {
    shape.casing
  }

  if not phrase.paise.is_empty() {
    paise = joined(phrase.paise, shape, style)
    unit = if value % paise_per_rupee == 1 { "paisa" } else { "paise" }
    parts.push(
      cased(if shape.is_paise_first { "{unit} {paise}" } else { "{paise} {unit}" }, casing)
    )
  }

  inflected(shape.lead, value)
    + parts.join(if casing == :upper { " AND " } else { " and " })
    + shape.tail
}

// These three are the page's own manner, for where the letter has none to copy.
pub fn as_figure(value: Paise, style: Style) -> Text {
  write(value, Shape { form: :figures, lead: "₹" }, style)
}

pub fn as_mixture(value: Paise, style: Style) -> Text {
  write(value, Shape { form: :mixture, lead: "₹" }, style)
}

pub fn as_words(value: Paise, style: Style) -> Text {
  write(value, Shape { form: :words, lead: "Rupees ", tail: " Only", casing: :title }, style)
}

fn joined(terms: [Term], shape: Shape, style: Style) -> Text {
  var text = ""
  for at, term in terms {
    if at > 0 {
      is_compound = term is :word(_) and terms[at - 1] is :word(_)
      text.add(if is_compound and shape.has_hyphens { "-" } else { " " })
    }

    match term {
      :word(number) => text.add(name_of(number))
      :digits(numeral) => text.add(numeral.written(style).utf8_lossy())
      :hundred => text.add("hundred")
      :scale(scale) => text.add(scale.name)
      :half | :unknown => panic("spelling never uses this term")
    }
  }

  text
}

fn cased(lower: Str, casing: Casing) -> Text {
  var text = "", previous: Char? = none
  for char in lower.chars {
    is_capital = match casing {
      :lower => false
      :sentence => previous is none
      :title => previous is none | some(' ' | '-')
      :upper => true
    }

    text.push_char(if is_capital { char.upper_ascii() } else { char })
    previous = char
  }

  text
}

// "One rupee" and "Re. 1" turn plural with any other number.
fn inflected(currency: Str, value: Paise) -> Text {
  if value == paise_per_rupee or currency.lower_ascii().contains("rupees") { return currency }
  currency.replace("upee", "upees").replace("UPEE", "UPEES").replace("e.", "s.").replace("E.", "S.")
}
