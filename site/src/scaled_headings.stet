// What the switch needs to know about a schedule whose heading has a scale.
import ./blocks { Block }
import ./covers { heading_of }
import ./currencies { is_other_currency }
import ./finding { Found }
import ./headings { Heading, heading_at }
import ./mentions { Casing }
import ./money { Scale }
import ./numerals { Numeral }
import ./spans { Span }
import ./tokens { Tokens }
import ./vocabulary { scale_named }

// Why a schedule has to stay as it's written.
pub table Obstacle | reason: Str {
  columns          | "a row has more than one number"
  doubt            | "one of its figures has an open question"
  second_scale     | "a scale is named in another place too"
}

// The "Lakhs" of "(Rs. in Lakhs)".
pub data ScaleWord { span: Span, scale: Scale, casing: Casing, is_plural: Bool }

pub data ScaledHeading {
  span: Span,
  // From the start of the heading to the end of the last row.
  reach: Span,
  word: ScaleWord,
  obstacle: Obstacle?,
  // A figure outside the schedule that a reader could still take to be under this heading.
  stray: Span?,
}

// This is none if no number depends on such a heading.
pub fn scaled_heading_of(tokens: Tokens, numbers: [Found], block: Block) -> ScaledHeading? {
  heading = try heading_of(tokens, block)
  word = scale_word(tokens, try heading.scale_at, try heading.unit.scale)
  (top, last) = (block.above[0], block.lines[block.lines.size - 1].line)
  own = numbers[block.lines[0].line.numbers.start..last.numbers.end]
  with_above = numbers[top.numbers.start..last.numbers.end]
  obstacle: Obstacle? = if own.any(found => found.subject == :column) {
    :columns
  } else if not heading.unit.is_rupees or own.all(found => found.mention.shape.scale is none) {
    return none
  } else if own.any(found => could_be_in_scale(found) and found.mention.meaning is :unsure(_)) {
    :doubt
  } else if names_another_scale(tokens, with_above, heading, top.from, last.to) {
    :second_scale
  } else {
    none
  }

  ScaledHeading {
    span: tokens.span(heading.from, heading.to),
    reach: tokens.span(heading.from, last.to),
    word,
    obstacle,
    stray: stray_figure(tokens, heading, block.lines[0].line.from, last.to),
  }
}

// A blank line, a subheading or a row that passes for a reference, as "Cheques 320.25" does, cuts a
// table short. So this looks on past the rows, to the next heading or the second blank line.
fn stray_figure(tokens: Tokens, heading: Heading, rows_from: Int, rows_to: Int) -> Span? {
  for at in heading.to..rows_from {
    if ends_line_bare(tokens, at) { return tokens.span(at, at + 1) }
  }

  var blanks = 0
  for at in rows_to..tokens.all.size {
    if tokens.gap(at) == :paragraph { blanks += 1 }
    if blanks > 1 or heading_at(tokens, at) is not none { break }
    if ends_line_bare(tokens, at) { return tokens.span(at, at + 1) }
  }

  none
}

fn ends_line_bare(tokens: Tokens, at: Int) -> Bool {
  end = tokens.after_debit_or_credit(if tokens.is_closing(at + 1) { at + 2 } else { at + 1 })
  if not tokens.starts_line(end) or tokens.follows_currency(at) { return false }
  digits = Numeral.read(tokens.as_written(at)) else return false
  (digits.places > 0 or tokens.kind(at) == :numeral) and not is_other_currency(tokens, at - 1)
}

// The "5.00" of "5.00 Cr" is in the heading's scale if the answer is "credit".
fn could_be_in_scale(found: Found) -> Bool {
  shape = found.mention.shape
  found.subject == :rupees and shape.form != :words and not shape.names_currency()
}

// A row of "Total (in lakh) 5.00" would be wrong under a new heading.
fn names_another_scale(
  tokens: Tokens,
  numbers: [Found],
  heading: Heading,
  from: Int,
  to: Int,
) -> Bool {
  in_numbers = numbers.sum(found => count_scales(tokens, found.wording.from, found.wording.to))
  count_scales(tokens, from, to) > in_numbers + count_scales(tokens, heading.from, heading.to)
}

fn count_scales(tokens: Tokens, from: Int, to: Int) -> Int {
  tokens.all[from..to].count(token => token.kind is :scale(_))
}

fn scale_word(tokens: Tokens, at: Int, scale: Scale) -> ScaleWord {
  (written, lower) = (tokens.as_written(at), tokens.lower(at))
  is_in_full = scale_named(lower) is not none
  casing: Casing = if written == lower {
    :lower
  } else if written.size > 1 and written == lower.upper_ascii() {
    :upper
  } else {
    :title
  }

  // The point of "Cr." goes with it.
  end = if not is_in_full and tokens.lower(at + 1) == "." { at + 2 } else { at + 1 }
  ScaleWord { span: tokens.span(at, end), scale, casing, is_plural: lower.ends_with("s") }
}
