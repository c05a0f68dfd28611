// What the switch needs to know about a schedule whose heading has a scale.
import ./blocks { Block }
import ./covers { heading_of }
import ./finding { Found }
import ./headings { Heading }
import ./mentions { Casing }
import ./money { Scale, Style }
import ./passes { Pass }
import ./spans { Span }
import ./strays { first_stray }
import ./tokens { Tokens }
import ./vocabulary { scale_named }

// Why a schedule has to stay as it's written.
pub table Obstacle | reason: Str {
  columns          | "a row has more than one number"
  doubt            | "one of its figures has an open question"
  second_scale     | "a scale is named in another place too"
}

// The "Lakhs" of "(Rs. in Lakhs)".
pub data ScaleWord { span: Span, scale: Scale, casing: Casing, is_plural: Bool }

pub data ScaledHeading {
  span: Span,
  // From the start of the heading to the end of the last row.
  reach: Span,
  word: ScaleWord,
  obstacle: Obstacle?,
  // The first number that could be in this scale, but wouldn't change with it.
  stray: Span?,
}

// Whether the switch has to leave its schedule as written. A stray harms only if the scale changes.
pub fn ScaledHeading.is_held(self, style: Style) -> Bool {
  @obstacle is not none or @stray is not none and @word.scale.restyled(style) != @word.scale
}

// The heading of the first of these blocks. This is none if no number could depend on its scale.
pub fn scaled_heading_of(pass: Pass, blocks: [Block]) -> ScaledHeading? {
  tokens = pass.tokens
  block = blocks[0]
  heading = try heading_of(tokens, block)
  word = scale_word(tokens, try heading.scale_at, try heading.unit.scale)
  (top, last) = (block.above[0], block.lines[block.lines.size - 1].line)
  own = pass.numbers[block.lines[0].line.numbers.start..last.numbers.end]
  with_above = pass.numbers[top.numbers.start..last.numbers.end]
  stray = if heading.unit.is_rupees { first_stray(pass, heading, blocks) } else { none }

  obstacle: Obstacle? = if own.any(found => found.subject == :column) {
    :columns
  } else if not heading.unit.is_rupees or own.all(found => found.mention.shape.scale is none) {
    // The heading covers no number, though a stray may still have been meant in its scale.
    if stray is none { return none }
    none
  } else if own.any(found => could_be_in_scale(found) and found.mention.meaning is :unsure(_)) {
    :doubt
  } else if names_another_scale(tokens, with_above, heading, top.from, last.to) {
    :second_scale
  } else {
    none
  }

  ScaledHeading {
    span: tokens.span(heading.from, heading.to),
    reach: tokens.span(heading.from, last.to),
    word,
    obstacle,
    stray,
  }
}

// The "5.00" of "5.00 Cr" is in the heading's scale if the answer is "credit".
fn could_be_in_scale(found: Found) -> Bool {
  shape = found.mention.shape
  found.subject == :rupees and shape.form != :words and not shape.names_currency()
}

// A row of "Total (in lakh) 5.00" would be wrong under a new heading.
fn names_another_scale(
  tokens: Tokens,
  numbers: [Found],
  heading: Heading,
  from: Int,
  to: Int,
) -> Bool {
  in_numbers = numbers.sum(found => count_scales(tokens, found.wording.from, found.wording.to))
  count_scales(tokens, from, to) > in_numbers + count_scales(tokens, heading.from, heading.to)
}

fn count_scales(tokens: Tokens, from: Int, to: Int) -> Int {
  tokens.all[from..to].count(token => token.kind is :scale(_))
}

fn scale_word(tokens: Tokens, at: Int, scale: Scale) -> ScaleWord {
  (written, lower) = (tokens.as_written(at), tokens.lower(at))
  is_in_full = scale_named(lower) is not none
  casing: Casing = if written == written.lower_ascii() {
    :lower
  } else if written.size > 1 and written == written.upper_ascii() {
    :upper
  } else {
    :title
  }

  // The point of "Cr." goes with it.
  end = if not is_in_full and tokens.lower(at + 1) == "." { at + 2 } else { at + 1 }
  ScaleWord { span: tokens.span(at, end), scale, casing, is_plural: lower.ends_with("s") }
}
