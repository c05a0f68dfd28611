// What the switch needs to know about a schedule whose heading has a scale.
import ./blocks { Block }
import ./covers { heading_of }
import ./headings { Heading }
import ./mentions { Casing }
import ./money { Scale }
import ./passes { Pass }
import ./spans { Span }
import ./tokens { Tokens }
import ./vocabulary { scale_named }

// The "Lakhs" of "(Rs. in Lakhs)".
pub data ScaleWord { span: Span, scale: Scale, casing: Casing, is_plural: Bool }

pub data ScaledHeading {
  // Its tokens, with the brackets, are those from `from` up to `to`.
  from: Int,
  to: Int,
  span: Span,
  // From the start of the heading to the end of the last row.
  reach: Span,
  word: ScaleWord,
  is_rupees: Bool,
  // Whether any figure has been read as rupees in its scale.
  covers_an_amount: Bool,
}

pub fn scaled_heading_of(pass: Pass, block: Block) -> ScaledHeading? {
  tokens = pass.tokens
  Heading { from, to, unit, scale_at } = try heading_of(tokens, block)
  word = scale_word(tokens, try scale_at, try unit.scale)
  ScaledHeading {
    from,
    to,
    span: tokens.span(from, to),
    reach: tokens.span(from, block.end()),
    word,
    is_rupees: unit.is_rupees,
    covers_an_amount: unit.is_rupees
      and block.numbers_in(pass).any(found => found.mention.shape.scale is not none),
  }
}

fn scale_word(tokens: Tokens, at: Int, scale: Scale) -> ScaleWord {
  (written, lower) = (tokens.as_written(at), tokens.lower(at))
  is_in_full = scale_named(lower) is not none

  // Unlike an amount's words, this may be one letter, whose capital only begins a word.
  casing: Casing = if written == written.lower_ascii() {
    :lower
  } else if written.size > 1 and written == written.upper_ascii() {
    :upper
  } else {
    :title
  }

  // The point of "Cr." goes with it.
  end = if not is_in_full and tokens.lower(at + 1) == "." { at + 2 } else { at + 1 }
  ScaleWord { span: tokens.span(at, end), scale, casing, is_plural: lower.ends_with("s") }
}
