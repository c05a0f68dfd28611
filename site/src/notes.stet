// A note or a heading that names a scale just below a table may be for that table, or for the next.
import ./blocks { Block }
import ./covers { heading_of }
import ./currencies { is_other_currency }
import ./headings { headings_in, scale_of }
import ./holds { Hold }
import ./lines { Line }
import ./money { Scale }
import ./passes { Pass }
import ./schedules { Row }
import ./tokens { Tokens }
import ./vocabulary { scale_named }

// A toast has no room for a paragraph.
const most_quoted_tokens = 20

// `blocks` begins with the table above the note, and `rows` are that table's.
pub fn note_below(pass: Pass, blocks: [Block], rows: [Row]) -> Hold? {
  claim if result is some(hold) { hold.cause == :either_side }

  tokens = pass.tokens
  upper = blocks[0]
  note = try upper.below
  if rows.size < 2 { return none }
  scale = try scale_named_in(pass, note)
  heading = heading_of(tokens, upper)
  is_above_next = blocks.size > 1 and blocks[1].above.has(note)

  // A blank line gives it to the table below, unless that's as far off and this one lacks a unit.
  is_midway = is_above_next and blocks[1].above is [_, last] and last.is_blank()
  could_be_uppers = not upper.is_parted_from_below
    or tokens.all[note.from..note.to].any(token => token.lower == "above")
    or is_midway and heading is none and rows.any(lacks_currency)
  if not could_be_uppers { return none }

  end = if is_above_next { blocks[1].end() } else { note.to }
  Hold {
    reach: tokens.span(heading?.from else upper.lines[0].line.from, end),
    source: tokens.span(note.from, min(note.to, note.from + most_quoted_tokens)),
    scale,
    is_rupees: not any at in note.from..note.to { is_other_currency(tokens, at) },
    cause: :either_side,
  }
}

fn lacks_currency(row: Row) -> Bool {
  match row.worth {
    :amount(entry) =>
      entry.first().shape.form == :figures and not entry.first().shape.names_currency()
    :bare_digits => true
    else => false
  }
}

// The first scale that the line names as no part of a number.
fn scale_named_in(pass: Pass, line: Line) -> Scale? {
  for heading in headings_in(pass.tokens, line.from, line.to) {
    if heading.unit.scale is some(scale) { return scale }
  }

  own = pass.numbers[line.numbers.start..line.numbers.end]
  for at in line.from..line.to {
    if is_a_unit(pass.tokens, at)
        and not own.any(found => found.wording.from <= at < found.wording.to) {
      return scale_of(pass.tokens.lower(at))
    }
  }

  none
}

// As in "in Cr", "Unit: lakh" or "lakhs of rupees". Any other word after it shows a sentence, and
// not just a noun, as in "millions of customers" or "millions are paid".
fn is_a_unit(tokens: Tokens, at: Int) -> Bool {
  if scale_of(tokens.lower(at)) is none or tokens.lower(at).size == 1 { return false }
  if tokens.lower(at - 1) == "in" or tokens.follows_currency(at) { return true }
  next = if tokens.lower(at + 1) == "of" { at + 2 } else { at + 1 }
  scale_named(tokens.lower(at)) is not none and not tokens.is_near_word(next)
}
