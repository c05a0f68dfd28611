// Works out which numbers each heading covers. That takes a first reading of the letter without
// its headings, to find its schedules.
import ./blocks { Block, blocks_of }
import ./finding { Found, find_numbers }
import ./headings { Heading, Unit, headings_in }
import ./lines { Line }
import ./pairing { pair_up }
import ./row_ends { Numbers, currency_before }
import ./tokens { Tokens }

// The unit of each covered number or "Nil", by the position of its first token.
pub type Covers = Map<Int, Unit>

pub fn find_covers(tokens: Tokens) -> Covers {
  var covers = Covers()
  if headings_in(tokens, 0, tokens.all.size).is_empty() { return covers }
  found = find_numbers(tokens)
  numbers = Numbers(found, pair_up(tokens, found))
  for block in blocks_of(tokens, numbers) {
    heading = heading_of(tokens, block) else continue
    if heading.unit.scale is not none { continue }
    for at in covered(tokens, numbers, block, heading.unit) { covers[at] = heading.unit }
  }

  covers
}

// The last one counts, but an "Amount (Rs.)" doesn't undo the "(Rs. in lakh)" above it.
fn heading_of(tokens: Tokens, block: Block) -> Heading? {
  headings = block.above.flat_map(line => headings_in(tokens, line.from, line.to))
  last = try headings.last()
  headings.last_where(
    other => other.unit.is_rupees == last.unit.is_rupees and other.unit.scale is not none
  ) else last
}

fn covered(tokens: Tokens, numbers: Numbers, block: Block, unit: Unit) -> List<Int> {
  var positions = List<Int>()
  for each in block.lines {
    end = each.end else continue
    if has_other_unit(tokens, each.line, unit) { continue }
    if end.number is none { positions.push(end.from) }
    for form in numbers.forms_on(each.line, end) {
      if is_bare_figure(tokens, form) { positions.push(form.wording.from) }
    }
  }

  positions
}

// As in "Fees (Rs.) 500", in a schedule of dollars.
fn has_other_unit(tokens: Tokens, line: Line, unit: Unit) -> Bool {
  headings_in(tokens, line.from, line.to).any(own => own.unit != unit)
}

// Digits with no currency or scale of their own.
fn is_bare_figure(tokens: Tokens, found: Found) -> Bool {
  found.mention.shape.form == :figures
    and found.could_be_rupees()
    and not found.mention.shape.names_currency()
    and found.wording.phrase.paise.is_empty()
    and currency_before(tokens, found.wording.from) is none
}
