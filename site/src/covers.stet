// Works out which numbers each heading covers.
import ./blocks { Block, blocks_of }
import ./finding { Found }
import ./headings { Heading, Unit, headings_in }
import ./lines { Line }
import ./passes { Pass }
import ./row_ends { currency_before }
import ./subjects { is_counting }
import ./tokens { Tokens }
import ./vocabulary { linking_words }

// Under a scale, a second number in a row may be in that scale or not, so the page reads neither.
pub type Cover = unit(Unit) | column | year

// What each covered number or "Nil" is, by the position of its first token.
pub type Covers = Map<Int, Cover>

// `pass` has read the letter without its headings, which is enough to find its schedules.
pub fn find_covers(pass: Pass) -> Covers {
  var covers = Covers()
  for block in blocks_of(pass) {
    heading = heading_of(pass.tokens, block) else continue
    ends = covered(pass, block, heading.unit)
    others = if heading.unit.scale is none { [] } else { second_numbers(pass, block) }
    cover: Cover = if others.is_empty() { :unit(heading.unit) } else { :column }
    for at in ends + others { covers[at] = cover }
  }

  covers
}

pub fn could_cover_a_year(tokens: Tokens, covers: Covers) -> Bool {
  covers.any((at, cover) => is_like_a_year(tokens, at, cover))
}

// Under a scale, plain digits from 2000 to 2099 are an amount only if they have words. Digits get
// their words by being covered, so `pass` has read the letter with these covers.
pub fn find_years(pass: Pass, covers: Covers) -> List<Int> {
  var years = List<Int>()
  for at, found in pass.numbers {
    from = found.wording.from
    cover = covers.get(from) else continue
    has_words = pass.entry_of[at] is some(entry)
      and pass.entries[entry].forms.any(form => form.shape.form == :words)
    if is_like_a_year(pass.tokens, from, cover) and not has_words { years.push(from) }
  }

  years
}

fn is_like_a_year(tokens: Tokens, at: Int, cover: Cover) -> Bool {
  cover is :unit(unit)
    and unit.is_rupees
    and unit.scale is not none
    and tokens.lower(at).parse_digits(10) is some(2000..=2099)
}

// The last one counts, but an "Amount (Rs.)" doesn't undo the "(Rs. in lakh)" above it.
pub fn heading_of(tokens: Tokens, block: Block) -> Heading? {
  headings = block.above.flat_map(line => headings_in(tokens, line.from, line.to))
  last = try headings.last()
  headings.last_where(
    other => other.unit.is_rupees == last.unit.is_rupees and other.unit.scale is not none
  ) else last
}

fn covered(pass: Pass, block: Block, unit: Unit) -> List<Int> {
  var positions = List<Int>()
  for each in block.lines {
    end = each.end else continue
    if has_other_unit(pass.tokens, each.line, unit) { continue }
    if end.number is none { positions.push(end.from) }
    for form in pass.forms_on(each.line, end) {
      if is_bare_figure(pass.tokens, form) { positions.push(form.wording.from) }
    }
  }

  positions
}

fn second_numbers(pass: Pass, block: Block) -> List<Int> {
  var positions = List<Int>()
  for each in block.lines {
    end = each.end else continue
    forms = pass.forms_on(each.line, end).map(form => form.wording.from)
    for found in pass.numbers[each.line.numbers.start..each.line.numbers.end] {
      wording = found.wording
      if not is_bare_figure(pass.tokens, found) or wording.from < each.line.label { continue }

      // "120 125" is found as one broken figure.
      is_two = wording.unit > wording.number + 1
      if is_two or not forms.has(wording.from) and not is_part_of_label(pass.tokens, found) {
        positions.push(wording.from)
      }
    }
  }

  positions
}

// A percentage or a count, or the small number in "Tier 2 cities" or "Tranche 2:".
fn is_part_of_label(tokens: Tokens, found: Found) -> Bool {
  if is_count_or_percentage(tokens, found) { return true }
  (at, next) = (found.wording.from, found.wording.to)
  is_before_noun = tokens.is_near_noun(next)
    and not tokens.is_debit_or_credit(next)
    and tokens.lower(next) != "nil"
  is_name = tokens.lower(next) == ":" and not tokens.is_among(at - 1, linking_words)
  tokens.is_plain_digits(at) and tokens.lower(at).size <= 2 and (is_before_noun or is_name)
}

pub fn is_count_or_percentage(tokens: Tokens, found: Found) -> Bool {
  next = found.wording.to
  is_counting(tokens, next) or tokens.lower(next) == "per" and tokens.lower(next + 1) == "cent"
}

// As in "Fees (Rs.) 500", in a schedule of dollars.
fn has_other_unit(tokens: Tokens, line: Line, unit: Unit) -> Bool {
  headings_in(tokens, line.from, line.to).any(own => own.unit != unit)
}

// Digits with no currency or scale of their own.
fn is_bare_figure(tokens: Tokens, found: Found) -> Bool {
  found.mention.shape.form == :figures
    and found.could_be_rupees()
    and not has_currency(tokens, found)
}

pub fn has_currency(tokens: Tokens, found: Found) -> Bool {
  found.subject == :foreign
    or found.mention.shape.names_currency()
    or not found.wording.phrase.paise.is_empty()
    or currency_before(tokens, found.wording.from) is not none
}
