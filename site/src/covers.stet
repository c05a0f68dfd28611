// Works out which numbers each heading covers. That takes a first reading of the letter without
// its headings, to find its schedules.
import ./blocks { Block, blocks_of }
import ./entries { Entry }
import ./finding { Found, find_numbers }
import ./headings { Heading, Unit, headings_in }
import ./lines { Line, ends_line }
import ./pairing { pair_up }
import ./row_ends { Numbers, currency_before }
import ./subjects { is_counting }
import ./tokens { Tokens }
import ./vocabulary { linking_words }

// Under a scale, a second number in a row may be in that scale or not, so the page reads neither.
pub type Cover = unit(Unit) | column | year

// What each covered number or "Nil" is, by the position of its first token.
pub type Covers = Map<Int, Cover>

pub fn find_covers(tokens: Tokens) -> Covers {
  var covers = Covers()
  if headings_in(tokens, 0, tokens.all.size).is_empty() { return covers }
  found = find_numbers(tokens)
  numbers = Numbers(found, first_entries(tokens, found))
  for block in blocks_of(tokens, numbers) {
    heading = heading_of(tokens, block) else continue
    ends = covered(tokens, numbers, block, heading.unit)
    others = if heading.unit.scale is none { [] } else { second_numbers(tokens, numbers, block) }
    cover: Cover = if others.is_empty() { :unit(heading.unit) } else { :column }
    for at in ends + others { covers[at] = cover }
  }

  for at in years_among(tokens, covers) { covers[at] = :year }

  covers
}

// Under a scale, plain digits from 2000 to 2099 are an amount only if they have words. Digits get
// their words by being covered, so this reads the letter once more.
fn years_among(tokens: Tokens, covers: Covers) -> List<Int> {
  if not covers.any((at, cover) => is_like_a_year(tokens, at, cover)) { return [] }
  found = find_numbers(tokens, covers)
  entries = pair_up(tokens, found)
  numbers = Numbers(found, entries)
  var years = List<Int>()
  for at, each in found {
    from = each.wording.from
    has_words = numbers.entry_of[at] is some(entry)
      and entries[entry].forms.any(form => form.shape.form == :words)
    if covers.get(from) is some(cover) and is_like_a_year(tokens, from, cover) and not has_words {
      years.push(from)
    }
  }

  years
}

fn is_like_a_year(tokens: Tokens, at: Int, cover: Cover) -> Bool {
  cover is :unit(unit)
    and unit.is_rupees
    and unit.scale is not none
    and tokens.lower(at).parse_digits(10) is some(2000..=2099)
}

// The letter's amounts, before any heading has been applied.
pub fn first_entries(tokens: Tokens, found: [Found]) -> List<Entry> {
  pair_up(tokens, found.map(each => as_if_covered(tokens, each)))
}

// Under a heading, digits that end a line pair with their words on the next. They have to do so
// here too, or those words would count as a row, and a blank line could end the wrong schedule.
fn as_if_covered(tokens: Tokens, found: Found) -> Found {
  if found.subject == :bare_digits and ends_line(tokens, found.wording.to) {
    Found { ..found, subject: :labelled_digits }
  } else {
    found
  }
}

// The last one counts, but an "Amount (Rs.)" doesn't undo the "(Rs. in lakh)" above it.
pub fn heading_of(tokens: Tokens, block: Block) -> Heading? {
  headings = block.above.flat_map(line => headings_in(tokens, line.from, line.to))
  last = try headings.last()
  headings.last_where(
    other => other.unit.is_rupees == last.unit.is_rupees and other.unit.scale is not none
  ) else last
}

fn covered(tokens: Tokens, numbers: Numbers, block: Block, unit: Unit) -> List<Int> {
  var positions = List<Int>()
  for each in block.lines {
    end = each.end else continue
    if has_other_unit(tokens, each.line, unit) { continue }
    if end.number is none { positions.push(end.from) }
    for form in numbers.forms_on(each.line, end) {
      if is_bare_figure(tokens, form) { positions.push(form.wording.from) }
    }
  }

  positions
}

fn second_numbers(tokens: Tokens, numbers: Numbers, block: Block) -> List<Int> {
  var positions = List<Int>()
  for each in block.lines {
    end = each.end else continue
    forms = numbers.forms_on(each.line, end).map(form => form.wording.from)
    for found in numbers.all[each.line.numbers.start..each.line.numbers.end] {
      wording = found.wording
      if not is_bare_figure(tokens, found) or wording.from < each.line.label { continue }

      // "120 125" is found as one broken figure.
      is_two = wording.unit > wording.number + 1
      if is_two or not forms.has(wording.from) and not is_part_of_label(tokens, found) {
        positions.push(wording.from)
      }
    }
  }

  positions
}

// A percentage or a count, or the small number in "Tier 2 cities" or "Tranche 2:".
fn is_part_of_label(tokens: Tokens, found: Found) -> Bool {
  if is_count_or_percentage(tokens, found) { return true }
  (at, next) = (found.wording.from, found.wording.to)
  is_before_noun = tokens.kind(next) == :word
    and tokens.is_near(next)
    and not tokens.is_debit_or_credit(next)
    and not tokens.is_among(next, linking_words)
    and tokens.lower(next) != "nil"
  is_name = tokens.lower(next) == ":" and not tokens.is_among(at - 1, linking_words)
  tokens.is_plain_digits(at) and tokens.lower(at).size <= 2 and (is_before_noun or is_name)
}

pub fn is_count_or_percentage(tokens: Tokens, found: Found) -> Bool {
  next = found.wording.to
  is_counting(tokens, next) or tokens.lower(next) == "per" and tokens.lower(next + 1) == "cent"
}

// As in "Fees (Rs.) 500", in a schedule of dollars.
fn has_other_unit(tokens: Tokens, line: Line, unit: Unit) -> Bool {
  headings_in(tokens, line.from, line.to).any(own => own.unit != unit)
}

// Digits with no currency or scale of their own.
fn is_bare_figure(tokens: Tokens, found: Found) -> Bool {
  found.mention.shape.form == :figures
    and found.could_be_rupees()
    and not has_currency(tokens, found)
}

pub fn has_currency(tokens: Tokens, found: Found) -> Bool {
  found.subject == :foreign
    or found.mention.shape.names_currency()
    or not found.wording.phrase.paise.is_empty()
    or currency_before(tokens, found.wording.from) is not none
}
