// A letter can't always settle where a table ends. So this looks below a scaled heading for a
// stray: a number that a reader could take to be in its scale, but that wouldn't change with it.
import ./blocks { Block }
import ./covers { has_currency, heading_of, is_count_or_percentage }
import ./currencies { currency_start }
import ./finding { Found, repeats_foreign }
import ./lines { Line, ends_line }
import ./mentions { Mention, have_words_for }
import ./passes { Pass }
import ./spans { Span }
import ./tokens { Tokens }
import ./wordings { Wording }

// A PIN code has one more.
const most_plain_digits = 5

// `start` is the token after the heading, and `blocks` begins with that heading's own schedule.
pub fn first_stray(pass: Pass, start: Int, blocks: [Block]) -> Span? {
  tokens = pass.tokens
  own_end = blocks[0].end()
  var to = tokens.all.size, row_amounts = Set<Int>()
  for at, block in blocks {
    if at > 0 and heading_of(tokens, block) is some(next) {
      to = next.from
      break
    }

    for each in block.lines {
      end = each.end else continue

      // Below the schedule, such a line is a sentence, and not a row that's been cut off.
      if at > 0 and ends_in_full_stop(tokens, each.line) { continue }
      for form in pass.forms_on(each.line, end) { _ = row_amounts.add(form.wording.from) }
    }
  }

  first = pass.numbers.partition_point(found => found.wording.from < start)
  for at in first..pass.numbers.size {
    found = pass.numbers[at]
    from = found.wording.from
    if from >= to { break }
    is_row_amount = row_amounts.has(from)
    is_covered = found.mention.shape.scale is not none or found.subject is :column | :year
    if is_row_amount and is_covered and from < own_end { continue }
    if has_currency(tokens, found) and has_agreeing_words(pass, at) { continue }
    if matters(tokens, found, is_row_amount) {
      return first_reference(pass, start, from) else found.mention.span
    }
  }

  first_reference(pass, start, to)
}

fn matters(tokens: Tokens, found: Found, is_row_amount: Bool) -> Bool {
  // The "5.00" of "5.00 Cr" has no scale if the answer is "credit".
  has_no_scale =
    found.mention.shape.form == :figures or found.mention.meaning is :unsure(:crore_or_credit)
  if not has_no_scale or found.subject == :count { return false }
  if has_currency(tokens, found) { return is_row_amount }
  if is_count_or_percentage(tokens, found) { return false }
  has_commas_or_decimals(found.mention.span.of_text(tokens.text))
    or tokens.lower(found.wording.number).size <= most_plain_digits
      and ends_line(tokens, found.wording.to)
}

// The point of "Dr.", "Cr." or "Rs." ends a table's row as readily as a sentence, and so do dots.
fn ends_in_full_stop(tokens: Tokens, line: Line) -> Bool {
  tokens.as_written(line.to - 1) == "."
    and tokens.lower(line.to - 2) is not "dr" | "cr" | "rs" | "."
}

// Words that agree with a figure show that it isn't in the heading's scale.
fn has_agreeing_words(pass: Pass, at: Int) -> Bool {
  forms = if pass.entry_of[at] is some(entry) {
    pass.entries[entry].forms
  } else {
    foreign_partners(pass.tokens, pass.numbers, at)
  }

  have_words_for(forms, pass.numbers[at].mention)
}

// A foreign sum isn't among the amounts, so its other forms are looked for on either side of it.
fn foreign_partners(tokens: Tokens, numbers: [Found], at: Int) -> List<Mention> {
  var partners = List<Mention>()
  if at > 0 and are_one_sum(tokens, numbers[at - 1], numbers[at]) {
    partners.push(numbers[at - 1].mention)
  }

  if numbers.get(at + 1) is some(next) and are_one_sum(tokens, numbers[at], next) {
    partners.push(next.mention)
  }

  partners
}

// The second may name its currency again after its label, as in "In words: USD Six Hundred Only".
fn are_one_sum(tokens: Tokens, first: Found, second: Found) -> Bool {
  from = max(first.wording.to, currency_start(tokens, second.wording.from))
  repeats_foreign(tokens, first, Found { ..second, wording: Wording { ..second.wording, from } })
}

// A row such as "Vouchers 32.00" passes for a reference. This is the first one that could be, among
// the tokens from `from` up to `to`.
fn first_reference(pass: Pass, from: Int, to: Int) -> Span? {
  (tokens, asides) = (pass.tokens, pass.asides)
  stretch = tokens.span(from, to)
  for aside in asides[asides.partition_point(aside => aside.span.start < stretch.start)..] {
    if aside.span.start >= stretch.end { break }
    if aside.kind != :reference or not has_commas_or_decimals(aside.span.of_text(tokens.text)) {
      continue
    }

    after = tokens.all.partition_point(token => token.span.start < aside.span.end)
    if ends_line(tokens, after) { return aside.span }
  }

  none
}

// The comma of a list such as "4471, 4472" doesn't count.
fn has_commas_or_decimals(text: Str) -> Bool {
  any at in 1..text.size - 1 {
    text[at] is ',' | '.' and text[at - 1].is_digit() and text[at + 1].is_digit()
  }
}
