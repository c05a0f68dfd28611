// "Cheques 50,000" is a reference in prose, but a row in a schedule with a heading. Telling which
// takes a trial reading of the letter, in which every such number is let through.
import ./asides { shield }
import ./blocks { BlockLine, blocks_of }
import ./covers { first_entries, heading_of }
import ./finding { find_numbers }
import ./headings { headings_in }
import ./misspellings { mark_misspellings }
import ./references { could_be_row_amount }
import ./row_ends { Numbers }
import ./tokens { Tokens }

// The positions of the numbers that have a reference's label, but are the amounts of their rows.
pub fn find_row_amounts(tokens: Tokens) -> Set<Int> {
  var candidates = Set<Int>(), amounts = Set<Int>()
  for at in 0..tokens.all.size {
    if could_be_row_amount(tokens, at) { _ = candidates.add(at) }
  }

  if candidates.is_empty() or headings_in(tokens, 0, tokens.all.size).is_empty() { return amounts }
  var trial = copy tokens
  _ = shield(edit trial, row_amounts: candidates)
  mark_misspellings(edit trial)
  found = find_numbers(trial)
  numbers = Numbers(found, first_entries(trial, found))
  for block in blocks_of(trial, numbers) {
    if heading_of(trial, block) is none { continue }
    for each in block.lines {
      if last_number(trial, numbers, each) is some(at) and candidates.has(at) {
        _ = amounts.add(at)
      }
    }
  }

  amounts
}

// Where a row's amount begins, if no date, reference or bracketed figure comes after it. In
// "Invoice 4,471 dated 15/01/2027" and "Invoice 4,471 (₹500)", the number names one invoice.
fn last_number(tokens: Tokens, numbers: Numbers, row: BlockLine) -> Int? {
  end = try row.end
  is_before_figure = tokens.is_opening(end.to)
    and numbers.all[(try end.number) + 1..row.line.numbers.end].first() is some(next)
    and next.mention.shape.form == :figures
    and next.wording.from == end.to + 1
    and tokens.is_closing(next.wording.to)
  is_before_aside = tokens.all[end.to..row.line.to].any(token => token.kind == :shielded)
  if is_before_figure or is_before_aside { none } else { end.from }
}
