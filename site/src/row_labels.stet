// "Cheques 50,000" is a reference in prose, but a row in a schedule with a heading.
import ./blocks { BlockLine, blocks_of }
import ./covers { heading_of }
import ./passes { Pass }
import ./references { could_be_row_amount }
import ./tokens { Tokens }

// The positions of the numbers that have a reference's label, but could be the amounts of rows.
pub fn possible_row_amounts(tokens: Tokens) -> Set<Int> {
  var candidates = Set<Int>()
  for at in 0..tokens.all.size {
    if could_be_row_amount(tokens, at) { _ = candidates.add(at) }
  }

  candidates
}

// Those of them that are. `pass` has read the letter with none of them taken for a reference.
pub fn find_row_amounts(pass: Pass, candidates: Set<Int>) -> Set<Int> {
  var amounts = Set<Int>()
  for block in blocks_of(pass) {
    if heading_of(pass.tokens, block) is none { continue }
    for each in block.lines {
      if last_number(pass, each) is some(at) and candidates.has(at) { _ = amounts.add(at) }
    }
  }

  amounts
}

// Where a row's amount begins, if no date, reference or bracketed figure comes after it. In
// "Invoice 4,471 dated 15/01/2027" and "Invoice 4,471 (₹500)", the number names one invoice.
fn last_number(pass: Pass, row: BlockLine) -> Int? {
  end = try row.end
  is_before_figure = pass.tokens.is_opening(end.to)
    and pass.numbers[(try end.number) + 1..row.line.numbers.end].first() is some(next)
    and next.mention.shape.form == :figures
    and next.wording.from == end.to + 1
    and pass.tokens.is_closing(next.wording.to)
  is_before_aside = pass.tokens.all[end.to..row.line.to].any(token => token.kind == :shielded)
  if is_before_figure or is_before_aside { none } else { end.from }
}
