// Finds the lines that make up each schedule, and those above it that may have its heading.
import ./dates { is_year }
import ./headings { headings_in }
import ./lines { Line, lines_of }
import ./row_ends { Numbers, RowEnd, row_end }
import ./tokens { Tokens }

// `end` is none for a line of dashes, "Less" or "Add".
pub data BlockLine { line: Line, end: RowEnd? }

pub data Block { above: List<Line> = [], lines: List<BlockLine> = [] }

const heading_reach = 2

pub fn blocks_of(tokens: Tokens, numbers: Numbers) -> List<Block> {
  var blocks = List<Block>(), block = Block {}
  for line in lines_of(tokens, numbers.all) {
    if line.is_divider(tokens) {
      block.lines.push(BlockLine { line, end: none })
    } else if row_end(tokens, numbers, line) is some(end)
        and not is_title(tokens, line, end, block) {
      block.lines.push(BlockLine { line, end })
    } else {
      if block.has_rows() { blocks.push(replace(edit block, Block {})) }
      block.lines.clear()
      block.above.push(line)
      if block.above.size > heading_reach { _ = block.above.remove(0) }
    }
  }

  if block.has_rows() { blocks.push(block) }
  blocks
}

fn Block.has_rows(self) -> Bool { @lines.any(each => each.end is not none) }

// "Table 2 (Rs. in lakh)" and "(Rs. in lakh) 2027" head a schedule, though they end in digits.
fn is_title(tokens: Tokens, line: Line, end: RowEnd, before: Block) -> Bool {
  digits = tokens.lower(end.from)
  if end.to != end.from + 1 or not tokens.is_plain_digits(end.from) { return false }
  if is_year(digits) {
    return not before.has_rows() and not headings_in(tokens, line.from, line.to).is_empty()
  }

  digits.size <= 2 and not headings_in(tokens, end.to, line.to).is_empty()
}
