// Finds the lines that make up each schedule, and those above it that may have its heading.
import ./dates { is_year }
import ./finding { Found }
import ./headings { headings_in }
import ./lines { Line, lines_of }
import ./passes { Pass }
import ./row_ends { RowEnd, row_end }
import ./tokens { Tokens }

pub data BlockLine {
  line: Line,
  // This is none for a rule across the page, or a line of just "Less" or "Add".
  end: RowEnd?,
  // The position of an earlier row, if this line only gives another form of its amount.
  same_as_row: Int? = none,
  is_total: Bool = false,
}

pub type Block {
  pub readonly above: List<Line> = [],
  pub readonly lines: List<BlockLine> = [],
  // The next line that isn't blank, if that isn't a row, and whether a blank one comes first.
  pub readonly below: Line? = none,
  pub readonly is_parted_from_below: Bool = false,
  row_count: Int = 0,
  // Where each amount is among the rows.
  row_of: Map<Int, Int> = Map(),
  ends_in_total: Bool = false,
}

const heading_reach = 2

pub fn blocks_of(pass: Pass) -> List<Block> {
  tokens = pass.tokens
  var blocks = List<Block>(), block = Block {}

  // Whether only blank lines have cut off the last of `blocks`.
  var could_resume = false
  for line in lines_of(tokens, pass.numbers) {
    if line.is_divider(tokens) {
      block.lines.push(BlockLine { line, end: none })
    } else if row_end(pass, line) is some(end)
        and (end.is_count or not line.leads_in(tokens))
        and not is_title(tokens, line, end, block) {
      if end.is_count { continue }
      if could_resume and blocks[blocks.size - 1].is_closed_by(pass, line, end) {
        block = blocks.remove(blocks.size - 1)
      }

      block.add(pass, line, end)
      could_resume = false
    } else {
      is_after_rows = could_resume or block.has_rows()
      if block.has_rows() { blocks.push(replace(edit block, Block {})) }
      if is_after_rows and not line.is_blank() {
        blocks[blocks.size - 1].below = line
        blocks[blocks.size - 1].is_parted_from_below = could_resume
      }

      could_resume = is_after_rows and line.is_blank()
      block.lines.clear()
      block.above.push(line)
      if block.above.size > heading_reach { _ = block.above.remove(0) }
    }
  }

  if block.has_rows() { blocks.push(block) }
  blocks
}

// The position of the token after its last line.
pub fn Block.end(self) -> Int { @lines[@lines.size - 1].line.to }

pub fn Block.numbers_in(self, pass: Pass) -> [Found] {
  pass.numbers[@lines[0].line.numbers.start..@lines[@lines.size - 1].line.numbers.end]
}

fn Block.has_rows(self) -> Bool { @row_count > 0 }

// What this line would be, if it came next.
fn Block.next(self, pass: Pass, line: Line, end: RowEnd) -> BlockLine {
  if pass.entry_at(end) is some(entry) and @row_of.get(entry) is some(row) {
    return BlockLine { line, end, same_as_row: row }
  }

  BlockLine { line, end, is_total: line.opening(pass.tokens) == :total and @row_count >= 2 }
}

// Whether this line would be a total that the block is still without.
fn Block.is_closed_by(self, pass: Pass, line: Line, end: RowEnd) -> Bool {
  not @ends_in_total and @next(pass, line, end).is_total
}

fn Block.add(edit self, pass: Pass, line: Line, end: RowEnd) {
  next = @next(pass, line, end)
  @lines.push(next)
  if next.same_as_row is not none { return }
  if pass.entry_at(end) is some(entry) { @row_of[entry] = @row_count }
  @row_count += 1
  @ends_in_total = next.is_total
}

// "Table 2 (Rs. in lakh)" and "(Rs. in lakh) 2027" head a schedule, though they end in digits. So
// does "(Rs. in lakh) (no. of banks: 3)".
fn is_title(tokens: Tokens, line: Line, end: RowEnd, before: Block) -> Bool {
  if end.is_count {
    return not headings_in(tokens, line.from, line.to).is_empty()
  }

  digits = tokens.lower(end.from)
  if end.to != end.from + 1 or not tokens.is_plain_digits(end.from) { return false }
  if is_year(digits) {
    return not before.has_rows() and not headings_in(tokens, line.from, line.to).is_empty()
  }

  digits.size <= 2 and not headings_in(tokens, end.to, line.to).is_empty()
}
