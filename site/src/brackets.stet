// Finds the other end of a bracket. A round one and a square one match each other.
import ./tokens { Tokens }

// A remark has to close on its own line, while an amount's words may wrap.
pub type Extent = line | paragraph

// A remark may have brackets of its own, as in "(under clause 4(a)(ii))". Far deeper than that they
// are unmatched, and following each one to the end of a long line would be slow.
const deepest_brackets = 4

pub fn opening_of(tokens: Tokens, closing: Int, within: Extent = :line) -> Int? {
  if tokens.is_closing(closing) { other_end(tokens, closing, -1, within) } else { none }
}

pub fn closing_of(tokens: Tokens, opening: Int, within: Extent = :line) -> Int? {
  if tokens.is_opening(opening) { other_end(tokens, opening, 1, within) } else { none }
}

fn other_end(tokens: Tokens, from: Int, step: Int, within: Extent) -> Int? {
  var at = from, depth = 1
  for _ in 0..tokens.all.size {
    // A gap belongs to the token after it.
    gap = tokens.gap(max(at, at + step))
    if gap == :paragraph or gap == :line and within == :line { break }
    at += step
    token = tokens.token(at)
    if token.kind != :symbol { continue }
    if token.is_opening() { depth += step }
    if token.is_closing() { depth -= step }
    if depth == 0 { return at }
    if depth > deepest_brackets { break }
  }

  none
}
