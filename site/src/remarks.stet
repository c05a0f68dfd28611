// What may stand between a figure and its bracketed words, as in "₹500 per month (Rupees … Only)".
import ./tokens { Tokens, deepest_brackets }

const most_words = 3

// Where a bracket opens, if only a bracketed remark or a few words come between `from` and it.
pub fn bracket_after_remark(tokens: Tokens, from: Int) -> Int? {
  end = if tokens.is_opening(from) { try remark_end(tokens, from) } else { words_end(tokens, from) }
  is_on_the_line = not any at in from..=end { tokens.starts_line(at) }
  if end > from and is_on_the_line and tokens.is_opening(end) { end } else { none }
}

fn remark_end(tokens: Tokens, from: Int) -> Int? {
  var depth = 0
  for at in from..tokens.all.size {
    if tokens.starts_line(at) or depth > deepest_brackets { break }
    if tokens.is_opening(at) { depth += 1 }
    if tokens.is_closing(at) { depth -= 1 }
    if depth == 0 { return at + 1 }
  }

  none
}

fn words_end(tokens: Tokens, from: Int) -> Int {
  var at = from
  while at < from + most_words and is_word(tokens, at) { at += 1 }

  at
}

fn is_word(tokens: Tokens, at: Int) -> Bool {
  tokens.kind(at) is :word | :only | :rupees | :paise or tokens.lower(at) is "rs" | "inr"
}
