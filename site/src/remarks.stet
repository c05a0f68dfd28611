// What may stand between a figure and its bracketed words, as in "₹500 per month (Rupees … Only)".
import ./brackets { closing_of }
import ./tokens { Tokens }

const most_words = 3

// Where a bracket opens, if only a bracketed remark or a few words come between `from` and it.
pub fn bracket_after_remark(tokens: Tokens, from: Int) -> Int? {
  end = if tokens.is_opening(from) {
    (try closing_of(tokens, from)) + 1
  } else {
    words_end(tokens, from)
  }

  is_on_the_line = not any at in from..=end { tokens.starts_line(at) }
  if end > from and is_on_the_line and tokens.is_opening(end) { end } else { none }
}

fn words_end(tokens: Tokens, from: Int) -> Int {
  var at = from
  while at < from + most_words and is_word(tokens, at) { at += 1 }

  at
}

fn is_word(tokens: Tokens, at: Int) -> Bool {
  tokens.kind(at) is :word | :only | :rupees | :paise or tokens.lower(at) is "rs" | "inr"
}
