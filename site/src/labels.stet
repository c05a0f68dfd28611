// Labels that announce an amount, such as "Net amount (in words):".
import ./tokens { Tokens }

// Where the "in" is, if a label that ends in "in words" or "in figures" comes just before this
// token.
pub fn form_label_before(tokens: Tokens, at: Int) -> Int? {
  last = try last_label_word(tokens, at)
  if tokens.lower(last) is "words" | "figures" and tokens.lower(last - 1) == "in" {
    last - 1
  } else {
    none
  }
}

pub const amount_labels: List<Text> = [
  "amount", "amount payable", "amount due", "amount paid", "total",
]

// Whether a label that ends in one of those, or in "in figures", comes just before this token.
pub fn follows_figure_label(tokens: Tokens, at: Int) -> Bool {
  last = last_label_word(tokens, at) else return false

  // The "1" under a heading of "Amount" numbers the first row.
  has_mark = tokens.lower(at - 1) == ":"
    or tokens.is_dash_after_colon(at - 1)
    or tokens.is_dash(at - 1) and last == at - 2
  could_number_a_row = not has_mark or tokens.is_near(at + 1)
  if tokens.starts_line(at) and tokens.lower(at).size <= 2 and could_number_a_row { return false }
  ends_figure_label(tokens, last)
}

pub fn ends_figure_label(tokens: Tokens, last: Int) -> Bool {
  two_words = "{tokens.lower(last - 1)} {tokens.lower(last)}"
  tokens.is_among(last, amount_labels) or amount_labels.has(two_words) or two_words == "in figures"
}

// Whether an amount that stops at `end` is on the same line as the label, or on the line above.
pub fn is_within_reach(tokens: Tokens, end: Int, label: Int) -> Bool {
  var lines = 0
  for at in reverse end..=label {
    if tokens.starts_line(at) { lines += 1 }
    if lines > 1 or tokens.gap(at) == :paragraph { return false }
  }

  true
}

// Steps back over punctuation, dotted lines and a "(Rs.)", but not into the sentence before.
pub fn last_label_word(tokens: Tokens, from: Int) -> Int? {
  for at in reverse 0..from {
    is_full_stop =
      tokens.lower(at) == "." and tokens.kind(at - 1) == :word and tokens.kind(at + 1) != :symbol
    if is_full_stop or tokens.gap(at + 1) == :paragraph { break }
    if tokens.kind(at) is not :symbol | :rupee_sign | :rupees { return at }
  }

  none
}
