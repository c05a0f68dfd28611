// Labels that announce a count, such as "No. of transactions:".
import ./brackets { opening_of }
import ./references { is_label_word }
import ./tokens { Tokens }
import ./vocabulary { linking_words }

// Whether the label of the number from `from` up to `to` begins "No. of" or "Number of", with or
// without a "Total" in front.
pub fn has_count_label(tokens: Tokens, from: Int, to: Int) -> Bool {
  if is_inside_label(tokens, from, to) { return false }
  is_below = tokens.gap(from) == :line and tokens.lower(from - 1) == ":" and tokens.starts_line(to)
  var at = if is_below { from - 1 } else { from }, has_words = false
  while not tokens.starts_line(at) {
    // The label in "UPI (no. of payments: 12) 5,000" ends with its bracket.
    at = opening_of(tokens, at - 1) else at - 1
    if tokens.lower(at) == "of" and opens_count_label(tokens, at) { return true }
    if ends_count_label(tokens, at) { return false }

    // In "No. of refunds: 12 worth 5,000", the label is used up. Further columns still share it.
    is_number = tokens.is_count(at) or tokens.kind(at) == :shielded or tokens.lower(at) == "nil"
    if has_words
        and is_number
        and (is_where_label_ends(tokens, at) or not is_where_label_ends(tokens, from)) {
      return false
    }

    has_words = has_words or tokens.kind(at) == :word
  }

  false
}

// A percentage, or a number such as those of "Tier 2 merchants" and "payments over 2,000:".
fn is_inside_label(tokens: Tokens, from: Int, to: Int) -> Bool {
  is_before_word = tokens.is_near_word(to) and tokens.is_plain_digits(from)
  tokens.lower(to) == "%"
    or not is_where_label_ends(tokens, from) and (tokens.lower(to) == ":" or is_before_word)
}

// Whether a mark, a new column or a plural comes just before this token, as where a label ends.
fn is_where_label_ends(tokens: Tokens, at: Int) -> Bool {
  not tokens.is_near(at)
    or tokens.lower(at - 1) is ":" | "=" | "|"
    or tokens.is_dash(at - 1)
    or tokens.kind(at - 1) == :word and tokens.lower(at - 1).ends_with("s")
}

// Those words don't begin the label in "A/c. No. of payee" or "a large number of payments", even if
// the sentence wraps before them.
fn opens_count_label(tokens: Tokens, of: Int) -> Bool {
  noun = if tokens.lower(of - 1) == "." { of - 2 } else { of - 1 }
  if tokens.lower(noun) is not "no" | "nos" | "number" { return false }
  has_total = tokens.is_near(noun) and tokens.lower(noun - 1) == "total"
  first = if has_total { noun - 1 } else { noun }
  if tokens.is_near(first) {
    is_after_label = tokens.lower(first - 1) is "." | "/" and is_label_word(tokens, first - 2)
    return tokens.kind(first - 1) != :word and (has_total or not is_after_label)
  }

  not (tokens.gap(first) == :line
    and is_lower_word(tokens, first - 1)
    and is_lower_word(tokens, first))
}

// The point of "txns. paid" doesn't end one, and nor does the comma of "cheques, drafts".
fn ends_count_label(tokens: Tokens, at: Int) -> Bool {
  match tokens.lower(at) {
    ";" | "?" | "!" => true
    "," => tokens.kind(at - 1) != :word or tokens.is_among(at + 1, linking_words)
    "." if tokens.lower(at - 1) == "." or tokens.kind(at + 1) == :symbol => false
    "." if tokens.kind(at - 1) == :word and tokens.lower(at - 1).size <= 4 =>
      is_lower_word(tokens, at - 1) and not tokens.is_in_lower_case(at + 1)
    "." => tokens.kind(at - 1) != :rupee_sign
    else => false
  }
}

fn is_lower_word(tokens: Tokens, at: Int) -> Bool {
  tokens.kind(at) == :word and tokens.is_in_lower_case(at)
}
