// Tells whether what looks like a figure's scale could begin a name, or number a list.
import ./brackets { opening_of }
import ./money { Scale }
import ./numerals { Numeral }
import ./tokens { Tokens }
import ./vocabulary { linking_words, scale_abbreviated, scale_named }

// As in "₹500 K Rao", "₹500 MM Traders", "₹500 m-wallet" or "a) ₹500 b) ₹600". A scale that's
// spelled out does so only on a new line, as "Thousand Lights" may.
pub fn could_begin_name(tokens: Tokens, at: Int) -> Bool {
  if tokens.is_glued(at) or tokens.kind(at - 1) != :numeral { return false }
  if scale_named(tokens.lower(at)) is not none {
    return tokens.starts_line(at)
      and tokens.has_capital(at)
      and (is_before_name(tokens, at) or is_hyphenated(tokens, at))
  }

  if follows_lakhs(tokens, at) and is_before_more(tokens, at) { return true }
  if tokens.lower(at).size == 1 {
    return has_initials_at(tokens, at)
      or is_before_mark(tokens, at)
      or is_hyphenated(tokens, at)
      or could_number_a_list(tokens, at)
  }

  tokens.is_in_capitals(at)
    and (is_before_name(tokens, at) and not goes_on_from_amount(tokens, at + 1)
      or is_hyphenated(tokens, at))
}

// Only crores are often counted in lakhs, so after such a figure it takes less to show a name.
fn follows_lakhs(tokens: Tokens, at: Int) -> Bool {
  (Numeral.read(tokens.lower(at - 1))?.whole else 0) >= Scale.lakh.rupees
    and scale_abbreviated(tokens.lower(at)) != :crore
}

// As in "mm-wave", "Bn Rao", "BN. Rao" or "MM traders", but not "MN in March".
fn is_before_more(tokens: Tokens, at: Int) -> Bool {
  next = at + 1
  is_before_noun = tokens.is_near_noun(next) and not is_part_of_amount(tokens, next)
  is_before_point = tokens.lower(next) == "." and tokens.is_near(next + 1)
  is_hyphenated(tokens, at)
    or tokens.has_capital(at) and is_before_name(tokens, at)
    or tokens.is_in_capitals(at) and (is_before_noun or is_before_point)
}

// Capitals that stand apart, before an "&" or a word with a capital.
pub fn has_initials_at(tokens: Tokens, at: Int) -> Bool {
  not tokens.is_glued(at) and tokens.is_in_capitals(at) and is_before_name(tokens, at)
}

fn is_before_name(tokens: Tokens, at: Int) -> Bool {
  tokens.is_near(at + 1)
    and (tokens.lower(at + 1) == "&" or tokens.has_capital(at + 1))
    and not is_part_of_amount(tokens, at + 1)
}

fn is_hyphenated(tokens: Tokens, at: Int) -> Bool {
  word = tokens.lower(at + 2)
  tokens.lower(at + 1) == "-"
    and tokens.is_glued(at + 1)
    and tokens.is_glued(at + 2)
    and word.get(0) is some('a'..='z')
    and not is_part_of_amount(tokens, at + 2)
}

fn is_before_mark(tokens: Tokens, at: Int) -> Bool {
  tokens.lower(at + 1) is "/" | "." and tokens.is_near_word(at + 2)
}

// The bracket of "(₹1,250 M)" closes another, and the point of "₹1,250 M." ends a sentence.
fn could_number_a_list(tokens: Tokens, at: Int) -> Bool {
  match tokens.lower(at + 1) {
    ")" => opening_of(tokens, at + 1, within: :paragraph) is none
    "." => not tokens.has_capital(at) and tokens.gap(at + 2) == :space
    else => false
  }
}

fn is_part_of_amount(tokens: Tokens, at: Int) -> Bool {
  tokens.lower(at) is "only" | "rupees" | "rs" | "inr" | "cr" | "crs"
}

// The "Dr" of "₹1,250 MN Dr", or the "TO" of "RS. 1,250 MN TO THE BANK".
fn goes_on_from_amount(tokens: Tokens, at: Int) -> Bool {
  is_link = tokens.is_among(at, linking_words) and tokens.lower(at) is not "a" | "and"
  tokens.lower(at) == "dr" or is_link and tokens.is_in_capitals(at)
}
