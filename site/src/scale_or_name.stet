// Tells whether the letters after a figure are its scale, or begin a name or number a list.
//
// Where they could begin a name, the figure decides. After one with commas they're a name, and
// after any other the page asks. Each of the four functions below has a part of that:
//
//                      with commas                 without
//     "K Rao"          is_abbreviated_scale: no    is_doubtful_letter
//     "MM Traders"     is_abbreviated_scale: no    is_doubtful_scale
//     "Crore-plus"     is_name_on_next_line        is_doubtful_scale
//
// They can't be asked all at once. Tokens need their meanings before dates and references can be
// found, and a doubt is raised only about what's left after that.
import ./brackets { opening_of }
import ./currencies { is_other_currency }
import ./money { Scale }
import ./numerals { Numeral }
import ./runs { longest_run }
import ./tokens { Tokens }
import ./vocabulary { linking_words, scale_abbreviated, scale_named }

// One letter is a scale in "₹5L", but not in "Flat 5L", "₹500 M/s Rao" or "₹500 K Rao". With no
// currency, nor are the letters in "57 mm", "Chennai 600001 TN" or "12 MN Road".
pub fn is_abbreviated_scale(tokens: Tokens, at: Int) -> Bool {
  word = tokens.lower(at)
  if not tokens.is_near(at) { return false }
  if word is "cr" | "crs" and could_count_crores(tokens, at) { return true }
  if tokens.kind(at - 1) != :numeral { return false }
  is_name = could_begin_name(tokens, at)
  if word.size == 1 { return tokens.follows_currency(at - 1) and not is_name }

  // "CR" stays a scale even after commas, since it has its own question.
  if is_name and follows_commas(tokens, at) and word != "cr" { return false }
  has_currency = tokens.follows_currency(at - 1)
    or is_other_currency(tokens, at - 2)
    or tokens.lower(at + 1) is "rupees" | "inr"
  is_address =
    tokens.as_written(at) == "TN" or tokens.is_plain_digits(at - 1) and has_initials_at(tokens, at)
  has_currency or not (word == "mm" or is_address)
}

// Whether a scale that begins a line is no part of the figure above, as with "Thousand Lights".
pub fn is_name_on_next_line(tokens: Tokens, at: Int) -> Bool {
  follows_commas(tokens, at) and could_begin_name(tokens, at)
}

// A letter that wasn't taken for a scale may still be one. "Rs. 5 L. Please" is five lakh, and
// "Rs. 500 K. Rao" is five hundred.
pub fn is_doubtful_letter(tokens: Tokens, at: Int) -> Bool {
  tokens.is_near_word(at)
    and tokens.kind(at - 1) == :numeral
    and tokens.follows_currency(at - 1)
    and not follows_commas(tokens, at)
    and tokens.lower(at + 1) != "/"
}

// What was taken for a scale may still be a firm's initials, as in "₹500 MM Traders".
pub fn is_doubtful_scale(tokens: Tokens, at: Int) -> Bool {
  tokens.kind(at) is :scale(_) and could_begin_name(tokens, at)
}

fn follows_commas(tokens: Tokens, at: Int) -> Bool { tokens.lower(at - 1).has(',') }

// Whether a number such as "20 lakh" ends just before this token. A crore can't multiply one that
// has a crore or a million in it.
fn could_count_crores(tokens: Tokens, end: Int) -> Bool {
  last = if tokens.lower(end - 1) == "-" and tokens.is_glued(end - 1) { end - 2 } else { end - 1 }
  if tokens.kind(last) is not :scale(:thousand | :lakh) | :hundred { return false }
  for at in reverse last - longest_run..last {
    is_joint = tokens.lower(at) is "-" | "," | "and" | "&" and tokens.kind(at + 1) is :number(_)
    if tokens.term(at) is none and not is_joint or not tokens.is_near(at + 1) { break }
    if tokens.kind(at) is :scale(scale) and scale is not :thousand | :lakh { return false }
  }

  true
}

// As in "₹500 K Rao", "₹500 MM Traders", "₹500 m-wallet" or "a) ₹500 b) ₹600". A scale that's
// spelled out does so only on a new line, as "Thousand Lights" may.
fn could_begin_name(tokens: Tokens, at: Int) -> Bool {
  if tokens.is_glued(at) or tokens.kind(at - 1) != :numeral { return false }
  if scale_named(tokens.lower(at)) is not none {
    return tokens.starts_line(at)
      and tokens.has_capital(at)
      and (is_before_name(tokens, at) or is_hyphenated(tokens, at))
  }

  if follows_lakhs(tokens, at) and is_before_more(tokens, at) { return true }
  if tokens.lower(at).size == 1 {
    return has_initials_at(tokens, at)
      or is_before_mark(tokens, at)
      or is_hyphenated(tokens, at)
      or could_number_a_list(tokens, at)
  }

  tokens.is_in_capitals(at)
    and (is_before_name(tokens, at) and not goes_on_from_amount(tokens, at + 1)
      or is_hyphenated(tokens, at))
}

// Only crores are often counted in lakhs, so after such a figure it takes less to show a name.
fn follows_lakhs(tokens: Tokens, at: Int) -> Bool {
  (Numeral.read(tokens.lower(at - 1))?.whole else 0) >= Scale.lakh.rupees
    and scale_abbreviated(tokens.lower(at)) != :crore
}

// As in "mm-wave", "Bn Rao", "BN. Rao" or "MM traders", but not "MN in March".
fn is_before_more(tokens: Tokens, at: Int) -> Bool {
  next = at + 1
  is_before_noun = tokens.is_near_noun(next) and not is_part_of_amount(tokens, next)
  is_before_point = tokens.lower(next) == "." and tokens.is_near(next + 1)
  is_hyphenated(tokens, at)
    or tokens.has_capital(at) and is_before_name(tokens, at)
    or tokens.is_in_capitals(at) and (is_before_noun or is_before_point)
}

// Capitals that stand apart, before an "&" or a word with a capital.
fn has_initials_at(tokens: Tokens, at: Int) -> Bool {
  not tokens.is_glued(at) and tokens.is_in_capitals(at) and is_before_name(tokens, at)
}

fn is_before_name(tokens: Tokens, at: Int) -> Bool {
  tokens.is_near(at + 1)
    and (tokens.lower(at + 1) == "&" or tokens.has_capital(at + 1))
    and not is_part_of_amount(tokens, at + 1)
}

fn is_hyphenated(tokens: Tokens, at: Int) -> Bool {
  word = tokens.lower(at + 2)
  tokens.lower(at + 1) == "-"
    and tokens.is_glued(at + 1)
    and tokens.is_glued(at + 2)
    and word.get(0) is some('a'..='z')
    and not is_part_of_amount(tokens, at + 2)
}

fn is_before_mark(tokens: Tokens, at: Int) -> Bool {
  tokens.lower(at + 1) is "/" | "." and tokens.is_near_word(at + 2)
}

// The bracket of "(₹1,250 M)" closes another, and the point of "₹1,250 M." ends a sentence.
fn could_number_a_list(tokens: Tokens, at: Int) -> Bool {
  match tokens.lower(at + 1) {
    ")" => opening_of(tokens, at + 1, within: :paragraph) is none
    "." => not tokens.has_capital(at) and tokens.gap(at + 2) == :space
    else => false
  }
}

fn is_part_of_amount(tokens: Tokens, at: Int) -> Bool {
  tokens.lower(at) is "only" | "rupees" | "rs" | "inr" | "cr" | "crs"
}

// The "Dr" of "₹1,250 MN Dr", or the "TO" of "RS. 1,250 MN TO THE BANK".
fn goes_on_from_amount(tokens: Tokens, at: Int) -> Bool {
  is_link = tokens.is_among(at, linking_words) and tokens.lower(at) is not "a" | "and"
  tokens.lower(at) == "dr" or is_link and tokens.is_in_capitals(at)
}
