// Marks slips such as "Five Lakh Fivty Thousand", so that the page asks about the whole amount, and
// doesn't read just the part before the slip.
import unicode
import ./scale_or_name { is_doubtful_letter }
import ./tokens { Tokens }
import ./vocabulary { number_words, scale_words }
import ./whole_words { formal_words_end }

pub fn mark_misspellings(edit tokens: Tokens) {
  claim tokens.hides_the_same_as(old tokens)

  for at in 0..tokens.all.size {
    if is_slip(tokens, at) or is_unread_number_word(tokens, at) { tokens.mark_misspelt(at) }
    end = formal_words_end(tokens, at) else continue
    for inside in at..end {
      if is_unknown(tokens, inside) { tokens.mark_misspelt(inside) }
    }
  }
}

fn is_unknown(tokens: Tokens, at: Int) -> Bool {
  is_zero_paise = tokens.lower(at) is "no" | "nil" and tokens.kind(at + 1) == :paise
  tokens.is_noun(at) and not is_zero_paise
}

// These aren't read, and "two point five crore" mustn't pass for five crore.
fn is_unread_number_word(tokens: Tokens, at: Int) -> Bool {
  match tokens.lower(at) {
    "point" =>
      tokens.kind(at + 1) is :number(_) or tokens.is_count(at - 1) and tokens.is_count(at + 1)
    "quarter" | "quarters" => tokens.kind(at + 1) is :scale(_)
    "arab" | "kharab" | "¼" | "¾" => tokens.is_count(at - 1)
    "k" | "l" | "m" | "b" => is_doubtful_letter(tokens, at)
    _ if tokens.kind(at) == :symbol => follows_in_other_digits(tokens, at)
    else => tokens.kind(at) == :word and is_run_together(tokens.lower(at))
  }
}

// As in "Five Lakh ५०".
fn follows_in_other_digits(tokens: Tokens, at: Int) -> Bool {
  tokens.lower(at).size > 1
    and tokens.is_near(at)
    and tokens.term(at - 1) is not none
    and tokens.lower(at).char_list().all(unicode.is_digit)
}

// As in "twentyfive", "fiftythousand" or "lakhand".
fn is_run_together(word: Str) -> Bool {
  number_words.any(first => word.strip_prefix(first) is some(rest) and is_amount_ending(rest))
    or word.strip_prefix("and") is some(rest) and is_amount_ending(rest)
}

fn is_amount_ending(word: Str) -> Bool {
  word is "and" | "paisa" or number_words.any(name => name == word)
}

// The shorter and commoner a word could be, the more its neighbors have to look like an amount.
fn is_slip(tokens: Tokens, at: Int) -> Bool {
  (has_before, has_after) = (is_amount_word(tokens, at, -1), is_amount_word(tokens, at, 1))
  if not (has_before or has_after) or not is_unknown(tokens, at) { return false }
  word = tokens.lower(at)
  if tokens.is_count(at - 1) and scale_words.any(name => is_one_slip_from(word, name)) {
    return true
  }

  is_inside =
    (has_before or tokens.lower(at - 1) == "(") and (has_after or tokens.lower(at + 1) == ")")
  (is_inside or has_after and word.size > 4)
    and number_words.any(name => is_one_slip_from(word, name))
}

fn is_amount_word(tokens: Tokens, from: Int, step: Int) -> Bool {
  at = if tokens.lower(from + step) == "-" { from + 2 * step } else { from + step }
  match tokens.kind(at) {
    :numeral | :rupee_sign => step < 0
    :word | :symbol | :shielded | :edge => false
    else => true
  }
}

// Whether one letter after the first was added, dropped, changed or swapped with the next.
fn is_one_slip_from(word: Str, name: Str) -> Bool {
  head = word.common_prefix(name).size
  tail = word[head..].common_suffix(name[head..]).size
  (typed, meant) = (word.bytes[head..word.size - tail], name.bytes[head..name.size - tail])
  head > 0
    and (typed.size <= 1 and meant.size <= 1 or typed.size == 2 and typed.reversed() == meant)
}

expect is_one_slip_from(each("fourty", "fory", "forti", "froty"), "forty")
expect not is_one_slip_from(each("sorty", "fort knox", "fifty"), "forty")
