// Steps over the number or letter that begins a line of a list.
//
// A row's label only has to be found, so almost anything that could number a line is stepped over.
// Twin labels are compared word for word, and a number that's stepped over no longer tells two of
// them apart. So there it has to be short and have its mark.
import ./currencies { is_other_currency }
import ./tokens { Tokens }

// Steps over a bullet, and a "7.", "(b)", "101", "7.1" or "a:". The line ends at `to`.
pub fn row_label_start(tokens: Tokens, from: Int, to: Int) -> Int {
  at = after_symbols(tokens, from, to)
  next = after_symbols(tokens, min(at + 1, to), to)
  if next == to or tokens.is_debit_or_credit(next) { return at }

  // "01" has been set aside as a reference.
  (whole, part) = tokens.as_written(at).cut('.')
  is_numbered = if whole.parse_digits(10) is not none {
    is_before_label =
      tokens.kind(next) is :word | :misspelt | :shielded and not is_other_currency(tokens, next)
    is_marked = not tokens.is_opening(at - 1) and has_list_mark(tokens, at)
    whole.size <= 3 and (part?.size else 0) <= 1 and (is_before_label or is_marked)
  } else {
    is_list_letter(tokens, at) and (next > at + 1 or not tokens.is_near(next))
  }

  if is_numbered { next } else { at }
}

// Steps over just a "7." or a "(b)", of two digits at most, and only at the start of a line.
pub fn twin_label_start(tokens: Tokens, from: Int) -> Int {
  at = if tokens.is_opening(from) { from + 1 } else { from }
  is_number = tokens.is_plain_digits(at) and tokens.lower(at).size <= 2
    or tokens.kind(at) == :word and is_list_letter(tokens, at)
  if tokens.starts_line(from) and is_number and has_list_mark(tokens, at) { at + 2 } else { from }
}

// The point of "7." or the bracket of "b)".
pub fn has_list_mark(tokens: Tokens, number: Int) -> Bool { tokens.lower(number + 1) is "." | ")" }

// One letter, or a Roman numeral.
fn is_list_letter(tokens: Tokens, at: Int) -> Bool {
  letters = tokens.as_written(at)
  letters.size == 1 or letters.bytes.all(byte => byte.lower_ascii() is 'i' | 'v' | 'x')
}

pub fn after_symbols(tokens: Tokens, from: Int, to: Int) -> Int {
  var at = from
  while at < to and tokens.kind(at) == :symbol { at += 1 }

  at
}
