// A bracket that ends in "Only", directly after a rupee figure, is compared with that figure if it
// holds a rupee amount, whatever else it says.
import ./brackets { closing_of }
import ./currencies { is_other_currency }
import ./finding { Found }
import ./pairing { fills_brackets }
import ./tokens { Tokens }
import ./whole_words { is_before_unknown_word }

// The positions of its opening bracket and of its "Only".
pub data Bracket { opening: Int, only: Int }

// The bracket holds the numbers after its figure, up to `end`. `amount` is the one to compare.
pub data Comparison { bracket: Bracket, amount: Int, end: Int }

pub fn comparison_for(tokens: Tokens, numbers: [Found], figure: Int) -> Comparison? {
  if not could_be_figure(numbers[figure]) { return none }
  bracket = try bracket_after(tokens, numbers[figure].wording.to)
  end = numbers.partition_point(found => found.wording.from < bracket.only)
  inside = numbers[figure + 1..end]
  offset = try inside.find_where(found => is_amount_for(tokens, numbers[figure], found, bracket))
  Comparison { bracket, amount: figure + 1 + offset, end }
}

// Whether such a bracket, which seems to hold rupees, comes after the figure that ends here. This
// can be asked before any number has been read.
pub fn is_before_rupees_only(tokens: Tokens, end: Int) -> Bool {
  bracket = bracket_after(tokens, end) else return false
  inside = tokens.all[bracket.opening + 1..bracket.only]
  has_unit = inside.any(token => token.kind is :rupee_sign | :rupees | :scale(_))
  (inside.first()?.kind is some(:number(_)) or has_unit)
    and inside.any(token => token.kind is :number(_) | :numeral)
    and not has_other_currency(tokens, bracket)
}

fn could_be_figure(found: Found) -> Bool {
  found.mention.shape.form != :words and found.subject is :rupees | :labelled_digits | :maybe_rupees
}

fn bracket_after(tokens: Tokens, end: Int) -> Bracket? {
  opening = if tokens.is_opening(end) { end } else { tokens.after_debit_or_credit(end) }
  if tokens.gap(opening) == :paragraph { return none }
  var last = (try closing_of(tokens, opening, within: :paragraph)) - 1
  while tokens.lower(last) is "." | "," | "/" | "-" | "*" { last -= 1 }

  if tokens.kind(last) == :only { Bracket { opening, only: last } } else { none }
}

fn is_amount_for(tokens: Tokens, figure: Found, found: Found, bracket: Bracket) -> Bool {
  is_words = found.mention.shape.form == :words

  // Digits in the next column or on the next line may be a negative row. With no currency, two
  // figures may be any two numbers.
  if not is_words and (not tokens.is_near(bracket.opening) or figure.subject == :maybe_rupees) {
    return false
  }

  if found.subject == :rupees { return true }
  if not found.could_be_rupees() or figure.subject == :maybe_rupees { return false }
  not has_other_currency(tokens, bracket)
    and (follows_rupees(tokens, found) or is_words and is_like_a_sum(tokens, found, bracket))
}

// As in "(Rs. = Five Hundred Only)".
fn follows_rupees(tokens: Tokens, found: Found) -> Bool {
  at = tokens.all[..found.wording.from].find_last_where(token => token.kind != :symbol)
  tokens.kind(at else -1) is :rupee_sign | :rupees
}

// As in "(being Five Hundred Only)", but not "(for clause five only)" or "(two hundred shops
// only)".
fn is_like_a_sum(tokens: Tokens, words: Found, bracket: Bracket) -> Bool {
  (from, to) = (words.wording.from, words.wording.to)
  from == bracket.opening + 1 and fills_brackets(tokens, words)
    or words.wording.phrase.rupees.any(term => term is :hundred | :scale(_))
      and not is_before_unknown_word(tokens, words.wording)
      and tokens.lower(to) != "-"
}

fn has_other_currency(tokens: Tokens, bracket: Bracket) -> Bool {
  any at in bracket.opening..bracket.only { is_other_currency(tokens, at) }
}
