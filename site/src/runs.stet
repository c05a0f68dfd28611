// Finds how far a number goes on, as in "two crore, fifty lakh and five".
import ./phrases { Term }
import ./scale_or_name { is_name_on_next_line }
import ./tokens { Tokens }

// The longest amount takes 26 words, so a run of this many is nonsense however it goes on.
pub const longest_run = 40

// The positions of the tokens that make up the number at `from`, without its commas and "and"s.
pub fn number_run(tokens: Tokens, from: Int) -> List<Int> {
  proved require tokens.shows(from, from + 1)
  claim is_run(tokens, from, result)

  var run: List<Int> = [from]
  while run.size < longest_run and next_part(tokens, from, run[run.size - 1]) is some(next) {
    run.push(next)
  }

  run
}

// No date or reference comes between `from` and any part of the run.
pub spec fn is_run(tokens: Tokens, from: Int, run: [Int]) -> Bool {
  run.size > 0 and every at in run { from <= at and tokens.shows(from, at + 1) }
}

pub fn terms_of(tokens: Tokens, run: [Int]) -> List<Term> {
  var terms = List<Term>()
  for at in run {
    // "A lakh" and "Rupees Hundred" leave out their one.
    if terms.is_empty() and tokens.kind(at) is :hundred | :scale(_) { terms.push(:word(1)) }
    if tokens.term(at) is some(term) { terms.push(term) }
  }

  terms
}

// Whether a comma or an "and" comes just before this token, so that a new amount could start there.
pub fn follows_joint(tokens: Tokens, at: Int) -> Bool { tokens.lower(at - 1) is "," | "and" | "&" }

fn next_part(tokens: Tokens, first: Int, last: Int) -> Int? {
  proved require tokens.shows(last, last + 1)
  claim if result is some(next) { last < next and tokens.shows(last, next + 1) }

  at = after_joints(tokens, last)
  if not every each in last + 1..=at { can_span_gap(tokens, first, each) } { return none }
  is_after_scale = tokens.kind(last) is :scale(_) | :hundred | :misspelt
  goes_on = match tokens.kind(at) {
    :numeral if tokens.is_hundredths(at) => false
    :numeral =>
      at == last + 1 and tokens.is_near(at) and (is_after_scale or is_digit_group(tokens, at))
    // "₹5 lakh and two thousand" changes from digits to words, so it's two things.
    :number(_) if follows_joint(tokens, at) => is_after_scale and tokens.kind(first) != :numeral
    :number(_) => tokens.kind(last) != :numeral
    :scale(_) | :hundred => not follows_joint(tokens, at)
    :half => tokens.lower(at - 1) == "a"
      or tokens.lower(at) == "½"
      or tokens.lower(at - 1) == "and" and tokens.kind(at + 1) is :scale(_)
    :misspelt => true
    else => false
  }

  if goes_on { at } else { none }
}

fn after_joints(tokens: Tokens, last: Int) -> Int {
  var at = last + 1
  if tokens.lower(at) == "-" and tokens.is_glued(at) { return at + 1 }
  if tokens.lower(at) == "," { at += 1 }
  if tokens.lower(at) is "and" | "&" { at += 1 }
  if tokens.lower(at) == "a" and (tokens.kind(last) == :half or tokens.kind(at + 1) == :half) {
    at += 1
  }

  at
}

// Words may wrap on to the next line, but not if they began their own, as they do in a list.
fn can_span_gap(tokens: Tokens, first: Int, at: Int) -> Bool {
  if tokens.gap(at) != :line { return tokens.is_near(at) }
  if tokens.kind(at) is :scale(_) | :hundred { return not is_name_on_next_line(tokens, at) }
  tokens.kind(first) != :numeral and not tokens.starts_line(first)
}

// "1 250 000" is kept in one piece, so that it's asked about and not read as one rupee.
fn is_digit_group(tokens: Tokens, at: Int) -> Bool {
  (whole, _) = tokens.lower(at).cut('.')
  is_group = whole.size == 3 or whole.size == 2 and tokens.kind(at + 1) == :numeral
  is_group and tokens.is_plain_digits(at - 1) and tokens.lower(at - 1).size <= 3
}
