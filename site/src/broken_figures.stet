// "Rs. 12, 50, 000" becomes one numeral that makes no sense, so that it's asked about. In pieces,
// it would be twelve rupees and a reference.
import ./numerals { has_sound_commas }
import ./tokens { Tokens }

// The largest amount has seven commas.
const most_groups = 7

pub fn join_broken_figures(edit tokens: Tokens) {
  claim tokens.text == old tokens.text

  var at = 0
  while at < tokens.all.size {
    if broken_figure_end(tokens, at) is some(end) { tokens.join(at, end) }
    at += 1
  }
}

// The pieces count as one figure if they would be a sound one with commas between them.
fn broken_figure_end(tokens: Tokens, from: Int) -> Int? {
  claim if result is some(end) {
    0 <= from < end <= tokens.all.size and tokens.kind(from) == :numeral
  }

  if tokens.kind(from) != :numeral { return none }
  marks = if tokens.is_dash_after_colon(from - 1) { from - 2 } else { from - 1 }
  has_currency =
    tokens.follows_currency(if tokens.lower(marks) is ":" | "-" | "−" { marks } else { from })
  if has_currency and has_marked_paise(tokens, from) { return from + 3 }
  var figure = Text(tokens.lower(from)), at = from + 1, has_zeros = false
  var end: Int? = none
  for _ in 0..most_groups {
    next = if tokens.lower(at) is "," | "'" | "’" and tokens.is_near(at) { at + 1 } else { at }
    if tokens.kind(next) != :numeral or not tokens.is_near(next) or figure.has('.') { break }
    figure.add(",{tokens.lower(next)}")
    has_zeros = has_zeros or tokens.lower(next).starts_with("0")
    at = next + 1

    // With no currency before it, "March 5, 250 rupees" has to stay two numbers.
    is_money = has_currency or has_zeros and tokens.is_unit(at)
    if is_money and has_sound_commas(figure) { end = at }
  }

  end
}

// As in "5,00,000=50" or "5,00,000-00", but not "5,000/12 months" or "50,000-10 lakh".
fn has_marked_paise(tokens: Tokens, at: Int) -> Bool {
  is_mark = tokens.lower(at + 1) is "=" | "-"
    or tokens.lower(at + 1) == "/" and tokens.lower(at + 2) == "00"
  is_mark
    and tokens.lower(at).has(',')
    and tokens.is_glued(at + 1)
    and tokens.is_glued(at + 2)
    and tokens.is_plain_digits(at + 2)
    and tokens.lower(at + 2).size == 2
    and tokens.kind(at + 3) is not :scale(_)
}
