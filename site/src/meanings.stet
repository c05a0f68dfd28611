// Gives a letter's tokens their meanings, as numbers, scales, currencies and the like.
import ./broken_figures { join_broken_figures }
import ./scale_or_name { is_abbreviated_scale }
import ./tokens { Kind, Tokens }
import ./vocabulary { number_named, scale_abbreviated, scale_named }

// The tokens that every rule reads.
pub fn tokens_of(text: Str) -> Tokens {
  claim result.text == text

  var tokens = Tokens(text)
  find_meanings(edit tokens)
  join_broken_figures(edit tokens)
  marks = marks_after_rupees(tokens)
  if not marks.is_empty() {
    tokens.drop(marks)

    // Only now does the "L" of "Rupees: 5L" follow a rupee figure.
    find_meanings(edit tokens)
  }

  tokens
}

fn find_meanings(edit tokens: Tokens) {
  claim tokens.text == old tokens.text

  for at in 0..tokens.all.size {
    if meaning(tokens, at) is some(kind) { tokens.set_kind(at, kind) }
  }
}

fn meaning(tokens: Tokens, at: Int) -> Kind? {
  claim result != :shielded

  word = tokens.lower(at)
  if number_named(word) is some(number) { return :number(number) }
  if scale_named(word) is some(scale) { return :scale(scale) }
  if scale_abbreviated(word) is some(scale) and is_abbreviated_scale(tokens, at) {
    return :scale(scale)
  }

  match word {
    "hundred" => :hundred
    "half" | "½" => :half
    "₹" | "₨" | "rs" | "inr" => :rupee_sign
    // "Re. 1" is one rupee, but "Re. 4471" is a subject line.
    "re" if tokens.lower(at + 1) == "." and tokens.lower(at + 2) is "1" | "1.00" => :rupee_sign
    "rupee" | "rupees" => :rupees
    "paisa" | "paise" => :paise
    "only" => :only
    else => none
  }
}

// "Rupees: Five", "Rupees:- Five" and "(Rupees - Five" read as if their marks were a space, so no
// other rule has to allow for them. The colon in "five lakh rupees: ..." stays, as it ends a
// clause.
fn marks_after_rupees(tokens: Tokens) -> List<Int> {
  var marks = List<Int>()
  for at in 0..tokens.all.size - 1 {
    if tokens.kind(at - 1) != :rupees { continue }
    is_minus =
      not tokens.is_glued(at) and tokens.is_glued(at + 1) and tokens.kind(at + 1) == :numeral
    is_parting_dash = tokens.is_dash(at) and tokens.is_opening(at - 2) and not is_minus
    if tokens.lower(at) != ":" and not is_parting_dash { continue }
    if tokens.as_written(at - 1) is "rupees" | "rupee" and tokens.term(at - 2) is not none {
      continue
    }

    marks.push(at)
    if tokens.is_dash_after_colon(at + 1) { marks.push(at + 1) }
  }

  marks
}
