// A currency in brackets, as in "Amount (Rs.)" or "(USD million)".
import ./currencies { is_other_currency, is_part_of_currency, names_other_rupees }
import ./money { Scale }
import ./tokens { Tokens }
import ./vocabulary { scale_abbreviated, scale_named, word_list }

pub data Unit { is_rupees: Bool, scale: Scale? }

// Its tokens, with the brackets, are those from `from` up to `to`.
pub data Heading { from: Int, to: Int, unit: Unit, scale_at: Int? }

const fillers = word_list("""
  . , : - all amount amounts are figures in indian of otherwise stated unless value values
  """)

const most_tokens = 14

pub fn headings_in(tokens: Tokens, from: Int, to: Int) -> List<Heading> {
  var headings = List<Heading>()
  for at in from..to {
    if heading_at(tokens, at) is some(heading) { headings.push(heading) }
  }

  headings
}

pub fn has_a_heading(tokens: Tokens) -> Bool {
  any at in 0..tokens.all.size { heading_at(tokens, at) is not none }
}

fn heading_at(tokens: Tokens, from: Int) -> Heading? {
  if not tokens.is_opening(from) { return none }
  var has_rupees = false, has_other = false
  var scale_at: Int? = none
  for at in from + 1..from + most_tokens {
    if tokens.starts_line(at) { break }
    if tokens.is_closing(at) and has_rupees != has_other {
      scale = scale_at.map(word => scale_of(tokens.lower(word))) else none
      return Heading { from, to: at + 1, unit: Unit { is_rupees: has_rupees, scale }, scale_at }
    }

    if is_other_currency(tokens, at) or names_other_rupees(tokens, at - 1) {
      has_other = true
    } else if tokens.kind(at) is :rupee_sign | :rupees {
      has_rupees = true
    } else if scale_of(tokens.lower(at)) is not none and scale_at is none {
      scale_at = at
    } else if not tokens.is_among(at, fillers) and not is_part_of_currency(tokens, at) {
      break
    }
  }

  none
}

pub fn scale_of(word: Str) -> Scale? {
  if scale_named(word) is some(scale) { scale } else { scale_abbreviated(word) }
}
