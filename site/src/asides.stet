// Numbers that aren't rupees, which the page shows but never treats as money.
import ./dates { date_end }
import ./references { is_label_before_dash, reference_end }
import ./spans { Span }
import ./tokens { Tokens }

pub table AsideKind | label: Str {
  reference         | "Reference"
  date              | "Date"
  foreign           | "Other currency"
  rate              | "Rate"
  count             | "Count"
}

pub data Aside { span: Span, kind: AsideKind }

// Blanks out the dates and references, so that whatever reads amounts afterward can't see them.
// `row_amounts` has the positions of any numbers that only look like references.
pub fn shield(edit tokens: Tokens, row_amounts: Set<Int> = Set()) -> List<Aside> {
  claim tokens.has_places_of(old tokens)
  claim every aside in result { tokens.hides(aside.span) }

  var asides = List<Aside>(), at = 0
  while at < tokens.all.size {
    if tokens.kind(at) == :symbol or is_label_before_dash(tokens, at) {
      at += 1
    } else if aside_at(tokens, at) is some((kind, end))
        and not (kind == :reference and end == at + 1 and row_amounts.has(at)) {
      asides.push(Aside { span: tokens.span(at, end), kind })
      tokens.blank_out(at, end)
      at = end
    } else {
      at = tokens.cluster_end(at)
    }
  }

  asides
}

fn aside_at(tokens: Tokens, at: Int) -> (AsideKind, Int)? {
  proved require 0 <= at < tokens.all.size
  claim if result is some((_, end)) { at < end <= tokens.all.size }

  reference = reference_end(tokens, at)
  if date_end(tokens, at) is some(end) and end >= (reference else end) {
    return (AsideKind.date, end)
  }

  (AsideKind.reference, try reference)
}
