// Ways of writing in which the plain reading could be far too large or too small.
import ./currencies { is_before_other_currency }
import ./finding { Found }
import ./mentions { Mention }
import ./phrases { Phrase, Term }
import ./spans { Span }
import ./tokens { Tokens }
import ./wordings { Wording }

// In paise. The ₹5,000 of "₹5,000 to 2 crore" is too many to be a count of crores.
const most_falling_count = 1_000_00

// On a statement, "₹500 Cr" and "₹5,000.00 Cr" are credits. No balance is written "₹2.5 Cr".
pub fn could_mean_credit(tokens: Tokens, found: Found) -> Bool {
  parts = tokens.all[found.wording.number..found.wording.unit]
  mark = parts.find_where(token => token.lower.starts_with("cr")) else return false
  if parts[mark].lower != "cr" or parts[mark].kind != :scale(:crore) { return false }

  // "₹20 lakh Cr" may be either, but "2 lakh cr transactions" can't be a credit.
  if parts[mark - 1].kind != :numeral { return found.subject == :rupees }
  figure = parts[mark - 1].lower
  is_like_a_balance = found.subject == :rupees and (figure.cut('.').1?.size else 2) == 2

  // A long figure is doubted whatever its decimals. In lower case it's more often crore.
  longest_count = if parts[mark].span.of_text(tokens.text) == "cr" { "125.5" } else { "12.5" }
  is_like_a_balance or figure.size > longest_count.size
}

// In "₹2 to 3 crore", the crore probably covers the 2, which "₹2 to 30 million" would lose. This
// joins such ends into one amount to ask about.
pub fn as_range(tokens: Tokens, low: Found, high: Found) -> Found? {
  claim if result is some(range) {
    (range.wording.from, range.wording.to) == (low.wording.from, high.wording.to)
      and range.mention.span == Span { start: low.mention.span.start, end: high.mention.span.end }
  }

  // If either end is in another currency, so is the range.
  claim if result is some(range) and (low.subject == :foreign or high.subject == :foreign) {
    range.subject == :foreign
  }

  if not could_be_ends(tokens, low, high) { return none }
  terms = high.wording.phrase.rupees
  scale_at = try terms.find_where(term => term is :scale(_))
  high_count = Phrase { rupees: terms[..scale_at] }.value() catch _ { return none }
  low_count = try low.mention.value()

  // It may fall, as in "cut from ₹50 to 2 crore", but "₹500 and 2 crore" is two amounts.
  could_fall = low_count < most_falling_count
    and low.mention.shape.names_currency()
    and high.mention.shape.lead.is_empty()
    and tokens.lower(low.wording.to) != "and"
  if low_count == 0 or low_count >= high_count and not could_fall { return none }

  scale = scale_names(terms[scale_at..])
  span = Span { start: low.mention.span.start, end: high.mention.span.end }
  Found {
    wording: Wording { ..high.wording, from: low.wording.from },
    mention: Mention {
      ..high.mention,
      span,
      meaning: :unsure(:range(low.mention.span.size(), scale)),
    },
    subject: if low.subject == :foreign { :foreign } else { high.subject },
  }
}

// The scales that these terms begin with, such as "lakh crore".
fn scale_names(terms: [Term]) -> Text {
  var names = List<Str>()
  for term in terms {
    :scale(scale) = term else break
    names.push(scale.name)
  }

  names.join(" ")
}

fn could_be_ends(tokens: Tokens, low: Found, high: Found) -> Bool {
  (first, second) = (low.mention.shape, high.mention.shape)
  is_open = first.unit.is_empty() and first.tail.is_empty() and first.form != :short_form
  is_alike = (first.form == :words) == (second.form == :words)
  joint = if tokens.lower(low.wording.to) == "up" { low.wording.to + 1 } else { low.wording.to }
  if not is_open or not is_alike or high.wording.from != joint + 1 { return false }
  match tokens.lower(joint) {
    "and" => second.lead.is_empty() or tokens.lower(low.wording.from - 1) == "between"
    "to" | "upto" | "through" | "or" | "-" | "–" | "—" =>
      second.lead.is_empty() or not first.lead.is_empty()
    else => false
  }
}

// Neither "1/5 crore", "2·5 crore" nor ".5 crore" is five crore.
pub fn ends_a_fraction(tokens: Tokens, wording: Wording) -> Bool {
  sign = wording.number - 1
  tokens.is_glued(wording.number) and match tokens.lower(sign) {
    "/" | "·" | "'" => tokens.is_plain_digits(sign - 1)
    "." => tokens.kind(sign - 1) is :edge | :symbol
      or tokens.lower(sign - 1) == "₹"
      or not tokens.is_glued(sign)
    else => false
  }
}

// "₹1,250.000" comes to whole paise, but its point was probably typed for a comma.
pub fn has_point_for_comma(wording: Wording) -> Bool {
  wording.phrase.rupees is [:digits(numeral)] and numeral.places == 3 and numeral.fraction % 10 == 0
}

// The last number of "₹5 lakh 2 working days" or "five lakh, two day limit" may be rupees, or may
// go with the words after it.
pub fn could_end_in_a_count(tokens: Tokens, wording: Wording) -> Bool {
  is_before_noun = wording.to == wording.unit
    and tokens.is_near_noun(wording.to)
    and not is_before_other_currency(tokens, wording.to)
  parts = tokens.all[wording.number..wording.unit]
  scale = parts.find_last_where(token => token.kind is :scale(_) | :hundred) else return false
  next = parts.get(scale + 1) else return false
  is_before_noun and (next.kind == :numeral or next.lower == ",")
}
