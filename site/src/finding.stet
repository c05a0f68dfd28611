// Goes through a letter and picks out every number that isn't a date or a reference.
import ./ambiguities {
  as_range, could_end_in_a_count, could_mean_credit, ends_a_fraction, has_point_for_comma,
}
import ./brackets { opening_of }
import ./covers { Cover, Covers }
import ./foreign_ranges { ends_a_foreign_range }
import ./labels { form_label_before, is_within_reach }
import ./mentions { Mention }
import ./only_brackets { Comparison, comparison_for }
import ./pairing { is_announced, joining_words }
import ./remarks { bracket_after_remark }
import ./scale_or_name { is_doubtful_scale }
import ./subjects { Subject, subject_of }
import ./tokens { Tokens }
import ./whole_words { is_alone_in }
import ./wordings { Wording, wording_at }

pub data Found {
  wording: Wording,
  mention: Mention,
  subject: Subject,
  // The position of its figure's first token, if it's in a bracket that ends in "Only" directly
  // after one.
  figure_token: Int? = none,
}

pub spec fn Found.is_shown_in(self, tokens: Tokens) -> Bool {
  @wording.is_shown_in(tokens)
    and @mention.span.start == tokens.all[@wording.from].span.start
    and @mention.span.end == tokens.all[@wording.to - 1].span.end
}

pub fn Found.could_be_rupees(self) -> Bool {
  @subject is not :foreign | :rate | :count | :column | :year
}

pub spec fn are_in_order(numbers: [Found]) -> Bool {
  every later, found in numbers {
    found.mention.span.start < found.mention.span.end
      and every earlier in 0..later { numbers[earlier].mention.span.is_before(found.mention.span) }
  }
}

pub fn find_numbers(tokens: Tokens, covers: Covers = Map()) -> List<Found> {
  claim every found in result { found.is_shown_in(tokens) }
  claim are_in_order(result)

  var numbers = List<Found>(), at = 0
  while at < tokens.all.size {
    invariant every found in numbers { found.is_shown_in(tokens) and found.wording.to <= at }

    wording = wording_at(tokens, at) else {
      at += 1
      continue
    }

    add(edit numbers, tokens, Found(tokens, wording, covers.get(at)))
    at = wording.to
  }

  // A bracket can be judged only once all that's in it has been found.
  for figure in 0..numbers.size { compare_bracket(edit numbers, tokens, figure) }

  numbers
}

// Ties the amount in a bracket that ends in "Only" to the figure before it. If that isn't the
// bracket's only number, all of them are put in doubt.
fn compare_bracket(edit numbers: List<Found>, tokens: Tokens, figure: Int) {
  claim numbers.size == (old numbers).size and every at, found in numbers {
    found.wording == (old numbers)[at].wording
      and found.mention.span == (old numbers)[at].mention.span
  }

  Comparison { bracket, amount, end } = comparison_for(tokens, numbers, figure) else return
  numbers[amount].subject = :rupees
  numbers[amount].figure_token = numbers[figure].wording.from
  if is_alone_in(tokens, numbers[amount], bracket) { return }
  for inside in figure + 1..end {
    if numbers[inside].could_be_rupees() { numbers[inside].mention.doubt_as_unread() }
  }
}

fn Found.new(tokens: Tokens, wording: Wording, cover: Cover?) -> Found {
  proved require wording.is_shown_in(tokens)
  claim result.wording == wording and result.is_shown_in(tokens)

  scale = if cover is some(:unit(unit)) { unit.scale } else { none }
  var mention = Mention(tokens, wording, scale)
  is_unclear = ends_a_fraction(tokens, wording)
    or has_point_for_comma(wording) and scale is none
    or could_end_in_a_count(tokens, wording)
    or is_doubtful_scale(tokens, wording.to - 1)
  if is_unclear {
    mention.meaning = :unsure(:flaw(:garbled))
  } else if wording.is_cut_short {
    mention.doubt_as_unread()
  }

  subject: Subject = match cover {
    some(:unit(unit)) => if unit.is_rupees { :rupees } else { :foreign }
    some(:column) => :column
    some(:year) => :year
    none => subject_of(tokens, wording, mention)
  }

  Found { wording, mention, subject }
}

fn add(edit numbers: List<Found>, tokens: Tokens, take found: Found) {
  proved require found.is_shown_in(tokens) and are_in_order(numbers)
  proved require every other in numbers {
    other.is_shown_in(tokens) and other.wording.to <= found.wording.from
  }

  claim every other in numbers {
    other.is_shown_in(tokens) and other.wording.to <= found.wording.to
  }

  claim are_in_order(numbers)

  is_foreign = spells_out_foreign(tokens, numbers, found)
    or numbers.last() is some(previous) and repeats_foreign(tokens, previous, found)
    or ends_a_foreign_range(tokens, numbers, found)
  if is_foreign { found.subject = :foreign }
  if could_mean_credit(tokens, found) { found.mention.meaning = :unsure(:crore_or_credit) }
  if numbers.last() is some(previous) and as_range(tokens, previous, found) is some(range) {
    found = range
    _ = numbers.pop()
  }

  numbers.push(found)
}

// The words in "USD 2,000,000 (Two Million Only)" are dollars too, even after a "per month".
fn spells_out_foreign(tokens: Tokens, earlier: [Found], found: Found) -> Bool {
  bracket = found.wording.from - 1
  could_be_foreign = tokens.lower(bracket) == "("
    and not found.mention.shape.names_currency()
    and found.mention.shape.form == :words
    and found.mention.style != :indian
  if not could_be_foreign { return false }

  // A remark may have numbers in it, but no sum.
  remark = opening_of(tokens, bracket - 1) else bracket
  sum = earlier.last_where(
    other => other.wording.from < remark or other.subject is :rupees | :foreign
  ) else return false
  is_after_remark = tokens.kind(found.wording.to - 1) == :only
    and bracket_after_remark(tokens, sum.wording.to) == bracket
  sum.subject == :foreign and (sum.wording.to == bracket or is_after_remark)
}

// So is the same number in its other form, in brackets or after a label, whatever it's called
// there.
pub fn repeats_foreign(tokens: Tokens, previous: Found, found: Found) -> Bool {
  is_same_sum = previous.subject == :foreign
    and not found.mention.shape.names_currency()
    and found.mention.shape.form != previous.mention.shape.form
    and found.mention.value() == previous.mention.value()
  if not is_same_sum { return false }

  (from, to) = (previous.wording.to, found.wording.from)
  is_bracketed = joining_words(tokens, previous, found) is not none
    and tokens.all[from..to].last_where(token => token.lower is "(" | ")")?.lower == "("
  is_labelled =
    form_label_before(tokens, to) is some(label) and is_within_reach(tokens, from, label)
  is_bracketed or is_labelled or is_announced(tokens, previous, found)
}
