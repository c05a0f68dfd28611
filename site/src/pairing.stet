// Decides which neighbors are different ways of writing one amount.
import ./currencies { is_other_currency }
import ./dates { follows_date_label }
import ./entries { Entry, follow_the_letter }
import ./finding { Found, are_in_order }
import ./labels { amount_labels, form_label_before, is_within_reach }
import ./references { follows_reference_label }
import ./remarks { bracket_after_remark }
import ./subjects { counts_nothing }
import ./tokens { Token, Tokens }
import ./twin_labels { find_twins }
import ./wordings { Wording }

// How firmly the text between two amounts ties them together, from the weakest up.
type Bond = loose | adjacent | announced | bracketed

const plain_announcements: List<Text> = [
  "i e", "ie", "that is", "viz", "say", "words", "in words", "figures", "in figures",
]

const announcements = plain_announcements
  + amount_labels.map(label => "{label} in words")
  + amount_labels.map(label => "{label} in figures")

const longest_joiner = 10

pub fn pair_up(tokens: Tokens, numbers: [Found]) -> List<Entry> {
  // Every rupee amount that was found is listed, once and in the letter's order.
  claim every found in numbers { is_kept(found, result) }
  claim if are_in_order(numbers) { follow_the_letter(result) }

  // Nothing is made up, and no other currency, rate or count is listed, even as half of a pair.
  claim every entry in result { is_made_of(entry, numbers) }

  groups = grouped_by(first_forms(tokens, numbers))
  var entries = List<Entry>()
  for at, group in groups {
    invariant every entry in entries {
      any done in 0..at { lists(entry, groups[done], numbers) }
    }

    invariant every done in 0..at {
      if groups[done].size > 1 or groups[done].size == 1 and numbers[done].subject == :rupees {
        any entry in entries { lists(entry, groups[done], numbers) }
      }
    }

    if group.size > 1 or group.size == 1 and numbers[at].subject == :rupees {
      entries.push(Entry { forms: group.map(member => numbers[member].mention) })
    }
  }

  entries
}

spec fn lists(entry: Entry, group: [Int], numbers: [Found]) -> Bool {
  entry.forms.size == group.size
    and every at, member in group { entry.forms[at] == numbers[member].mention }
}

// For each position, the positions of the numbers whose first form is there.
fn grouped_by(firsts: [Int]) -> List<List<Int>> {
  proved require every at, first in firsts { 0 <= first <= at and firsts[first] == first }
  claim result.size == firsts.size and every at, first in firsts { result[first].has(at) }
  claim every first, group in result {
    (group.is_empty() or group[0] == first) and every later, member in group {
      0 <= member < firsts.size
        and firsts[member] == first
        and every earlier in 0..later { group[earlier] < member }
    }
  }

  var groups = List.filled(firsts.size, List<Int>())
  for at, first in firsts { groups[first].push(at) }

  groups
}

// For each number, the position of its amount's first form. That's its own, unless it restates one.
fn first_forms(tokens: Tokens, numbers: [Found]) -> List<Int> {
  claim result.size == numbers.size and every at, first in result {
    first == at
      or 0 <= first < at
        and result[first] == first
        and numbers[at].could_be_rupees()
        and numbers[first].could_be_rupees()
  }

  // The numbers from `unpaired` up to `at` have no partner so far.
  var firsts = List.filled_by(numbers.size, at => at), unpaired = 0, at = 0
  twins = twin_of_each(tokens, numbers)
  while at < numbers.size {
    invariant every later in unpaired..numbers.size { firsts[later] == later }

    // Twins are one amount, together with any forms that either has on its own line.
    twin = twins[at]
    if twin is some(above) and above < at { firsts[at] = firsts[above] }
    (first, second) = pair_at(tokens, numbers, unpaired, at, has_twin: twin is not none) else {
      at += 1
      if twin is not none { unpaired = at }
      continue
    }

    last = third_form(tokens, numbers, first, second) else second
    firsts[second] = firsts[first]
    firsts[last] = firsts[first]
    at = last + 1
    unpaired = at
  }

  firsts
}

// For each number, the position of the one whose label is the twin of its own, if they can pair.
fn twin_of_each(tokens: Tokens, numbers: [Found]) -> List<Int?> {
  claim result.size == numbers.size
  claim every at, twin in result {
    if twin is some(other) {
      0 <= other < numbers.size
        and numbers[at].could_be_rupees()
        and numbers[other].could_be_rupees()
    }
  }

  var twins = List<Int?>.filled(numbers.size, none)
  for (above, below) in find_twins(tokens, numbers) {
    if could_be_halves(numbers[above], numbers[below])
        and not spells_something_else(tokens, numbers[below]) {
      twins[above] = below
      twins[below] = above
    }
  }

  twins
}

// The positions of the pair that this number ends or begins, if there is one.
fn pair_at(
  tokens: Tokens,
  numbers: [Found],
  unpaired: Int,
  at: Int,
  has_twin: Bool,
) -> (Int, Int)? {
  proved require 0 <= unpaired <= at < numbers.size
  claim if result is some((first, second)) {
    unpaired <= first <= at <= second < numbers.size
      and first < second
      and could_be_halves(numbers[first], numbers[second])
  }

  // A firmer bond with a later number wins, unless that number is this pair's third form.
  (bond, next) = bond_after(tokens, numbers, at)
  if not has_twin and partner_by_label(tokens, numbers[unpaired..at], numbers[at]) is some(offset) {
    first = unpaired + offset
    if bond != :bracketed or third_form(tokens, numbers, first, at) is not none {
      return (first, at)
    }
  }

  // A twin goes ahead of a number that's only beside this one, as any label does.
  if bond == :loose or has_twin and bond == :adjacent { return none }
  is_firmest = Int(bond) >= Int(bond_after(tokens, numbers, next).0)
  if is_firmest or third_form(tokens, numbers, at, next) is not none { (at, next) } else { none }
}

// The form that a pair lacks, if it comes in brackets after the pair.
fn third_form(tokens: Tokens, numbers: [Found], first: Int, second: Int) -> Int? {
  proved require 0 <= first < second < numbers.size
  claim if result is some(at) { second < at < numbers.size and numbers[at].could_be_rupees() }

  (bond, at) = bond_after(tokens, numbers, second)
  (one, other, third) = (numbers[first], numbers[second], try numbers.get(at))
  form = third.mention.shape.form
  if form == one.mention.shape.form or form == other.mention.shape.form { return none }
  if not could_be_halves(one, third) and not could_be_halves(other, third) { return none }
  if bond == :bracketed { return at }

  // The pair ends with its own closing bracket, if it has one.
  end = other.wording.to
  closing = try tokens.all[end..third.wording.from].find_where(
    token => token.is_opening() or token.is_closing()
  )
  if not tokens.is_closing(end + closing) { return none }
  pair = Found { ..other, wording: Wording { ..other.wording, to: end + closing + 1 } }
  if bond_between(tokens, pair, third) == :bracketed { at } else { none }
}

pub spec fn is_kept(found: Found, entries: [Entry]) -> Bool {
  found.subject != :rupees or any entry in entries { entry.has(found.mention) }
}

// A number that only might be money is listed only with another form.
pub spec fn is_made_of(entry: Entry, numbers: [Found]) -> Bool {
  every form in entry.forms {
    any found in numbers {
      found.mention == form
        and (found.subject == :rupees or entry.forms.size > 1 and found.could_be_rupees())
    }
  }
}

// A label that ends in "in words" or "in figures" refers to the last amount before it. Other
// numbers may come between them, even in the label itself, as in "Total with 18% GST in words".
fn partner_by_label(tokens: Tokens, unpaired: [Found], second: Found) -> Int? {
  claim if result is some(at) {
    0 <= at < unpaired.size
      and could_be_halves(unpaired[at], second)
      and every later in at + 1..unpaired.size { unpaired[later].subject != :rupees }
  }

  label = try form_label_before(tokens, second.wording.from)
  amount = unpaired.find_last_where(found => is_amount(tokens, found))
  fits = amount is some(at) and can_be_restated(tokens, unpaired[at], second, label)

  // The "500.50" of "Balance: 500.50" isn't money by itself, so it gives way to a number that is,
  // unless it has the very same value.
  nearest = try unpaired.last()
  could_be_nearest = can_be_restated(tokens, nearest, second, label)
    and (tokens.starts_line(nearest.wording.to) or is_announced(tokens, nearest, second))
  if could_be_nearest and (not fits or nearest.mention.value() == second.mention.value()) {
    return unpaired.size - 1
  }

  if fits { amount } else { none }
}

fn is_amount(tokens: Tokens, found: Found) -> Bool {
  found.subject is :rupees | :labelled_digits
    or form_label_before(tokens, found.wording.from) is not none
}

fn can_be_restated(tokens: Tokens, first: Found, second: Found, label: Int) -> Bool {
  is_other_form = first.mention.shape.form != second.mention.shape.form
  could_be_halves(first, second)
    and (is_announced(tokens, first, second)
      or is_other_form
        and not spells_something_else(tokens, second)
        and is_within_reach(tokens, first.wording.to, label))
}

// As in "Cheque number in words: five hundred twelve" or "Rate in words: five percent".
fn spells_something_else(tokens: Tokens, found: Found) -> Bool {
  from = found.wording.from
  found.subject == :maybe_rupees
    and not is_formal(found)
    and (not fills_brackets(tokens, found)
      or follows_date_label(tokens, from)
      or follows_reference_label(tokens, from))
}

pub fn is_announced(tokens: Tokens, first: Found, second: Found) -> Bool {
  joining_words(tokens, first, second) is some(words) and announcements.has(words)
}

// This is none if there are many, or if a date or a reference is among them.
pub fn joining_words(tokens: Tokens, first: Found, second: Found) -> Text? {
  between = tokens.all[joiner_start(tokens, first, second)..second.wording.from]
  if between.size > longest_joiner or between.any(token => token.kind == :shielded) { return none }
  between.filter(token => token.kind != :symbol).map(token => token.lower).join(" ")
}

// The "Dr." of "₹500 Dr. (five hundred)" doesn't count. "₹5 lakh credit (₹2 lakh)" compares two
// periods.
fn joiner_start(tokens: Tokens, first: Found, second: Found) -> Int {
  if first.mention.shape.form == second.mention.shape.form { return first.wording.to }
  for at in tokens.after_debit_or_credit(first.wording.to)..second.wording.from {
    if tokens.is_opening(at) { return at }
    if tokens.kind(at) != :symbol { break }
  }

  first.wording.to
}

// How firmly this number is tied to a later one, and which that is.
fn bond_after(tokens: Tokens, numbers: [Found], at: Int) -> (Bond, Int) {
  proved require 0 <= at < numbers.size
  claim at < result.1
  claim if result.0 != :loose {
    result.1 < numbers.size and could_be_halves(numbers[at], numbers[result.1])
  }

  [first, second, ..] = numbers[at..] else return (Bond.loose, at + 1)
  bond = if could_be_halves(first, second) {
    bond_between(tokens, first, second)
  } else {
    Bond.loose
  }

  if bond == :loose and words_after_remark(tokens, numbers, at) is some(words) {
    return (Bond.bracketed, words)
  }

  (bond, at + 1)
}

// The words in "₹500 per month (Rupees … Only)" or "₹500 (with 18% GST) (Rupees … Only)".
fn words_after_remark(tokens: Tokens, numbers: [Found], at: Int) -> Int? {
  proved require 0 <= at < numbers.size
  claim if result is some(next) {
    at < next < numbers.size and could_be_halves(numbers[at], numbers[next])
  }

  figure = numbers[at]
  bracket = if is_bracketed_negative(tokens, numbers, at) {
    figure.wording.to + 1
  } else {
    try bracket_after_remark(tokens, figure.wording.to)
  }

  next = at + 1 + try numbers[at + 1..].find_where(found => found.wording.from > bracket)
  words = numbers[next]

  // Words may go on in digits, as "Five Lakh 50 Thousand" does.
  is_spelled_out = words.wording.from == bracket + 1
    and (words.mention.shape.form == :words or tokens.kind(words.wording.number) is :number(_))
    and tokens.kind(words.wording.to - 1) == :only
  if not is_spelled_out or not could_be_halves(figure, words) { return none }

  is_figure = figure.subject != :maybe_rupees or counts_nothing(tokens, figure.wording.to)
  has_sum = numbers[at + 1..next].any(
    found => found.subject is :rupees | :labelled_digits | :foreign | :rate
  )

  // The words of "₹5,00,000 in dollars (Six Thousand Only)" aren't rupees.
  is_converted = not words.mention.shape.names_currency()
    and any each in figure.wording.to..bracket { is_other_currency(tokens, each) }
  if is_figure and not has_sum and not is_converted { next } else { none }
}

// As in "Net (₹500) (Rupees … Only)", but not "₹600 (₹500) (Rupees … Only)".
fn is_bracketed_negative(tokens: Tokens, numbers: [Found], at: Int) -> Bool {
  (from, to) = (numbers[at].wording.from, numbers[at].wording.to)
  tokens.is_opening(from - 1)
    and tokens.is_closing(to)
    and tokens.is_opening(to + 1)
    and not tokens.starts_line(to + 1)
    and (at == 0 or numbers[at - 1].wording.to != from - 1 or tokens.starts_line(from - 1))
}

fn bond_between(tokens: Tokens, first: Found, second: Found) -> Bond {
  if second.figure_token == first.wording.from { return :bracketed }
  (from, to) = (first.wording.to, second.wording.from)
  words = joining_words(tokens, first, second) else return :loose

  between = tokens.all[from..to]
  depth = between.count(token => token.is_opening()) - between.count(token => token.is_closing())
  is_same_line = not any each in from..=to { tokens.starts_line(each) }
  if announcements.has(words) {
    // A label never takes an amount from its partner, so it's left to `partner_by_label`.
    is_label = form_label_before(tokens, to) is not none and not (depth == 1 and is_same_line)
    return if is_label { :loose } else if depth == 1 { :bracketed } else { :announced }
  }

  if tokens.all[from..=to].any(token => token.gap == :paragraph) { return :loose }

  // "Amount: 5000" may come after its words, if they have a label or it's in brackets.
  if amount_labels.has(words) and second.mention.shape.form == :figures {
    // A line of "Total (₹500)" isn't in brackets. It's a negative total.
    is_in_brackets = depth == 1 and (is_same_line or opens_before_words(between))
    is_tied = is_in_brackets or form_label_before(tokens, first.wording.from) is not none
    return if is_tied { :adjacent } else { :loose }
  }

  if not words.is_empty() { return :loose }
  if depth == 1 and fills_brackets(tokens, second) { return :bracketed }
  is_punctuation =
    between.all(token => token.lower is "," | ":" | "-" | "–" | "—" | "=" | "/" | "|")
  if is_punctuation and (is_formal(first) and is_same_line or is_formal(second)) {
    :adjacent
  } else {
    :loose
  }
}

fn opens_before_words(between: [Token]) -> Bool {
  between.first_where(token => token.kind != :symbol or token.is_opening())?.kind == :symbol
}

fn could_be_halves(first: Found, second: Found) -> Bool {
  // Two figures, as in "₹5,000 (₹4,500)", compare two periods, unless the bracket ends in "Only".
  // Two short forms give both styles.
  form = first.mention.shape.form
  is_tied = second.figure_token == first.wording.from
  if form == second.mention.shape.form and form != :short_form and not is_tied { return false }
  match (first.subject, second.subject) {
    (:rupees | :labelled_digits, :rupees | :labelled_digits | :maybe_rupees) => true
    (:maybe_rupees, :rupees | :labelled_digits) => true
    (:rupees, :bare_digits) | (:bare_digits, :rupees) =>
      first.mention.value() == second.mention.value()
    else => false
  }
}

// "(two lakh by NEFT and the rest by cheque)" and "(one-time fee)" only begin with a number.
pub fn fills_brackets(tokens: Tokens, found: Found) -> Bool {
  next = found.wording.to
  is_joined = tokens.lower(next) is "-" | "/"
    and tokens.is_glued(next)
    and tokens.is_glued(next + 1)
    and tokens.kind(next + 1) == :word
  is_count = found.subject != :rupees and (is_joined or tokens.lower(next) == "%")
  tokens.is_closing(next)
    or is_formal(found)
    or found.mention.shape.form == :words
      and not is_count
      and (tokens.kind(next) != :word or tokens.starts_line(next))
}

// Words that close with "only" are the formal way of spelling out a figure.
fn is_formal(found: Found) -> Bool {
  found.mention.shape.form == :words and not found.mention.shape.tail.is_empty()
}
