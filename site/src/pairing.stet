// Decides which neighbors are two ways of writing one amount.
import ./dates { follows_date_label }
import ./entries { Entry, follow_the_letter }
import ./finding { Found, are_in_order }
import ./labels { amount_labels, form_label_before, is_within_reach }
import ./mentions { Mention }
import ./references { follows_reference_label }
import ./tokens { Tokens }

// How firmly the text between two amounts ties them together, from the weakest up.
type Bond = loose | adjacent | announced | bracketed

const plain_announcements: List<Text> = [
  "i e", "ie", "that is", "viz", "say", "words", "in words", "figures", "in figures",
]

const announcements = plain_announcements
  + amount_labels.map(label => "{label} in words")
  + amount_labels.map(label => "{label} in figures")

const longest_joiner = 10

pub fn pair_up(tokens: Tokens, numbers: [Found]) -> List<Entry> {
  // Every rupee amount that was found is listed, once and in the letter's order.
  claim every found in numbers { is_kept(found, result) }
  claim if are_in_order(numbers) { follow_the_letter(result) }

  // Nothing is made up, and no other currency, rate or count is listed, even as half of a pair.
  claim every entry in result { is_made_of(entry, numbers) }

  // The numbers from `unpaired` up to `at` have no partner so far.
  var entries = List<Entry>(), unpaired = 0, at = 0

  // The numbers from `listed` up to `at` are in no entry.
  spec var listed = 0
  while at < numbers.size {
    invariant 0 <= unpaired <= at <= numbers.size

    // A label can only take back the latest entry, and only if that has no partner.
    invariant unpaired <= listed <= at and (listed == 0) == entries.is_empty()
    invariant every later in listed..at { numbers[later].subject != :rupees }
    invariant if listed > 0 {
      entries[entries.size - 1].span().end == numbers[listed - 1].mention.span.end
    }

    invariant if listed > unpaired {
      numbers[listed - 1].subject == :rupees
        and entries.last() == Entry { first: numbers[listed - 1].mention }
    }

    found = numbers[at]
    bond = bond_after(tokens, numbers, at)
    if bond != :bracketed
        and partner_by_label(tokens, numbers[unpaired..at], found) is some(first) {
      if first.subject == :rupees { _ = entries.pop() }
      entries.push(Entry { first: first.mention, second: found.mention })
      at += 1
      unpaired = at
    } else if bond != :loose and Int(bond) >= Int(bond_after(tokens, numbers, at + 1)) {
      entries.push(Entry { first: found.mention, second: numbers[at + 1].mention })
      at += 2
      unpaired = at
    } else {
      if found.subject == :rupees { entries.push(Entry { first: found.mention }) }
      at += 1
    }

    spec listed = if unpaired == at or found.subject == :rupees { at } else { listed }
  }

  entries
}

pub spec fn is_kept(found: Found, entries: [Entry]) -> Bool {
  found.subject != :rupees or any entry in entries { entry.has(found.mention) }
}

// A number that only might be money is listed only as half of a pair.
pub spec fn is_made_of(entry: Entry, numbers: [Found]) -> Bool {
  second = entry.second
    else return any found in numbers { found.mention == entry.first and found.subject == :rupees }

  could_be_rupees(entry.first, numbers) and could_be_rupees(second, numbers)
}

spec fn could_be_rupees(half: Mention, numbers: [Found]) -> Bool {
  any found in numbers {
    found.mention == half and found.subject is not :foreign | :rate | :count
  }
}

// A label that ends in "in words" or "in figures" refers to the last amount before it. Other
// numbers may come between them, even in the label itself, as in "Total with 18% GST in words".
fn partner_by_label(tokens: Tokens, unpaired: [Found], second: Found) -> Found? {
  claim if result is some(first) {
    could_be_halves(first, second) and any at, found in unpaired {
      found == first and every later in at + 1..unpaired.size { unpaired[later].subject != :rupees }
    }
  }

  label = try form_label_before(tokens, second.wording.from)
  amount: read Found? = unpaired.last_where(found => is_amount(tokens, found))
  fits = amount is some(first) and can_be_restated(tokens, first, second, label)

  // The "500.50" of "Total: 500.50" isn't money by itself, so it gives way to a number that is,
  // unless it has the very same value.
  nearest = try unpaired.last()
  could_be_nearest = can_be_restated(tokens, nearest, second, label)
    and (tokens.starts_line(nearest.wording.to) or is_announced(tokens, nearest, second))
  if could_be_nearest and (not fits or nearest.mention.value() == second.mention.value()) {
    return nearest
  }

  if fits { amount } else { none }
}

fn is_amount(tokens: Tokens, found: Found) -> Bool {
  found.subject is :rupees | :labelled_digits
    or form_label_before(tokens, found.wording.from) is not none
}

fn can_be_restated(tokens: Tokens, first: Found, second: Found, label: Int) -> Bool {
  is_other_form = first.mention.shape.form != second.mention.shape.form
  could_be_halves(first, second)
    and (is_announced(tokens, first, second)
      or is_other_form
        and not spells_something_else(tokens, second)
        and is_within_reach(tokens, first.wording.to, label))
}

// As in "Cheque number in words: five hundred twelve" or "Rate in words: five percent".
fn spells_something_else(tokens: Tokens, found: Found) -> Bool {
  from = found.wording.from
  found.subject == :maybe_rupees
    and not is_formal(found)
    and (not fills_brackets(tokens, found)
      or follows_date_label(tokens, from)
      or follows_reference_label(tokens, from))
}

pub fn is_announced(tokens: Tokens, first: Found, second: Found) -> Bool {
  joining_words(tokens, first, second) is some(words) and announcements.has(words)
}

// This is none if there are many, or if a date or a reference is among them.
pub fn joining_words(tokens: Tokens, first: Found, second: Found) -> Text? {
  between = tokens.all[joiner_start(tokens, first, second)..second.wording.from]
  if between.size > longest_joiner or between.any(token => token.kind == :shielded) { return none }
  between.filter(token => token.kind != :symbol).map(token => token.lower).join(" ")
}

// The "Dr." of "₹500 Dr. (five hundred)" doesn't count. "₹5 lakh credit (₹2 lakh)" compares two
// periods.
fn joiner_start(tokens: Tokens, first: Found, second: Found) -> Int {
  if first.mention.shape.form == second.mention.shape.form { return first.wording.to }
  for at in tokens.after_debit_or_credit(first.wording.to)..second.wording.from {
    if tokens.lower(at) is "(" | "[" { return at }
    if tokens.kind(at) != :symbol { break }
  }

  first.wording.to
}

fn bond_after(tokens: Tokens, numbers: [Found], at: Int) -> Bond {
  claim if result != :loose {
    at + 1 < numbers.size and could_be_halves(numbers[at], numbers[at + 1])
  }

  [first, second, ..] = numbers[at..] else return :loose
  (from, to) = (first.wording.to, second.wording.from)
  if not could_be_halves(first, second) { return :loose }
  words = joining_words(tokens, first, second) else return :loose

  between = tokens.all[from..to]
  depth = between.count(token => token.lower is "(" | "[")
    - between.count(token => token.lower is ")" | "]")
  is_same_line = not any each in from..=to { tokens.starts_line(each) }
  if announcements.has(words) {
    // A label never takes an amount from its partner, so it's left to `partner_by_label`.
    is_label = form_label_before(tokens, to) is not none and not (depth == 1 and is_same_line)
    return if is_label { :loose } else if depth == 1 { :bracketed } else { :announced }
  }

  if tokens.all[from..=to].any(token => token.gap == :paragraph) { return :loose }

  // "Amount: 5000" may come after its words, if they have a label or it's in brackets.
  if amount_labels.has(words) and second.mention.shape.form == :figures {
    is_tied = depth == 1 or form_label_before(tokens, first.wording.from) is not none
    return if is_tied { :adjacent } else { :loose }
  }

  if not words.is_empty() { return :loose }
  if depth == 1 and fills_brackets(tokens, second) { return :bracketed }
  is_punctuation =
    between.all(token => token.lower is "," | ":" | "-" | "–" | "—" | "=" | "/" | "|")
  if is_punctuation and (is_formal(first) and is_same_line or is_formal(second)) {
    :adjacent
  } else {
    :loose
  }
}

fn could_be_halves(first: Found, second: Found) -> Bool {
  // Two figures, as in "₹5,000 (₹4,500)", compare two periods. Two mixtures give both styles.
  form = first.mention.shape.form
  if form == second.mention.shape.form and form != :mixture { return false }
  match (first.subject, second.subject) {
    (:rupees | :labelled_digits, :rupees | :labelled_digits | :maybe_rupees) => true
    (:maybe_rupees, :rupees | :labelled_digits) => true
    (:rupees, :bare_digits) | (:bare_digits, :rupees) =>
      first.mention.value() == second.mention.value()
    else => false
  }
}

// "(two lakh by NEFT and the rest by cheque)" and "(one-time fee)" only begin with a number.
fn fills_brackets(tokens: Tokens, found: Found) -> Bool {
  next = found.wording.to
  is_joined = tokens.lower(next) is "-" | "‑" | "/"
    and tokens.is_glued(next)
    and tokens.is_glued(next + 1)
    and tokens.kind(next + 1) == :word
  is_count = found.subject != :rupees and (is_joined or tokens.lower(next) == "%")
  tokens.lower(next) is ")" | "]"
    or is_formal(found)
    or found.mention.shape.form == :words
      and not is_count
      and (tokens.kind(next) != :word or tokens.starts_line(next))
}

// Words that close with "only" are the formal way of spelling out a figure.
fn is_formal(found: Found) -> Bool {
  found.mention.shape.form == :words and not found.mention.shape.tail.is_empty()
}
