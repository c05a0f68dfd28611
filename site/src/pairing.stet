// Decides which neighbors are two ways of writing one amount.
import ./entries { Entry }
import ./finding { Found }
import ./tokens { Tokens }

// How firmly the text between two amounts ties them together, from the weakest up.
type Bond = loose | adjacent | announced | bracketed

const announcements: List<Text> = [
  "i e", "ie", "that is", "viz", "say", "words", "in words", "amount in words", "total in words",
  "figures", "in figures", "amount in figures",
]

const longest_joiner = 10

pub fn pair_up(tokens: Tokens, numbers: [Found]) -> List<Entry> {
  var entries = List<Entry>(), at = 0
  while at < numbers.size {
    bond = bond_after(tokens, numbers, at)
    if bond != :loose and Int(bond) >= Int(bond_after(tokens, numbers, at + 1)) {
      entries.push(Entry { first: numbers[at].mention, second: numbers[at + 1].mention })
      at += 2
    } else {
      if numbers[at].subject == :rupees { entries.push(Entry { first: numbers[at].mention }) }
      at += 1
    }
  }

  entries
}

fn bond_after(tokens: Tokens, numbers: [Found], at: Int) -> Bond {
  [first, second, ..] = numbers[at..] else return :loose
  (from, to) = (first.wording.to, second.wording.from)
  if not could_be_halves(first, second) or to - from > longest_joiner { return :loose }
  if tokens.all[from..=to].any(token => token.kind == :shielded) { return :loose }

  between = tokens.all[from..to]
  words = between.filter(token => token.kind != :symbol).map(token => token.lower).join(" ")
  depth = between.count(token => token.lower is "(" | "[")
    - between.count(token => token.lower is ")" | "]")
  if announcements.has(words) {
    return if depth == 1 { :bracketed } else { :announced }
  }

  has_words = not words.is_empty() and not has_only_debit_or_credit(tokens, first, second)
  if has_words or tokens.all[from..=to].any(token => token.gap == :paragraph) { return :loose }
  if depth == 1 and fills_brackets(tokens, second) { return :bracketed }
  is_punctuation =
    between.all(token => token.lower is "," | ":" | "-" | "–" | "—" | "=" | "/" | "|")
  is_same_line = not any each in from..=to { tokens.starts_line(each) }
  if is_punctuation and (is_formal(first) and is_same_line or is_formal(second)) {
    :adjacent
  } else {
    :loose
  }
}

fn could_be_halves(first: Found, second: Found) -> Bool {
  // Two figures, as in "₹5,000 (₹4,500)", compare two periods. Two mixtures give both styles.
  form = first.mention.shape.form
  if form == second.mention.shape.form and form != :mixture { return false }
  match (first.subject, second.subject) {
    (:rupees, :rupees | :maybe_rupees) | (:maybe_rupees, :rupees) => true
    (:rupees, :bare_digits) | (:bare_digits, :rupees) =>
      first.mention.value() == second.mention.value()
    else => false
  }
}

// "₹500 Dr. (five hundred)" is a pair, while "₹5 lakh credit (₹2 lakh)" compares two periods.
fn has_only_debit_or_credit(tokens: Tokens, first: Found, second: Found) -> Bool {
  first.mention.shape.form != second.mention.shape.form
    and tokens.lower(second.wording.from - 1) is "(" | "["
    and every at in tokens.after_debit_or_credit(first.wording.to)..second.wording.from {
      tokens.kind(at) == :symbol
    }
}

// "(two lakh by NEFT and the rest by cheque)" only begins with an amount.
fn fills_brackets(tokens: Tokens, found: Found) -> Bool {
  next = found.wording.to
  tokens.lower(next) is ")" | "]"
    or is_formal(found)
    or found.mention.shape.form == :words
      and (tokens.kind(next) != :word or tokens.starts_line(next))
}

// Words that close with "only" are the formal way of spelling out a figure.
fn is_formal(found: Found) -> Bool {
  found.mention.shape.form == :words and not found.mention.shape.tail.is_empty()
}
