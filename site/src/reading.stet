// All that the page understands of a letter. It's worked out afresh from the text after each
// change.
import ./asides { Aside, AsideKind, shield }
import ./entries { Entry }
import ./finding { find_numbers }
import ./mentions { Mention }
import ./misspellings { mark_misspellings }
import ./pairing { pair_up }
import ./subjects { Subject }
import ./tokens { Tokens }

pub data Reading {
  entries: List<Entry>,
  asides: List<Aside>,
  // Such as "3 lakh transactions". They aren't money, but a change of style covers them.
  counts: List<Mention>,
  // Numbers that are money only as one half of a pair.
  maybes: List<Mention>,
}

pub fn Reading.new(text: Str) -> Reading {
  var tokens = Tokens(text)
  tokens.drop_colons_after_rupees()
  var asides = shield(edit tokens)
  mark_misspellings(edit tokens)
  numbers = find_numbers(tokens)
  for found in numbers {
    if aside_kind(found.subject) is some(kind) {
      asides.push(Aside { span: found.mention.span, kind })
    }
  }

  asides.sort_by(aside => aside.span.start)
  counts = numbers.filter(found => found.subject == :count).map(found => found.mention)
  maybes = numbers
    .filter(found => found.subject is :labelled_digits | :maybe_rupees | :bare_digits)
    .map(found => found.mention)
  Reading { entries: pair_up(tokens, numbers), asides, counts, maybes }
}

table aside_kind(subject: Subject) -> AsideKind? {
  :foreign => :foreign
  :rate    => :rate
  :count   => :count
  :rupees or :labelled_digits or :maybe_rupees or :bare_digits => none
}
