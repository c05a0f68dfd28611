// All that the page understands of a letter. It's worked out afresh from the text after each
// change.
import ./asides { Aside, AsideKind, shield }
import ./covers { Covers, could_cover_a_year, find_covers, find_years }
import ./entries { Entry, follow_the_letter }
import ./finding { Found, are_in_order, find_numbers }
import ./headings { has_a_heading }
import ./holds { Hold }
import ./meanings { tokens_of }
import ./mentions { Mention }
import ./misspellings { mark_misspellings }
import ./money { Style }
import ./pairing { is_kept }
import ./passes { Pass }
import ./replacements { Replacement, survives }
import ./row_labels { find_row_amounts, possible_row_amounts }
import ./scaled_headings { ScaledHeading }
import ./schedules { Schedule, find_schedules }
import ./spans { Span }
import ./subjects { Subject }
import ./tokens { Tokens }
import ./totals { Total, check_totals }

pub type Reading {
  pub readonly entries: List<Entry>,
  pub readonly asides: List<Aside>,
  // Such as "3 lakh transactions". They aren't money, but a change of style covers them.
  pub readonly counts: List<Mention>,
  // Numbers that are money only as one half of a pair.
  pub readonly maybes: List<Mention>,
  pub readonly schedules: List<Schedule>,
}
  claim follow_the_letter(@entries)
  // Nothing that the page may rewrite overlaps a reference, a date or a sum in another currency.
  claim every entry in @entries { are_forms_clear_of(entry, @asides) }
  claim every count in @counts { is_clear_of(count.span, @asides) }
  claim every maybe in @maybes { is_clear_of(maybe.span, @asides) }
  // No amount is also a count.
  claim every entry in @entries {
    every form in entry.forms {
      every count in @counts { not form.span.overlaps(count.span) }
    }
  }
  // Only those amounts are added up, so no reference, date, foreign sum or count ever is.
  claim every schedule in @schedules { schedule.is_made_of(@entries) }

// Whether rewriting this span would leave every reference, date, foreign sum and rate as written.
pub spec fn is_clear_of(span: Span, asides: [Aside]) -> Bool {
  every aside in asides {
    aside.kind == :count or span.end <= aside.span.start or aside.span.end <= span.start
  }
}

pub spec fn are_forms_clear_of(entry: Entry, asides: [Aside]) -> Bool {
  every form in entry.forms { is_clear_of(form.span, asides) }
}

// Whether every reference, date, foreign sum and rate is still as written after these changes.
pub spec fn asides_survive(letter: Str, changes: [Replacement], after: [u8]) -> Bool {
  every aside in Reading(letter).asides {
    aside.kind == :count or survives(aside.span, letter, changes, after)
  }
}

pub fn Reading.new(text: Str) -> Reading {
  // All that was found is listed, so the claims above can't be met by leaving something out.
  claim last shield(_, _) returned hidden and every aside in hidden { result.asides.has(aside) }

  claim last find_numbers(_, _) returned all and every found in all {
    is_kept(found, result.entries)
      and is_set_aside(found, result.asides)
      and (found.subject != :count or result.counts.has(found.mention))
  }

  var tokens = tokens_of(text)

  // A heading changes how its rows are read, but it takes a reading to find the rows. So a letter
  // with a heading gets up to three trial passes before its last one.
  has_headings = has_a_heading(tokens)
  row_amounts = if has_headings { trial_for_row_amounts(tokens) } else { Set<Int>() }
  var asides = prepare(edit tokens, row_amounts)
  all_covers = if has_headings { trial_for_covers(tokens, asides) } else { Covers() }
  covers = trial_for_years(tokens, asides, all_covers)

  pass = Pass(tokens, asides, covers)
  schedules = find_schedules(pass, covers)
  Pass { numbers, entries, .. } = take pass
  set_aside(edit asides, numbers)
  counts = numbers.filter(found => found.subject == :count).map(found => found.mention)
  maybes = numbers
    .filter(found => found.subject is :labelled_digits | :maybe_rupees | :bare_digits)
    .map(found => found.mention)
  Reading { entries, asides, counts, maybes, schedules }
}

// Which of the numbers that look like references are rows, as in "Cheques 50,000".
fn trial_for_row_amounts(tokens: Tokens) -> Set<Int> {
  candidates = possible_row_amounts(tokens)
  if candidates.is_empty() { return candidates }
  var trial = copy tokens
  asides = prepare(edit trial, candidates)
  find_row_amounts(Pass.before_headings(trial, asides), candidates)
}

// Which numbers each heading covers.
fn trial_for_covers(tokens: Tokens, asides: [Aside]) -> Covers {
  find_covers(Pass.before_headings(tokens, asides))
}

// The same covers, but with the years among them marked.
fn trial_for_years(tokens: Tokens, asides: [Aside], take covers: Covers) -> Covers {
  if not could_cover_a_year(tokens, covers) { return covers }
  years = find_years(Pass(tokens, asides, covers), covers)
  for at in years { covers[at] = :year }

  covers
}

// Blanks out the dates and references, which it returns, and marks the slips in what's left.
fn prepare(edit tokens: Tokens, row_amounts: Set<Int>) -> List<Aside> {
  asides = shield(edit tokens, row_amounts: row_amounts)
  mark_misspellings(edit tokens)
  asides
}

pub fn Reading.totals(self) -> List<Total> {
  @schedules.flat_map(schedule => check_totals(schedule.rows))
}

pub fn Reading.scaled_headings(self) -> List<ScaledHeading> {
  @schedules.filter_map(schedule => schedule.heading)
}

pub fn Reading.holds(self) -> List<Hold> { @schedules.flat_map(schedule => schedule.holds) }

// The stretches of the letter that a switch to this style leaves as they're written.
pub fn Reading.held_in(self, style: Style) -> List<Span> {
  @holds().filter(hold => hold.applies_in(style)).map(hold => hold.reach)
}

// Adds the numbers that aren't rupees to the dates and references.
fn set_aside(edit asides: List<Aside>, numbers: [Found]) {
  proved require are_in_order(numbers)
  proved require every found in numbers { is_clear_of(found.mention.span, asides) }
  claim every aside in old asides { asides.has(aside) }
  claim every found in numbers { is_set_aside(found, asides) }
  claim every found in numbers {
    found.subject is :foreign | :rate or is_clear_of(found.mention.span, asides)
  }

  for found in numbers {
    if aside_kind(found.subject) is some(kind) {
      asides.push(Aside { span: found.mention.span, kind })
    }
  }

  asides.sort_by(aside => aside.span.start)
}

spec fn is_set_aside(found: Found, asides: [Aside]) -> Bool {
  found.subject != :foreign or asides.has(Aside { span: found.mention.span, kind: :foreign })
}

table aside_kind(subject: Subject) -> AsideKind? {
  :foreign => :foreign
  :rate    => :rate
  :count   => :count
  :rupees or :labelled_digits or :maybe_rupees or :bare_digits or :column or :year => none
}
