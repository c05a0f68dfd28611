// What one reading of a letter has found, which is all that the rules about schedules go by.
import ./asides { Aside }
import ./covers { Covers }
import ./entries { Entry }
import ./finding { Found, find_numbers }
import ./lines { Line, ends_line }
import ./pairing { pair_up }
import ./row_ends { RowEnd }
import ./tokens { Tokens }

pub data Pass {
  tokens: read Tokens,
  // The dates and references that have been blanked out of the tokens, in the letter's order.
  asides: [Aside],
  numbers: List<Found>,
  entries: List<Entry>,
  // For each number, the position of the amount that it's a form of.
  entry_of: List<Int?>,
}

// Reads each number as its heading says, if it has one.
pub fn Pass.new(tokens: Tokens, asides: [Aside], covers: Covers) -> Pass {
  numbers = find_numbers(tokens, covers)
  entries = pair_up(tokens, numbers)
  Pass { tokens, asides, entry_of: entry_of_each(numbers, entries), numbers, entries }
}

// Reads the letter when it isn't yet known what its headings cover.
pub fn Pass.before_headings(tokens: Tokens, asides: [Aside]) -> Pass {
  numbers = find_numbers(tokens)
  entries = pair_up(tokens, numbers.map(found => as_if_covered(tokens, found)))
  Pass { tokens, asides, entry_of: entry_of_each(numbers, entries), numbers, entries }
}

// Under a heading, digits that end a line pair with their words on the next. They have to do so
// here too, or those words would count as a row, and a blank line could end the wrong schedule.
fn as_if_covered(tokens: Tokens, found: Found) -> Found {
  if found.subject == :bare_digits and ends_line(tokens, found.wording.to) {
    Found { ..found, subject: :labelled_digits }
  } else {
    found
  }
}

fn entry_of_each(numbers: [Found], entries: [Entry]) -> List<Int?> {
  var by_start = Map<Int, Int>()
  for at, entry in entries {
    for form in entry.forms { by_start[form.span.start] = at }
  }

  numbers.map(found => by_start.get(found.mention.span.start).map(at => at))
}

pub fn Pass.entry_at(self, end: RowEnd) -> Int? { @entry_of[try end.number] }

// The number that ends a row, with the other forms that it has on that line.
pub fn Pass.forms_on(self, line: Line, end: RowEnd) -> List<Found> {
  entry = @entry_at(end)
  var forms = List<Found>()
  for at in line.numbers.start..line.numbers.end {
    if at == end.number or entry is not none and @entry_of[at] == entry { forms.push(@numbers[at]) }
  }

  forms
}
