// Finds a letter's schedules, which are runs of lines that each end in an amount.
import ./currencies { is_other_currency }
import ./entries { Entry }
import ./finding { Found }
import ./lines { Line, lines_of }
import ./mentions { Mention, Shape }
import ./money { Paise }
import ./row_ends { Numbers, RowEnd, has_minus, is_bracketed, is_debit, row_end }
import ./spans { Span }
import ./tokens { Tokens }

// The Mention of a "Nil" says how a sum would be written in its place.
pub type Worth = amount(Entry) | nil(Mention) | foreign | bare_digits

// A total that `is_subtracted` has a mark of its own, which makes it negative.
pub data Row { line: Span, worth: Worth, is_subtracted: Bool, is_total: Bool }

pub data Schedule { rows: List<Row> }

// This is none if the row isn't clearly a number of rupees.
pub fn Row.value(self) -> Paise? {
  match @worth {
    :amount(entry) => entry.value()
    :nil(_) => 0
    :foreign | :bare_digits => none
  }
}

// A line that ends a row. `entry` is the position of its amount, whose forms on this line are
// `forms`.
data RowLine { line: Line, end: RowEnd, entry: Int?, forms: List<Found> }

pub fn find_schedules(tokens: Tokens, found: [Found], entries: [Entry]) -> List<Schedule> {
  entry_of = entry_of_each(found, entries)
  numbers = Numbers { all: found, is_listed: entry_of.map(entry => entry is not none) }
  var schedules = List<Schedule>(), rows = List<Row>(), is_under_less = false

  // Where each amount of this schedule is among its rows.
  var counted = Map<Int, Int>()
  for line in lines_of(tokens, found) {
    opening = line.opening(tokens)
    if line.is_divider(tokens) {
      if opening != :other { is_under_less = opening == :less }
      continue
    }

    end = row_end(tokens, numbers, line) else {
      if not rows.is_empty() { schedules.push(Schedule { rows: replace(edit rows, []) }) }
      counted.clear()
      is_under_less = false
      continue
    }

    own = RowLine(line, end, found, entry_of)
    is_marked = own.is_marked(tokens, entries)
    if own.entry is some(entry) {
      if counted.get(entry) is some(row) {
        if is_marked { rows[row].is_subtracted = true }
        continue
      }

      counted[entry] = rows.size
    }

    is_total = opening == :total and rows.size >= 2
    if is_total or opening == :add { is_under_less = false }
    rows.push(Row {
      line: tokens.span(line.from, line.to),
      worth: own.worth(tokens, entries),
      is_subtracted: is_marked or opening == :less or is_under_less,
      is_total,
    })
  }

  if not rows.is_empty() { schedules.push(Schedule { rows }) }
  schedules
}

// For each number, the position of the amount that it's a form of.
fn entry_of_each(numbers: [Found], entries: [Entry]) -> List<Int?> {
  var by_start = Map<Int, Int>()
  for at, entry in entries {
    for form in entry.forms { by_start[form.span.start] = at }
  }

  numbers.map(found => by_start.get(found.mention.span.start).map(at => at))
}

fn RowLine.new(line: Line, end: RowEnd, numbers: [Found], entry_of: [Int?]) -> RowLine {
  last = end.number else return RowLine { line, end, entry: none, forms: [] }
  entry = entry_of[last]
  var forms = List<Found>()
  for at in line.numbers.start..line.numbers.end {
    if at == last or entry is not none and entry_of[at] == entry { forms.push(numbers[at]) }
  }

  RowLine { line, end, entry, forms }
}

fn RowLine.is_marked(self, tokens: Tokens, entries: [Entry]) -> Bool {
  if is_debit(tokens, @end, @line) or @forms.any(form => has_minus(tokens, form)) { return true }
  entry = entries[@entry else return false]
  is_first_line = entry.first().span == @forms[0].mention.span
  is_bracketed(tokens, @forms, is_first_line, has_more: entry.forms.size > @forms.size)
}

fn RowLine.worth(self, tokens: Tokens, entries: [Entry]) -> Worth {
  first = @forms.first() else return :nil(nil_at(tokens, @end.from))

  // A negative foreign sum may be written "USD (6,000)".
  from = first.wording.from
  is_after_currency = tokens.is_opening(from - 1)
    and from - 1 > @line.from
    and is_other_currency(tokens, from - 2)
    and not first.mention.shape.names_currency()
  if first.subject == :foreign or is_after_currency { return :foreign }
  if @entry is some(at) { :amount(entries[at]) } else { :bare_digits }
}

fn nil_at(tokens: Tokens, at: Int) -> Mention {
  shape = Shape { form: :figures, lead: if tokens.follows_currency(at) { "" } else { "₹" } }
  Mention { span: tokens.span(at, at + 1), meaning: :sure(0), shape, style: none }
}
