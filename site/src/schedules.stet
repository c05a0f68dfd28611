// Reads each schedule's rows: what they're worth, their signs, and which of them are totals.
import ./blocks { Block, blocks_of }
import ./covers { Covers }
import ./entries { Entry }
import ./finding { Found }
import ./headings { headings_in }
import ./holds { Hold, find_holds }
import ./lines { Line, Opening }
import ./mentions { Mention, Shape }
import ./money { Paise }
import ./passes { Pass }
import ./row_ends { RowEnd, currency_before, has_minus, is_bracketed, is_debit }
import ./scaled_headings { ScaledHeading, scaled_heading_of }
import ./spans { Span }
import ./tokens { Tokens }

// The Mention of a "Nil" says how a sum would be written in its place.
pub type Worth = amount(Entry) | nil(Mention) | foreign | bare_digits | column

pub data Row {
  line: Span,
  // What its line begins with, and the tokens of the number that ends it.
  opening: Opening,
  end: RowEnd,
  worth: Worth,
  // A total that's subtracted has a mark of its own, which makes it negative.
  is_subtracted: Bool,
  is_total: Bool,
}

pub type Schedule {
  pub readonly rows: List<Row>,
  // This is none unless it has a scale that some number could depend on.
  pub readonly heading: ScaledHeading?,
  pub readonly holds: List<Hold>,
}
  claim every hold in @holds { hold.fits(@heading) }

// This is none if the row isn't clearly a number of rupees.
pub fn Row.value(self) -> Paise? {
  match @worth {
    :amount(entry) => entry.value()
    :nil(_) => 0
    :foreign | :bare_digits | :column => none
  }
}

pub spec fn Schedule.is_made_of(self, entries: [Entry]) -> Bool {
  every row in @rows {
    if row.worth is :amount(entry) { entries.has(entry) }
  }
}

pub fn find_schedules(pass: Pass, covers: Covers) -> List<Schedule> {
  claim every schedule in result { schedule.is_made_of(pass.entries) }

  blocks = blocks_of(pass)
  List.filled_by(blocks.size, at => {
    rows = rows_of(pass, covers, blocks[at])
    heading = scaled_heading_of(pass, blocks[at])
    holds = find_holds(pass, blocks[at..], heading, rows)

    // A heading that covers no amount still counts if a column or a stray may be in its scale.
    is_used = heading?.covers_an_amount == true or holds.any(hold => hold.is_obstacle())
    Schedule { rows, heading: if is_used { heading } else { none }, holds }
  })
}

fn rows_of(pass: Pass, covers: Covers, block: Block) -> List<Row> {
  claim every row in result {
    if row.worth is :amount(entry) { pass.entries.has(entry) }
  }

  var rows = List<Row>(), is_under_less = false
  for each in block.lines {
    (line, opening) = (each.line, each.line.opening(pass.tokens))
    end = each.end else {
      if opening != :other { is_under_less = opening == :less }
      continue
    }

    forms = pass.forms_on(line, end)
    var is_marked =
      is_debit(pass.tokens, end, line) or forms.any(form => has_minus(pass.tokens, form))
    if pass.entry_at(end) is some(entry) {
      is_marked = is_marked or is_bracketed(pass.tokens, forms, pass.entries[entry])
    }

    if each.same_as_row is some(row) {
      if is_marked { rows[row].is_subtracted = true }
      continue
    }

    if each.is_total or opening == :add { is_under_less = false }
    rows.push(Row {
      line: pass.tokens.span(line.from, line.to),
      opening,
      end,
      worth: worth_of(pass, covers, line, end),
      is_subtracted: is_marked or opening == :less or is_under_less,
      is_total: each.is_total,
    })
  }

  rows
}

fn worth_of(pass: Pass, covers: Covers, line: Line, end: RowEnd) -> Worth {
  claim if result is :amount(entry) { pass.entries.has(entry) }

  at = end.number else return :nil(nil_at(pass.tokens, end.from, covers))
  if is_foreign_row(pass.tokens, line, pass.numbers[at]) { return :foreign }
  if pass.numbers[at].subject == :column { return :column }
  if pass.entry_at(end) is some(entry) { :amount(pass.entries[entry]) } else { :bare_digits }
}

// "USD (6,000)" and "6,000 (USD)" are listed as rupees, but mustn't be added in.
fn is_foreign_row(tokens: Tokens, line: Line, found: Found) -> Bool {
  if found.subject == :foreign { return true }
  not found.mention.shape.names_currency()
    and (currency_before(tokens, found.wording.from) == :other
      or headings_in(tokens, line.from, line.to).any(own => not own.unit.is_rupees))
}

fn nil_at(tokens: Tokens, at: Int, covers: Covers) -> Mention {
  shape = if tokens.follows_currency(at) {
    Shape { form: :figures }
  } else if covers.get(at) is some(:unit(unit)) and unit.is_rupees {
    Shape { form: :figures, scale: unit.scale }
  } else {
    Shape { form: :figures, lead: "₹" }
  }

  Mention { span: tokens.span(at, at + 1), meaning: :sure(0), shape, style: none }
}
