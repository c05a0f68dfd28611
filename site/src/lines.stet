// Cuts a letter into lines, and tells what each one begins with.
import ./finding { Found }
import ./line_numbers { after_symbols, row_label_start }
import ./spans { Span }
import ./tokens { Tokens }

// Its tokens are those from `from` up to `to`, and `label` is the first after any bullet or line's
// number. `numbers` has the positions of the numbers that were found on it.
pub data Line { from: Int, label: Int, to: Int, numbers: Span }

pub type Opening = less | add | total | other

// An amount that wraps keeps its lines together. A blank line has no tokens.
pub fn lines_of(tokens: Tokens, numbers: [Found]) -> List<Line> {
  var lines = List<Line>(), from = 0, at = 0, own = Span { start: 0, end: 0 }
  while at < tokens.all.size {
    if numbers.get(own.end) is some(found) and found.wording.from == at {
      at = found.wording.to
      own.end += 1
    } else {
      at += 1
    }

    if not tokens.starts_line(at) { continue }
    lines.push(Line { from, label: row_label_start(tokens, from, at), to: at, numbers: own })
    from = at
    own.start = own.end
    if at < tokens.all.size and tokens.gap(at) == :paragraph {
      gap = tokens.text[tokens.token(at - 1).span.end..tokens.token(at).span.start]
      lines.grow_by(gap.count("\n") - 1, Line { from, label: at, to: at, numbers: own })
    }
  }

  lines
}

pub fn Line.opening(self, tokens: Tokens) -> Opening {
  if @label == @to { return :other }
  second = after_symbols(tokens, @label + 1, @to)
  match (tokens.lower(@label), if second < @to { tokens.lower(second) } else { "" }) {
    ("less" | "deduct", _) => :less
    ("add", "on" | "ons") | ("net", "banking") => :other
    ("add", _) => :add
    ("total" | "totals" | "subtotal" | "net", _) | ("sub" | "grand", "total") => :total
    else => :other
  }
}

pub fn Line.is_blank(self) -> Bool { @from == @to }

// Whether it ends in ":" or ":-". The colon of "500 Rupees:" has no token of its own.
pub fn Line.leads_in(self, tokens: Tokens) -> Bool {
  last = if tokens.is_dash_after_colon(@to - 1) { @to - 2 } else { @to - 1 }
  tokens.lower(last) == ":" or tokens.kind(last) == :rupees and tokens.token(last).has_colon
}

// A line of dashes, "=" or "_", or of just "Less" or "Add", doesn't break a schedule.
pub fn Line.is_divider(self, tokens: Tokens) -> Bool {
  if @opening(tokens) is :less | :add { return after_symbols(tokens, @label + 1, @to) == @to }
  marks = tokens.all[@from..@to]
  @label == @to
    and marks.any(token => is_stroke(token.lower))
    and marks.all(token => is_stroke(token.lower) or token.lower is "|" | "+" | ":")
}

fn is_stroke(mark: Str) -> Bool { mark is "-" | "–" | "—" | "―" | "−" | "─" | "=" | "_" }

// Whether the line has only punctuation left at this token, or a "Dr" or the like.
pub fn ends_line(tokens: Tokens, from: Int) -> Bool {
  var at = from
  while not tokens.starts_line(at) {
    is_punctuation = tokens.kind(at) == :symbol and tokens.lower(at) != "%"
    if not is_punctuation and not tokens.is_debit_or_credit(at) { return false }
    at += 1
  }

  true
}
