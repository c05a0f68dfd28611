// Cuts a letter into lines, and tells what each one begins with.
import ./currencies { is_other_currency }
import ./finding { Found }
import ./spans { Span }
import ./tokens { Tokens }

// Its tokens are those from `from` up to `to`, and `label` is the first after any bullet or line's
// number. `numbers` has the positions of the numbers that were found on it.
pub data Line { from: Int, label: Int, to: Int, numbers: Span }

pub type Opening = less | add | total | other

// An amount that wraps keeps its lines together. A blank line has no tokens.
pub fn lines_of(tokens: Tokens, numbers: [Found]) -> List<Line> {
  var lines = List<Line>(), from = 0, at = 0, own = Span { start: 0, end: 0 }
  while at < tokens.all.size {
    if numbers.get(own.end) is some(found) and found.wording.from == at {
      at = found.wording.to
      own.end += 1
    } else {
      at += 1
    }

    if not tokens.starts_line(at) { continue }
    lines.push(Line { from, label: label_start(tokens, from, at), to: at, numbers: own })
    from = at
    own.start = own.end
    if at < tokens.all.size and tokens.gap(at) == :paragraph {
      gap = tokens.text[tokens.token(at - 1).span.end..tokens.token(at).span.start]
      lines.grow_by(gap.count("\n") - 1, Line { from, label: at, to: at, numbers: own })
    }
  }

  lines
}

pub fn Line.opening(self, tokens: Tokens) -> Opening {
  if @label == @to { return :other }
  second = after_symbols(tokens, @label + 1, @to)
  match (tokens.lower(@label), if second < @to { tokens.lower(second) } else { "" }) {
    ("less" | "deduct", _) => :less
    ("add", "on" | "ons") | ("net", "banking") => :other
    ("add", _) => :add
    ("total" | "totals" | "subtotal" | "net", _) | ("sub" | "grand", "total") => :total
    else => :other
  }
}

pub fn Line.is_blank(self) -> Bool { @from == @to }

// Whether it ends in ":" or ":-". The colon of "500 Rupees:" has no token, so this goes by the
// text.
pub fn Line.leads_in(self, tokens: Tokens) -> Bool {
  last = if tokens.is_dash_after_colon(@to - 1) { @to - 2 } else { @to - 1 }
  rest = tokens.text[tokens.token(last).span.end..].trim_start()
  tokens.lower(last) == ":" or tokens.kind(last) == :rupees and rest.starts_with(":")
}

// A line of dashes, "=" or "_", or of just "Less" or "Add", doesn't break a schedule.
pub fn Line.is_divider(self, tokens: Tokens) -> Bool {
  if @opening(tokens) is :less | :add { return after_symbols(tokens, @label + 1, @to) == @to }
  marks = tokens.all[@from..@to]
  @label == @to
    and marks.any(token => is_stroke(token.lower))
    and marks.all(token => is_stroke(token.lower) or token.lower is "|" | "+" | ":")
}

fn is_stroke(mark: Str) -> Bool { mark is "-" | "–" | "—" | "―" | "−" | "─" | "=" | "_" }

// Whether the line has only punctuation left at this token, or a "Dr" or the like.
pub fn ends_line(tokens: Tokens, from: Int) -> Bool {
  var at = from
  while not tokens.starts_line(at) {
    is_punctuation = tokens.kind(at) == :symbol and tokens.lower(at) != "%"
    if not is_punctuation and not tokens.is_debit_or_credit(at) { return false }
    at += 1
  }

  true
}

// Steps over a bullet, and the "7.", "(b)", "7" or "7.1" that numbers a line.
fn label_start(tokens: Tokens, from: Int, to: Int) -> Int {
  at = after_symbols(tokens, from, to)
  next = after_symbols(tokens, min(at + 1, to), to)
  if next == to or tokens.is_debit_or_credit(next) { return at }

  // "01" has been set aside as a reference.
  number = tokens.as_written(at).lower_ascii()
  (whole, part) = number.cut('.')
  is_numbered = if whole.parse_digits(10) is not none {
    is_before_label =
      tokens.kind(next) is :word | :misspelt | :shielded and not is_other_currency(tokens, next)
    is_marked = not tokens.is_opening(at - 1) and tokens.lower(at + 1) is "." | ")"
    whole.size <= 3 and (part?.size else 0) <= 1 and (is_before_label or is_marked)
  } else {
    is_letter = number.size == 1 or number.bytes.all(byte => byte is 'i' | 'v' | 'x')
    is_letter and (next > at + 1 or not tokens.is_near(next))
  }

  if is_numbered { next } else { at }
}

fn after_symbols(tokens: Tokens, from: Int, to: Int) -> Int {
  var at = from
  while at < to and tokens.kind(at) == :symbol { at += 1 }

  at
}
