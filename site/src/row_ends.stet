// Finds the number that a line ends in, and the marks that subtract it.
import ./brackets { opening_of }
import ./count_labels { has_count_label }
import ./currencies { currency_start, is_other_currency }
import ./entries { Entry }
import ./finding { Found }
import ./labels { form_label_before }
import ./lines { Line }
import ./passes { Pass }
import ./references { is_label_word }
import ./tokens { Tokens }

// `number` is none for "Nil". Its tokens are those from `from` up to `to`. A line that ends in a
// count isn't a row.
pub data RowEnd { from: Int, to: Int, number: Int?, is_count: Bool }

pub type Currency = rupees | other

pub fn row_end(pass: Pass, line: Line) -> RowEnd? {
  // The amount in a remark counts if there's none before it, as in "Fees (about ₹500)".
  var in_remark: RowEnd? = none
  var at = line.to
  loop {
    at = before_trailing(pass, line, at)
    if at <= line.label { return in_remark }
    if ending_at(pass, line, at) is some(end) { return end }
    opening = opening_of(pass.tokens, at - 1) else return in_remark
    inside = Line { ..line, label: max(opening + 1, line.label), to: at - 1 }
    if row_end(pass, inside) is some(end) {
      is_alone = every each in opening..end.from { pass.tokens.kind(each) == :symbol }
      if is_alone and not is_remark(pass, line, end, opening) { return end }
      if in_remark is none and (is_sum(pass, end) or end.is_count) { in_remark = end }
    }

    at = opening
  }
}

// Steps back over all that may follow a row's amount, but for a bracketed remark.
fn before_trailing(pass: Pass, line: Line, from: Int) -> Int {
  tokens = pass.tokens
  var at = from, could_be_label = false
  while at > line.label and ending_at(pass, line, at) is none {
    last = at - 1
    is_label = could_be_label
      and (is_label_word(tokens, last) or tokens.lower(last) is "on" | "date" | "dated" | "dt")
    is_punctuation = tokens.kind(last) == :symbol
      and tokens.lower(last) != "%"
      and not tokens.is_opening(last)
      and opening_of(tokens, last) is none
    if tokens.kind(last) == :shielded {
      could_be_label = true
    } else if not (is_label or is_punctuation or tokens.is_debit_or_credit(last))
        and tokens.kind(last) != :only {
      break
    }

    at = last
  }

  at
}

// The amount, foreign sum, digits, labelled count or "Nil" that stops just before this token.
fn ending_at(pass: Pass, line: Line, to: Int) -> RowEnd? {
  tokens = pass.tokens
  at = pass.numbers.partition_point(found => found.wording.to <= to) - 1
  if at >= line.numbers.start and pass.numbers[at].wording.from >= line.label {
    found = pass.numbers[at]
    ends_here = found.wording.to == to
      or found.subject == :foreign and currency_start(tokens, to) <= found.wording.to
    is_digits = found.mention.shape.form == :figures and found.subject is not :rate | :count
    is_count = found.subject == :count and has_count_label(tokens, found.wording.from, to)
    end = RowEnd { from: found.wording.from, to, number: at, is_count }
    if ends_here and (is_digits or is_count or is_sum(pass, end)) { return end }
  }

  if tokens.lower(to - 1) != "nil" { return none }
  RowEnd { from: to - 1, to, number: none, is_count: has_count_label(tokens, to - 1, to) }
}

fn is_sum(pass: Pass, end: RowEnd) -> Bool {
  end.number is some(at) and (pass.entry_of[at] is not none or pass.numbers[at].subject == :foreign)
}

// Directly after a figure, as in "₹5,000 (₹4,500)" or "USD 600 (₹50,000)", brackets give another
// period or currency. Words in brackets spell out whatever is before them.
fn is_remark(pass: Pass, line: Line, end: RowEnd, opening: Int) -> Bool {
  tokens = pass.tokens
  if end.number is some(at) and pass.numbers[at].mention.shape.form == :words { return true }
  if opening <= line.label or not tokens.is_near(opening) { return false }
  before = ending_at(pass, line, opening) else return false

  // The digits of "Tier 2 (₹500)" belong to its label, and those of "500 (2)" point to a note.
  is_sum(pass, before)
    or before.is_count
    or not tokens.is_plain_digits(before.from)
    or tokens.is_plain_digits(end.from) and tokens.lower(end.from).size <= 2
}

// "Dr" or "debit" after a row's amount, but not inside a remark such as "(by debit card)".
pub fn is_debit(tokens: Tokens, end: RowEnd, line: Line) -> Bool {
  var depth = 0
  for at in end.to..line.to {
    if tokens.is_opening(at) { depth += 1 }
    if tokens.is_closing(at) { depth -= 1 }
    if tokens.lower(at) is not "dr" | "debit" { continue }
    is_alone = tokens.is_opening(at - 1) and tokens.is_closing(tokens.after_debit_or_credit(at))
    if depth <= 0 or is_alone { return true }
  }

  false
}

pub fn has_minus(tokens: Tokens, form: Found) -> Bool {
  (from, number) = (form.wording.from, form.wording.number)
  is_minus_before(tokens, from) or number > from and is_minus_before(tokens, number)
}

// A dash is a minus if it touches its amount and not the label, so those of "Fees - ₹5", "Fees-₹5"
// and "Fees:-₹5" aren't.
fn is_minus_before(tokens: Tokens, at: Int) -> Bool {
  sign = at - 1
  if tokens.starts_line(at) { return false }
  if tokens.lower(sign) == "−" { return true }
  if tokens.is_closing(sign) {
    return tokens.is_opening(sign - 2)
      and (tokens.is_dash(sign - 1) or tokens.lower(sign - 1) == "−")
  }

  is_clear_of_label = not tokens.is_glued(sign)
    or tokens.follows_currency(sign)
    or tokens.is_opening(sign - 1)
    or tokens.lower(sign - 1) is "|" | "="
  tokens.is_dash(sign) and tokens.is_glued(at) and is_clear_of_label
}

// `forms` are those that an amount has on one line. The brackets that only tie one form to another
// don't count.
pub fn is_bracketed(tokens: Tokens, forms: [Found], entry: Entry) -> Bool {
  (first, last) = (forms[0], forms[forms.size - 1])
  is_restating = if first.mention.shape.form == :words {
    entry.forms.size > forms.size
  } else {
    first.mention.span != entry.first().span
      and form_label_before(tokens, first.wording.from) is none
  }

  tokens.is_opening(first.wording.from - 1)
    and tokens.is_closing(last.wording.to)
    and not is_restating
}

// The currency that stands outside a negative figure's bracket, as in "Rs. (500)".
pub fn currency_before(tokens: Tokens, figure: Int) -> Currency? {
  bracket = figure - 1
  if not tokens.is_opening(bracket) or tokens.starts_line(bracket) { return none }
  if is_other_currency(tokens, bracket - 1) { return :other }
  if tokens.follows_currency(bracket) { :rupees } else { none }
}
