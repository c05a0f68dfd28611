// Finds dates, times and years.
import ./labels { form_label_before }
import ./tokens { Tokens }
import ./vocabulary { word_list }

const months = word_list("""
  january february march april may june july august september october november december
  jan feb mar apr jun jul aug sep sept oct nov dec
  """)

const before_a_year = word_list("in since during until year fy cy")

// Where the date that starts at this token ends, if one does.
pub fn date_end(tokens: Tokens, at: Int) -> Int? {
  if is_month(tokens, at) { return month_first_end(tokens, at) }
  if tokens.kind(at) != :numeral { return none }
  end = tokens.cluster_end(at)
  if is_compact_date(tokens.all[at..end].map(token => token.lower).join(""))
      and not tokens.is_unit(end) {
    return end
  }

  if is_lone_year(tokens, at) or is_date_in_figures(tokens, at) {
    at + 1
  } else {
    day_first_end(tokens, at)
  }
}

pub fn is_year(digits: Str) -> Bool {
  digits.size == 4 and digits.parse_digits(10) is some(1900..=2099)
}

fn is_day(digits: Str) -> Bool { digits.size <= 2 and digits.parse_digits(10) is some(1..=31) }

// "15/01/2027", "2027-01-15", "15.01.27", "15-Jan-27", "2026-27" or "14:30".
fn is_compact_date(text: Str) -> Bool {
  lower = text.lower_ascii().replace("–", "-")
  match lower.split_in(ascii_set("/-.")) {
    [first, second, third] => {
      has_ends =
        is_day(first) and (is_year(third) or third.size == 2) or is_year(first) and is_day(third)
      has_ends and (is_day(second) or months.any(month => month == second))
    }
    [year, next] if is_year(year) => next.size == 2 and not text.has('.')
    else => text.has(':')
  }
}

// "May" is a month only with its capital, since "Rs. 15 may be charged".
fn is_month(tokens: Tokens, at: Int) -> Bool {
  tokens.is_among(at, months) and tokens.as_written(at) != "may"
}

// "15 January 2027" or "15th of Jan."
fn day_first_end(tokens: Tokens, at: Int) -> Int? {
  after_day = try day_end(tokens, at)
  month = if tokens.lower(after_day) == "of" { after_day + 1 } else { after_day }
  if not is_month(tokens, month) or not tokens.is_near(month) { return none }
  year_end(tokens, month + 1, date: at) else month + 1
}

// "January 15, 2027" or "March 2027".
fn month_first_end(tokens: Tokens, at: Int) -> Int? {
  // With no space after its comma, "15,2027" is one token.
  if tokens.lower(at + 1).cut(',') is (day, some(year)) and is_day(day) and is_year(year) {
    return at + 2
  }

  after_day = day_end(tokens, at + 1) else return year_end(tokens, at + 1, date: at)
  if not tokens.is_near(at + 1) { return none }
  year_end(tokens, after_day, date: at) else after_day
}

fn day_end(tokens: Tokens, at: Int) -> Int? {
  if not is_day(tokens.lower(at)) or has_unit(tokens, at) { return none }
  if tokens.lower(at + 1) is "st" | "nd" | "rd" | "th" { at + 2 } else { at + 1 }
}

// The 27 of "15 Jan 27" may be a row's amount, so it's a year only with an apostrophe or a label.
fn year_end(tokens: Tokens, from: Int, date: Int) -> Int? {
  next = if tokens.lower(from) is "," | "." { from + 1 } else { from }
  has_apostrophe = tokens.lower(next) is "'" | "’" | "‘" and tokens.is_glued(next + 1)
  at = if has_apostrophe { next + 1 } else { next }
  is_short_year = has_two_digits(tokens, at)
    and tokens.is_near(next)
    and tokens.cluster_end(at) == at + 1
    and (has_apostrophe or is_called_a_date(tokens, date))
  if (is_year(tokens.lower(at)) or is_short_year) and not has_unit(tokens, at) {
    at + 1
  } else {
    none
  }
}

// Whether these digits could be the year of the date before them, as in "Paid on 15 Jan 27".
pub fn could_be_short_year(tokens: Tokens, at: Int) -> Bool {
  has_two_digits(tokens, at) and follows_day_and_month(tokens, at)
}

// This is asked once the date has been blanked out.
pub fn follows_day_and_month(tokens: Tokens, at: Int) -> Bool {
  last = if tokens.kind(at - 1) == :symbol { at - 2 } else { at - 1 }
  is_after_month = any month in last - 2..=last {
    months.has(tokens.as_written(month).lower_ascii())
  }

  is_after_month and tokens.kind(last) == :shielded and not is_year(tokens.as_written(last))
}

fn has_two_digits(tokens: Tokens, at: Int) -> Bool {
  tokens.is_plain_digits(at) and tokens.lower(at).size == 2
}

// As in "Value date:", "Dated" or "Date of issue -", on the same line and with no number between.
// "Total to date" labels an amount.
fn is_called_a_date(tokens: Tokens, from: Int) -> Bool {
  var at = from
  while not tokens.starts_line(at) and tokens.kind(at - 1) is :word | :symbol {
    at -= 1
    is_so_far = tokens.lower(at - 1) is "to" | "till"
    if tokens.lower(at) is "date" | "dated" | "dt" and not is_so_far { return true }
  }

  false
}

// "In 2026" or "the 2026 rupee settlement", whose noun may wrap on to the next line.
fn is_lone_year(tokens: Tokens, at: Int) -> Bool {
  if not is_year(tokens.lower(at)) or tokens.follows_currency(at) { return false }
  if tokens.is_among(at - 1, before_a_year) { return tokens.kind(at + 1) is not :scale(_) }
  tokens.lower(at + 1) is "inr" | "rupee" and tokens.is_noun(at + 2)
}

// Whether a label such as "Date of issue in figures" or "Year in words" comes just before this
// token.
pub fn follows_date_label(tokens: Tokens, at: Int) -> Bool {
  ending = form_label_before(tokens, at) else return false
  var names_date = false, word = ending
  while not tokens.starts_line(word)
      and (tokens.kind(word - 1) == :word or tokens.is_opening(word - 1)) {
    word -= 1
    if tokens.lower(word) is "amount" | "total" | "sum" { return false }
    if tokens.lower(word) is "date" | "dated" | "year" { names_date = true }
  }

  names_date
}

// The digits have to fit too, since "Paid to date in figures: 500000" is money.
fn is_date_in_figures(tokens: Tokens, at: Int) -> Bool {
  if not tokens.is_plain_digits(at) or tokens.follows_currency(at) { return false }
  digits = tokens.lower(at)
  fits = match digits.size {
    6 => is_day(digits[..2]) and is_day(digits[2..4])
    8 => is_compact_date("{digits[..2]}/{digits[2..4]}/{digits[4..]}")
      or is_compact_date("{digits[..4]}/{digits[4..6]}/{digits[6..]}")
    else => is_year(digits)
  }

  fits and follows_date_label(tokens, at)
}

// "In March 25 lakh was paid" has no day in it.
fn has_unit(tokens: Tokens, at: Int) -> Bool {
  tokens.is_unit(at + 1) or tokens.kind(at + 1) is :scale(_)
}
