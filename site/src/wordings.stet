// The grammar of one amount: its currency, its number, its paise and its closing "only".
import ./currencies { currency_start, is_before_other_currency, names_other_rupees }
import ./labels { form_label_before }
import ./line_numbers { has_list_mark }
import ./money { Style }
import ./phrases { Phrase }
import ./runs { follows_joint, is_run, number_run, terms_of }
import ./tokens { Tokens }
import ./whole_words { ending_of }

// The token positions of an amount's parts. Any part but the number may be empty.
//
//     from   number   unit     unit_end          tail   to
//     | Rs.  | five   | rupees | and fifty paise | only |
pub data Wording {
  from: Int,
  number: Int,
  unit: Int,
  unit_end: Int,
  tail: Int,
  to: Int,
  phrase: Phrase,
  // Whether more of its number may come after `to`.
  is_cut_short: Bool = false,
}

pub fn Wording.has_tail(self) -> Bool { @tail < @to }

pub spec fn Wording.is_shown_in(self, tokens: Tokens) -> Bool {
  @from < @to and tokens.shows(@from, @to)
}

pub fn wording_at(tokens: Tokens, from: Int) -> Wording? {
  proved require 0 <= from < tokens.all.size

  // An amount never takes in any part of a date or a reference, or reaches across one.
  claim if result is some(wording) { wording.from == from and wording.is_shown_in(tokens) }

  number = after_currency(tokens, from)
  wording = if starts_number(tokens, number, has_currency: number > from) {
    longest_wording(tokens, from, number)
  } else {
    try paise_alone(tokens, from, number)
  }

  match ending_of(tokens, wording) {
    :whole => wording
    :cut_short => Wording { ..wording, is_cut_short: true }
    :broken(end) => {
      phrase = Phrase { rupees: wording.phrase.rupees + [:unknown] }
      Wording {
        ..wording,
        unit: end,
        unit_end: end,
        tail: end,
        to: after_tail(tokens, end),
        phrase,
      }
    }
  }
}

// "Paise Fifty" is an amount after a label, or if "only" or a bracket closes it. The "paise two" of
// "to the paise two days later" isn't.
fn paise_alone(tokens: Tokens, from: Int, number: Int) -> Wording? {
  proved require tokens.shows(from, number)
  claim if result is some(wording) { wording.from == from and wording.is_shown_in(tokens) }

  if tokens.kind(number) != :paise or not could_count_paise(tokens, number + 1) { return none }
  run = number_run(tokens, number + 1)
  tail = run[run.size - 1] + 1
  is_marked = tokens.kind(tail) == :only
    or tokens.is_closing(tail)
    or form_label_before(tokens, from) is not none
  if not is_marked or not run.all(at => could_count_paise(tokens, at)) { return none }
  phrase = Phrase { rupees: [], paise: terms_of(tokens, run) }
  to = after_tail(tokens, tail)
  Wording { from, number, unit: number, unit_end: number, tail, to, phrase }
}

fn could_count_paise(tokens: Tokens, at: Int) -> Bool {
  tokens.kind(at) is :numeral | :number(_) | :misspelt and tokens.gap(at) != :paragraph
}

fn longest_wording(tokens: Tokens, from: Int, number: Int) -> Wording {
  proved require from <= number and tokens.shows(from, number + 1)
  claim result.from == from and result.is_shown_in(tokens)

  run = without_stray_count(tokens, number_run(tokens, number), has_currency: number > from)
  joints = List
    .filled_by(run.size - 1, index => index + 1)
    .filter(index => follows_joint(tokens, run[index]))
  whole = wording_of(tokens, from, run)
  first_joint = joints.first() else return whole
  shortest = wording_of(tokens, from, run[..first_joint])
  if is_listed(tokens, whole) { return shortest }
  if whole.is_coherent() or whole.phrase.rupees.has(:unknown) { return whole }

  // "Two lakh and five lakh" makes no sense as one amount, so it's two.
  for joint in reverse joints {
    shorter = wording_of(tokens, from, run[..joint])
    if shorter.is_coherent() { return shorter }
  }

  shortest
}

// Nobody writes one amount in both millions and lakhs.
fn Wording.is_coherent(self) -> Bool {
  _ = @phrase.value() catch _ { return false }
  not Style.all.all(
    style => @phrase.rupees.any(term => term is :scale(scale) and scale.style == style)
  )
}

fn after_currency(tokens: Tokens, from: Int) -> Int {
  proved require 0 <= from <= tokens.all.size
  claim tokens.shows(from, result)

  var at = if tokens.lower(from) == "indian" { from + 1 } else { from }
  if tokens.kind(at) == :rupees { return at + 1 }
  if tokens.kind(at) != :rupee_sign { return from }
  at += if tokens.lower(at) is "rs" | "re" and tokens.lower(at + 1) == "." { 2 } else { 1 }
  if tokens.lower(at) == ":" { at += 1 }
  is_minus = tokens.lower(at) is "-" | "−" and tokens.is_glued(at + 1)
  if is_minus or tokens.is_dash_after_colon(at) { at + 1 } else { at }
}

fn starts_number(tokens: Tokens, at: Int, has_currency: Bool) -> Bool {
  // The "2" that numbers the next paragraph isn't the figure for an "INR" that ended this one.
  is_cut_off = tokens.gap(at) == :paragraph
    or tokens.gap(at) == :line and tokens.lower(at).size <= 2 and has_list_mark(tokens, at)
  if has_currency and (is_cut_off or follows_foreign_line(tokens, at)) { return false }
  match tokens.kind(at) {
    :numeral | :number(_) | :half | :misspelt => true
    :hundred | :scale(_) =>
      tokens.kind(at - 1) == :rupees and tokens.kind(at + 1) is :only | :number(_)
    else => tokens.lower(at) == "a" and tokens.kind(at + 1) is :hundred | :scale(_)
  }
}

// A line that ends in "5 lakh Nepal Rupees" has used its currency.
fn follows_foreign_line(tokens: Tokens, at: Int) -> Bool {
  tokens.starts_line(at)
    and names_other_rupees(tokens, at - 2)
    and tokens.term(currency_start(tokens, at) - 1) is not none
}

// The "two" of "₹5 lakh two days later" counts the days, but "one million two dollars" is one sum.
fn without_stray_count(tokens: Tokens, take run: List<Int>, has_currency: Bool) -> List<Int> {
  claim result.is_prefix_of(run) and result.is_empty() == run.is_empty()

  last_scale = run.find_last_where(at => tokens.kind(at) is :scale(_) | :hundred) else return run
  stray = run.get(last_scale + 1) else return run
  next = run[run.size - 1] + 1
  if not has_currency and is_before_other_currency(tokens, next) { return run }
  word = tokens.lower(next)
  is_singular = tokens.lower(stray) is "one" | "1"
  is_counted = tokens.is_near_noun(next) and (is_singular or word.ends_with("s"))
  is_part = word == "of" and tokens.is_near_word(next)
  is_compound = word == "-" and tokens.is_glued(next + 1) and tokens.kind(next + 1) == :word
  is_percent = word is "%" | "percent" or word == "per" and tokens.lower(next + 1) == "cent"
  if is_compound or is_percent or is_counted or is_part { run.truncate(last_scale + 1) }

  run
}

// "Between fifty lakh and two crore" would make sense as one amount, but the sentence says it's
// two.
fn is_listed(tokens: Tokens, whole: Wording) -> Bool {
  if tokens.lower(whole.from - 1) == "between" { return tokens.lower(whole.to) != "and" }
  if whole.has_tail() or follows_joint(tokens, whole.from) { return false }
  tokens.lower(whole.to) == "respectively" or tokens.lower(whole.to + 1) == "respectively"
}

fn wording_of(tokens: Tokens, from: Int, run: [Int]) -> Wording {
  proved require is_run(tokens, from, run)
  claim result.from == from and result.is_shown_in(tokens)

  end = run[run.size - 1] + 1
  if tokens.kind(end) == :paise and paise_first_at(tokens, end) is none {
    // The run has taken in the paise, as in "five hundred and fifty paise".
    split =
      run.size - (if run.size > 1 and is_compound_ten(tokens, run[run.size - 2]) { 2 } else { 1 })
    unit = if split > 0 { run[split - 1] + 1 } else { end }
    phrase = Phrase {
      rupees: terms_of(tokens, run[..split]),
      paise: terms_of(tokens, run[split..]),
    }

    return Wording {
      from,
      number: run[0],
      unit,
      unit_end: unit,
      tail: end + 1,
      to: after_tail(tokens, end + 1),
      phrase,
    }
  }

  unit_end = after_unit(tokens, end)

  // After a figure, as in "Rs. 5, 50 paise", a comma may begin the next amount.
  has_comma = tokens.lower(unit_end) == "," and tokens.kind(run[0]) != :numeral
  clause = paise_clause(tokens, if has_comma { unit_end + 1 } else { unit_end })

  // "Rs. 0.50 Paise Fifty Only" has its paise already, and then spells them out.
  is_restated = tokens.lower(end - 1).has('.') and tokens.kind(end) == :paise
  (paise, tail) = (if is_restated { none } else { clause }) else (List<Int>(), unit_end)
  phrase = Phrase { rupees: terms_of(tokens, run), paise: terms_of(tokens, paise) }
  Wording { from, number: run[0], unit: end, unit_end, tail, to: after_tail(tokens, tail), phrase }
}

// Whether this is the "fifty" of "fifty-five".
fn is_compound_ten(tokens: Tokens, at: Int) -> Bool {
  ones = if tokens.lower(at + 1) == "-" { at + 2 } else { at + 1 }
  tokens.kind(at) is :number(20..=90) and tokens.kind(ones) is :number(1..=9)
}

// A currency after a number belongs to it, unless it opens the next amount.
fn after_unit(tokens: Tokens, from: Int) -> Int {
  proved require 0 <= from <= tokens.all.size
  claim tokens.shows(from, result)

  at = if tokens.lower(from) == "indian" { from + 1 } else { from }
  is_noun = tokens.as_written(at) is "rupees" | "rupee"
  is_close = tokens.is_near(from) or is_noun and tokens.gap(from) == :line
  if tokens.kind(at) is not :rupees | :rupee_sign or not is_close { return from }
  next = after_currency(tokens, at)
  opens_next =
    tokens.is_count(next) and not tokens.starts_line(next) and paise_clause(tokens, next) is none
  if opens_next and not is_noun { from } else { at + 1 }
}

// The number in "and fifty paise" or "and paise fifty", and where the clause ends.
fn paise_clause(tokens: Tokens, from: Int) -> (List<Int>, Int)? {
  proved require 0 <= from <= tokens.all.size
  claim if result is some((_, end)) { tokens.shows(from, end) }

  at = if tokens.lower(from) is "and" | "&" { from + 1 } else { from }
  if tokens.gap(from) is :paragraph | :wide { return none }
  if tokens.is_hundredths(at) { return ([at], at + 3) }
  if tokens.lower(at) is "no" | "nil" and tokens.kind(at + 1) == :paise { return ([], at + 2) }
  if not tokens.is_count(at) { return paise_first_at(tokens, at) }
  run = number_run(tokens, at)
  end = run[run.size - 1] + 1
  if tokens.kind(end) == :paise and run.size <= 2 { (run, end + 1) } else { none }
}

fn paise_first_at(tokens: Tokens, at: Int) -> (List<Int>, Int)? {
  claim if result is some((_, end)) { tokens.shows(at, end) }

  if tokens.kind(at) != :paise { return none }
  if tokens.starts_line(at + 1) and not follows_joint(tokens, at) { return none }

  // In "fifty paise nil balance", the nil belongs to the word after it.
  if tokens.lower(at + 1) == "nil"
      and (follows_joint(tokens, at) or not tokens.is_near_word(at + 2)) {
    return ([], at + 2)
  }

  if not tokens.is_count(at + 1) { return none }
  run = number_run(tokens, at + 1)
  end = run[run.size - 1] + 1
  if run.all(part => tokens.is_count(part)) { (run, end) } else { none }
}

fn after_tail(tokens: Tokens, from: Int) -> Int {
  proved require 0 <= from <= tokens.all.size
  claim tokens.shows(from, result)

  at = if tokens.is_closing_stroke(from) { from + 2 } else { from }
  if tokens.kind(at) == :only and tokens.gap(at) != :paragraph { at + 1 } else { at }
}
