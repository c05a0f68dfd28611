// Decides whether an amount's words were read whole, so that no pair agrees with just a part of
// them. Three checks share the job, each for what the one before lets through.
//
// 1. Before any number is read, `formal_words_end` finds a "(Rupees … Only)" that can hold nothing
//    but an amount. Any unknown word in it is marked as a slip, and so is read with the rest.
// 2. As each amount is read, `ending_of` looks on from where its words stop. In "Five Lakh - Fifty
//    Thousand Only" they stop at the dash, but aren't five lakh.
// 3. Once a bracket's amount has been tied to a figure, `is_alone_in` looks over the whole bracket,
//    for a number before the amount too.
import ./currencies { is_other_currency }
import ./finding { Found }
import ./labels { form_label_before }
import ./only_brackets { Bracket }
import ./runs { longest_run }
import ./tokens { Tokens }
import ./vocabulary { linking_words, word_list }
import ./wordings { Wording }

pub type Ending =
  | whole
  // They go on up to this token, and an answer may write over all of that.
  | broken(end: Int)
  // They go on past a date, a reference or a clause, which no answer may write over.
  | cut_short

// What shows where some words end. In a sentence, only an "only" does.
type Setting = bracket | label | sentence

// What may come between some words and the rest of them. Each allows more than the one before.
type Leeway = marks | digits | remarks

// What has come since some words stopped.
data Rest {
  // Just after the latest number, unless another word has followed it.
  number_end: Int? = none,
  // Past a word, a remark, a date or the like, only an "only" ties a number on.
  needs_only: Bool = false,
  open_brackets: Int = 0,
}

const most_formal_tokens = 60

// After one of these, an amount is given again in another form.
const restating_words = word_list("i ie viz say words figures amount total")

// Where the "Only" is, if a "(Rupees … Only)" opens here and doesn't read as a clause, with a "by"
// or a "per".
pub fn formal_words_end(tokens: Tokens, from: Int) -> Int? {
  if tokens.lower(from) != "(" or tokens.kind(from + 1) != :rupees { return none }
  for at in from + 1..from + most_formal_tokens {
    if tokens.kind(at) == :only { return at }
    is_clause = tokens.is_among(at, linking_words) and tokens.lower(at) is not "and" | "a"
    if is_clause or tokens.lower(at) is "(" | ")" or tokens.gap(at) == :paragraph { break }
  }

  none
}

pub fn ending_of(tokens: Tokens, wording: Wording) -> Ending {
  proved require wording.is_shown_in(tokens)
  claim if result is :broken(end) { tokens.shows(wording.to, end) }

  end = real_end(tokens, wording) else return :whole
  if tokens.all[wording.to..end].any(token => token.kind == :shielded) { return :cut_short }
  if any at in wording.to..end { is_worth_keeping(tokens, at) } { :cut_short } else { :broken(end) }
}

// Whether the bracket has no other number. A word that the page doesn't know, just after an
// amount's words, may be more of them.
pub fn is_alone_in(tokens: Tokens, amount: Found, bracket: Bracket) -> Bool {
  // The 18 of "(with 18% GST, in words: … Only)" is in the label, and not in the words.
  is_labelled = form_label_before(tokens, amount.wording.from) is not none
  start = if is_labelled { amount.wording.from } else { bracket.opening }
  has_other_number = any at in start..bracket.only {
    not (amount.wording.from <= at < amount.wording.to)
      and (tokens.term(at) is not none or tokens.kind(at) is :shielded | :paise)
  }

  not has_other_number
    and not (amount.mention.shape.form == :words and is_before_unknown_word(tokens, amount.wording))
}

// A bracket may wrap, so the word counts on the next line too.
pub fn is_before_unknown_word(tokens: Tokens, wording: Wording) -> Bool {
  not wording.has_tail() and tokens.is_noun(wording.to)
}

// Where some words really end, if more of a number comes after them.
fn real_end(tokens: Tokens, wording: Wording) -> Int? {
  if tokens.kind(wording.number) == :numeral { return none }
  if tokens.is_opening(wording.from - 1) { return closing_after(tokens, wording, :bracket) }
  if is_restatement(tokens, wording.from) {
    if closing_after(tokens, wording, :label) is some(end) { return end }
    return end_on_line(tokens, wording)
  }

  if wording.has_tail() { none } else { closing_after(tokens, wording, :sentence) }
}

// The "only" or the bracket that closes the words, if more of a number comes before it.
fn closing_after(tokens: Tokens, wording: Wording, setting: Setting) -> Int? {
  var rest = Rest {}, has_wrapped = false
  for at in wording.to..wording.to + longest_run {
    if tokens.starts_line(at) and setting != :bracket {
      if wording.has_tail() or tokens.gap(at) == :paragraph { break }
      has_wrapped = true
    }

    if rest.is_closed_at(tokens, at, wording, setting) { return at }
    leeway = if has_wrapped { Leeway.marks } else { leeway_at(tokens, at, wording, setting) }
    rest = try rest.after(tokens, at, leeway)
  }

  none
}

// With nothing to close them, labelled words go on to the last number on their line.
fn end_on_line(tokens: Tokens, wording: Wording) -> Int? {
  var rest = Rest {}
  for at in wording.to..wording.to + longest_run {
    if tokens.starts_line(at) {
      return if rest.needs_only { none } else { rest.number_end }
    }

    rest = try rest.after(tokens, at, leeway_at(tokens, at, wording, :label))
  }

  none
}

fn leeway_at(tokens: Tokens, at: Int, wording: Wording, setting: Setting) -> Leeway {
  match setting {
    _ if wording.has_tail() => :marks
    :bracket => :remarks
    _ if not tokens.is_near(at) => :marks
    :label => :remarks
    :sentence => :digits
  }
}

fn Rest.is_closed_at(self, tokens: Tokens, at: Int, wording: Wording, setting: Setting) -> Bool {
  if @number_end is none or @open_brackets > 0 { return false }
  if tokens.is_closing(at) { return setting == :bracket and not @needs_only }

  // With no currency, words in a sentence are one amount only if their figure comes next.
  tokens.kind(at) == :only
    and (setting != :sentence or wording.number > wording.from or tokens.is_opening(at + 1))
}

// This is none if the words can't go on past this token.
fn Rest.after(self, tokens: Tokens, at: Int, leeway: Leeway) -> Rest? {
  match tokens.kind(at) {
    :number(_) | :hundred | :scale(_) | :half | :misspelt | :paise => Rest {
      ..self,
      number_end: at + 1,
    }
    :numeral if @open_brackets == 0 and (leeway != :marks or tokens.is_unit(at + 1)) => Rest {
      ..self,
      number_end: at + 1,
    }
    :shielded if leeway != :marks => Rest { ..self, number_end: at + 1, needs_only: true }
    :symbol => @after_mark(tokens, at, leeway)
    :word if tokens.lower(at) is "and" | "ps" => self
    :rupees if not tokens.is_count(at + 1) => self
    :word | :rupees if leeway == :remarks and could_be_inside(tokens, at) => Rest {
      ..self,
      number_end: none,
      needs_only: true,
    }
    else => none
  }
}

fn Rest.after_mark(self, tokens: Tokens, at: Int, leeway: Leeway) -> Rest? {
  if tokens.is_opening(at) {
    if leeway != :remarks { return none }
    Rest { ..self, open_brackets: @open_brackets + 1, needs_only: true }
  } else if tokens.is_closing(at) {
    if @open_brackets == 0 { return none }
    Rest { ..self, open_brackets: @open_brackets - 1 }
  } else {
    Rest { ..self, needs_only: @needs_only or tokens.lower(at) == "%" }
  }
}

// Whether this token says more than a slip would, so that no answer should write over it.
fn is_worth_keeping(tokens: Tokens, at: Int) -> Bool {
  tokens.is_opening(at)
    or tokens.is_among(at, linking_words) and tokens.lower(at) is not "and" | "plus"
}

// Whether a label, an "i.e." or the like comes just before this token.
fn is_restatement(tokens: Tokens, from: Int) -> Bool {
  var last = from - 1
  while last > from - 4 and tokens.kind(last) == :symbol { last -= 1 }

  form_label_before(tokens, from) is not none
    or tokens.lower(last) is "ie" | "viz" | "say" | "words"
    or tokens.lower(last) == "e" and tokens.lower(last - 2) == "i"
    or tokens.lower(last) == "is" and tokens.lower(last - 1) == "that"
}

// A word that begins no sentence, other form or foreign sum.
fn could_be_inside(tokens: Tokens, at: Int) -> Bool {
  tokens.lower(at - 1) is not "." | ";"
    and not tokens.is_among(at, restating_words)
    and not is_other_currency(tokens, at)
}
