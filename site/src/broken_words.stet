// "(Rupees Five Lakh - Fifty Thousand Only)" breaks off at its dash, but isn't five lakh.
import ./currencies { is_other_currency }
import ./labels { form_label_before }
import ./runs { longest_run }
import ./tokens { Tokens }
import ./vocabulary { linking_words, word_list }
import ./wordings { Wording }

// After one of these, an amount is given again in another form.
const restating_words = word_list("i ie viz say words figures amount total")

// Where such words really end, if more of a number comes before an "only", their closing bracket
// or the end of their label's line.
pub fn broken_words_end(tokens: Tokens, wording: Wording) -> Int? {
  if tokens.kind(wording.number) == :numeral { return none }
  is_bracketed = tokens.is_opening(wording.from - 1)
  is_labelled = is_restatement(tokens, wording.from)
  is_closed = wording.tail < wording.to
  is_set_apart = is_bracketed or is_labelled
  if is_closed and not is_set_apart { return none }

  // `end` is just after the latest number. Past a word or the like, only an "only" ties it on.
  var end: Int? = none, at_line_end: Int? = none
  var needs_only = false, has_wrapped = false, depth = 0
  for at in wording.to..wording.to + longest_run {
    if tokens.starts_line(at) and not is_bracketed {
      if is_labelled and not has_wrapped and not needs_only { at_line_end = end }
      if is_closed or tokens.gap(at) == :paragraph { break }
      has_wrapped = true
    }

    // With no currency, words in a sentence are one amount only if their figure comes next.
    is_formal = is_set_apart or wording.number > wording.from or tokens.is_opening(at + 1)
    if tokens.kind(at) == :only and is_formal and end is not none and depth == 0 { return at }
    if tokens.is_closing(at) and depth == 0 {
      return if is_bracketed and end is not none and not needs_only { at } else { at_line_end }
    }

    is_close = not is_closed and not has_wrapped and (is_bracketed or tokens.is_near(at))
    can_digress = is_close and is_set_apart
    match tokens.kind(at) {
      :number(_) | :hundred | :scale(_) | :half | :misspelt | :paise => end = at + 1
      :numeral if depth == 0 and (is_close or tokens.is_unit(at + 1)) => end = at + 1
      :shielded if is_close => (end, needs_only) = (some(at + 1), true)
      :symbol if tokens.is_opening(at) and can_digress => (depth, needs_only) = (depth + 1, true)
      :symbol if tokens.is_closing(at) => depth -= 1
      :symbol if not tokens.is_opening(at) => needs_only = needs_only or tokens.lower(at) == "%"
      :word if tokens.lower(at) is "and" | "ps" => {}
      :rupees if not tokens.is_count(at + 1) => {}
      :word | :rupees if can_digress and could_be_inside(tokens, at) =>
        (end, needs_only) = (none, true)
      else => break
    }
  }

  at_line_end
}

// Whether this token says more than a slip would, so that no answer should write over it.
pub fn is_worth_keeping(tokens: Tokens, at: Int) -> Bool {
  tokens.is_opening(at)
    or tokens.is_among(at, linking_words) and tokens.lower(at) is not "and" | "plus"
}

// Whether a label, an "i.e." or the like comes just before this token.
fn is_restatement(tokens: Tokens, from: Int) -> Bool {
  var last = from - 1
  while last > from - 4 and tokens.kind(last) == :symbol { last -= 1 }

  form_label_before(tokens, from) is not none
    or tokens.lower(last) is "ie" | "viz" | "say" | "words"
    or tokens.lower(last) == "e" and tokens.lower(last - 2) == "i"
    or tokens.lower(last) == "is" and tokens.lower(last - 1) == "that"
}

// A word that begins no sentence, other form or foreign sum.
fn could_be_inside(tokens: Tokens, at: Int) -> Bool {
  tokens.lower(at - 1) is not "." | ";"
    and not tokens.is_among(at, restating_words)
    and not is_other_currency(tokens, at)
}
