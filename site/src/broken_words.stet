// "(Rupees Five Lakh - Fifty Thousand Only)" breaks off at its dash, but isn't five lakh.
import ./currencies { is_other_currency }
import ./labels { form_label_before }
import ./runs { longest_run }
import ./tokens { Tokens }
import ./vocabulary { linking_words, word_list }
import ./wordings { Wording }

// After one of these, an amount is given again in another form.
const restating_words = word_list("i ie viz say words figures amount total")

// Where such words really end, if more of a number comes before an "only", their closing bracket
// or the end of their label's line.
pub fn broken_words_end(tokens: Tokens, wording: Wording) -> Int? {
  is_bracketed = tokens.is_opening(wording.from - 1)
  is_labelled = is_restatement(tokens, wording.from)
  is_closed = wording.tail < wording.to
  has_currency = wording.number > wording.from
  if tokens.kind(wording.number) == :numeral { return none }
  if not (is_bracketed or is_labelled or has_currency and not is_closed) { return none }

  // `end` is just after the latest number, and `needs_only` says that it's not plainly a part.
  var end: Int? = none, at_line_end: Int? = none
  var needs_only = false, has_wrapped = false
  for at in wording.to..wording.to + longest_run {
    if tokens.starts_line(at) and not is_bracketed {
      if is_labelled and not has_wrapped and not needs_only { at_line_end = end }
      if is_closed or tokens.gap(at) == :paragraph { break }
      has_wrapped = true
    }

    if tokens.kind(at) == :only or is_bracketed and tokens.is_closing(at) {
      if end is not none and (tokens.kind(at) == :only or not needs_only) { return at }
      break
    }

    is_close = not is_closed and not has_wrapped and (is_bracketed or tokens.is_near(at))
    match tokens.kind(at) {
      :number(_) | :hundred | :scale(_) | :half | :misspelt | :paise => end = at + 1
      :numeral if is_close or tokens.is_unit(at + 1) => end = at + 1
      :shielded if is_close => (end, needs_only) = (some(at + 1), true)
      :symbol if not tokens.is_opening(at) and not tokens.is_closing(at) =>
        needs_only = needs_only or tokens.lower(at) == "%"
      :word if tokens.lower(at) is "and" | "ps" => {}
      :rupees if not tokens.is_count(at + 1) => {}
      :word | :rupees
        if is_close and (is_bracketed or is_labelled) and could_be_inside(tokens, at) =>
          (end, needs_only) = (none, true)
      else => break
    }
  }

  at_line_end
}

// Whether a label, an "i.e." or the like comes just before this token.
fn is_restatement(tokens: Tokens, from: Int) -> Bool {
  var last = from - 1
  while last > from - 4 and tokens.kind(last) == :symbol { last -= 1 }

  form_label_before(tokens, from) is not none
    or tokens.lower(last) is "ie" | "viz" | "say" | "words"
    or (tokens.lower(last - 2), tokens.lower(last)) == ("i", "e")
    or (tokens.lower(last - 1), tokens.lower(last)) == ("that", "is")
}

// A word that begins no clause, sentence or other sum.
fn could_be_inside(tokens: Tokens, at: Int) -> Bool {
  is_clause = tokens.is_among(at, linking_words) and tokens.lower(at) is not "plus" | "with"
  not is_clause
    and tokens.lower(at - 1) is not "." | ";"
    and not tokens.is_among(at, restating_words)
    and not is_other_currency(tokens, at)
}
