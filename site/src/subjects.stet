// Tells from its surroundings what a number is about.
import ./count_labels { has_count_label }
import ./currencies { is_marked_foreign, names_other_rupees }
import ./dates { is_year }
import ./labels { follows_figure_label, last_label_word }
import ./mentions { Mention }
import ./money { Scale }
import ./only_brackets { is_before_rupees_only }
import ./remarks { bracket_after_remark }
import ./tokens { Tokens }
import ./vocabulary { linking_words, word_list }
import ./wordings { Wording }

pub type Subject =
  | rupees
  // The digits in "Amount: 5000". They're money if they have words, whatever those say.
  | labelled_digits
  // Money if it's paired with an amount, as the words in "₹500 (five hundred)" are.
  | maybe_rupees
  // Bare digits that may well be a reference. They're money only if the words beside them agree.
  | bare_digits
  | foreign
  | rate
  | count
  // One of several numbers in a row under a scale, or any other in that schedule.
  | column
  // Digits such as 2026 that end a row under a scale, and have no words.
  | year

const counted_things = word_list("""
  transactions txns payments transfers remittances refunds chargebacks disputes cheques invoices
  mandates accounts cards terminals atms branches banks merchants customers users people employees
  items entries records messages requests cases units shares times percent %
  """)

const kinds_of_thing =
  word_list("upi imps neft rtgs card pos new active failed successful retail daily monthly")

pub const before_a_sum =
  word_list("of pay paid remit remitted credit credited debit debited amount sum total")

pub fn subject_of(tokens: Tokens, wording: Wording, mention: Mention) -> Subject {
  if names_other_rupees(tokens, wording.from - 1) { return :foreign }
  if mention.shape.names_currency() {
    is_a_rate = is_rate(wording) and not is_before_rupees_only(tokens, wording.to)
    return if is_a_rate { :rate } else { :rupees }
  }

  if is_marked_foreign(tokens, wording, mention.shape) { return :foreign }
  if has_count_label(tokens, wording.from, wording.to) { return :count }
  if looks_like_money(tokens, wording, mention) {
    return if is_counting(tokens, wording.to) { :count } else { :rupees }
  }

  is_labelled = follows_figure_label(tokens, wording.from)
    and tokens.lower(wording.to) != "%"
    and not totals_things(tokens, wording)
  if mention.shape.form == :figures and is_labelled { return :labelled_digits }

  is_where_a_sum_goes =
    tokens.starts_line(wording.from) or tokens.is_among(wording.from - 1, before_a_sum)
  is_before_bracket = tokens.lower(tokens.after_debit_or_credit(wording.to)) == "("
  is_before_remark = tokens.is_among(wording.from - 1, before_a_sum)
    and counts_nothing(tokens, wording.to)
    and bracket_after_remark(tokens, wording.to) is not none
  could_be_figure = (is_where_a_sum_goes and is_before_bracket or is_before_remark)
    and not is_year(tokens.lower(wording.number))
  if could_be_figure or not tokens.is_plain_digits(wording.number) {
    :maybe_rupees
  } else {
    :bare_digits
  }
}

// A number before "per month" or a remark may be a sum, but not one before "days" or "per cent".
pub fn counts_nothing(tokens: Tokens, after: Int) -> Bool {
  tokens.is_opening(after)
    or tokens.is_among(after, linking_words) and tokens.lower(after + 1) != "cent"
}

// An exchange rate has four decimals, and is under a thousand rupees.
fn is_rate(wording: Wording) -> Bool {
  wording.phrase.rupees is [:digits(numeral)] and numeral.places == 4 and numeral.whole < 1000
}

fn looks_like_money(tokens: Tokens, wording: Wording, mention: Mention) -> Bool {
  if not wording.phrase.paise.is_empty() or mention.shape.tail.has('/') { return true }
  if mention.shape.form != :figures { return is_large(tokens, wording, mention) }

  // With odd commas, "12,50,00" is round enough to be a slip, while "3,7,12" is a list.
  (whole, _) = tokens.lower(wording.number).cut('.')
  whole.has(',')
    and (mention.meaning is :sure(_) or whole.ends_with("00"))
    and not is_serial_list(whole)
}

pub fn is_counting(tokens: Tokens, after: Int) -> Bool {
  var at = after
  while tokens.is_among(at, kinds_of_thing) { at += 1 }

  tokens.is_near(after) and tokens.is_among(at, counted_things)
}

// Unlike an amount, a total may be of anything, as in "Total: 25 instalments".
fn totals_things(tokens: Tokens, wording: Wording) -> Bool {
  next = wording.to
  is_plural = tokens.is_near_noun(next) and tokens.lower(next).ends_with("s")
  label = last_label_word(tokens, wording.from) else return false
  tokens.lower(label) == "total" and (is_plural or is_counting(tokens, next))
}

// "2.5 crore" is money with no more said, but "two thousand" and "thanks a million" aren't.
fn is_large(tokens: Tokens, wording: Wording, mention: Mention) -> Bool {
  if not tokens.is_count(wording.number) { return false }
  is_short_form = mention.shape.form == :short_form
  (mention.value() else 0) >= Scale.lakh.paise()
    or wording.phrase.rupees.any(
      term => term is :scale(scale) and (is_short_form or scale != :thousand)
    )
}

// "101,102,105" lists three things, and isn't a hundred and one million.
fn is_serial_list(digits: Str) -> Bool {
  numbers = digits.split(',').list().filter_map(group => group.parse_digits(10))
  numbers.first() is some(100..=999)
    and every at in 1..numbers.size { 0 < numbers[at] - numbers[at - 1] <= 10 }
}
