// Finds reference numbers, by the label before them or by their own shape.
import ./count_labels { has_count_label }
import ./currencies { is_other_currency }
import ./labels { ends_figure_label, follows_figure_label, form_label_before }
import ./numerals { Numeral }
import ./only_brackets { is_before_rupees_only }
import ./subjects { before_a_sum }
import ./tokens { Tokens }
import ./vocabulary { linking_words, word_list }
import ./wordings { wording_at }

// Whatever follows one of these is a reference.
const firm_labels = word_list("""
  # ref refs reference references no nos number numbers id ids code utr rrn arn urn umrn ifsc micr
  swift iban gstin pan cin lei pin
  """)

// One of these may also come before money, as in "credit your account 5 lakh".
const loose_labels = word_list("""
  account accounts acct invoice invoices inv cheque cheques check chq draft drafts dd batch batches
  order orders po txn transaction voucher vouchers receipt ticket case circular mandate serial cycle
  clause clauses section sections para paragraph page pages item items annexure phone tel mobile fax
  """)

// In a schedule with a heading, one of these may be the name of a row, and so may "A/c".
const row_names = word_list("cheque cheques draft drafts invoice invoices account accounts")

// Nobody writes this many digits of money with neither commas nor a currency before them.
const long_number_digits = 9

// A reference seldom has fewer.
const short_number_digits = 4

// A subject line in capitals, such as "REF: PAYMENT OF 5,00,000", isn't a code.
const never_in_a_code = firm_labels + linking_words + before_a_sum + word_list("gst tds")

const most_prefix_tokens = 4
const most_label_words = 6

// Where the reference that starts at this token ends, if one does.
pub fn reference_end(tokens: Tokens, at: Int) -> Int? {
  proved require 0 <= at < tokens.all.size

  end = tokens.cluster_end(at)
  if not tokens.all[at..end].any(token => token.kind == :numeral) { return none }
  if is_marked_as_money(tokens, at, end) or is_counted(tokens, at, end) { return none }
  if is_spelled_out(tokens, at, end) { return none }
  if is_labelled(tokens, at, end) {
    return end_of_list(tokens, at, end_of_digit_groups(tokens, end))
  }

  // "Amount: 125000000" and "Amount Rs-5000" have the shape of a reference, but say what they are.
  is_figure = tokens.kind(end - 1) == :numeral and follows_figure_label(tokens, end - 1)
  if is_figure and (end == at + 1 or end == at + 3 and tokens.lower(at + 1) != "/") { return none }

  is_reference = if end == at + 1 { is_serial_number(tokens, at) } else { is_code(tokens, at, end) }
  if is_reference { end } else { none }
}

// Whether this could be a part of a reference's label, as each word of "A/c No." or "Ref: SETT" is.
pub fn is_label_word(tokens: Tokens, at: Int) -> Bool {
  is_capitals = tokens.kind(at) == :word and tokens.is_in_capitals(at)
  tokens.is_among(at, firm_labels)
    or tokens.is_among(at, loose_labels)
    or tokens.lower(at) == "a" and tokens.lower(at + 1) == "/"
    or ends_account_label(tokens, at)
    or is_capitals and tokens.is_among(label_before(tokens, at), firm_labels)
}

// Whether this has commas or two decimals, and such a name for its label, with no "Ref" or "No."
pub fn could_be_row_amount(tokens: Tokens, at: Int) -> Bool {
  if tokens.kind(at) != :numeral or tokens.starts_line(at) { return false }
  label = label_before(tokens, at)
  if not tokens.is_among(label, row_names) and not ends_account_label(tokens, label) {
    return false
  }

  is_like_money = tokens.lower(at).has(',') or (Numeral.read(tokens.lower(at))?.places else 0) >= 2
  is_like_money and not has_ref_or_no(tokens, label)
}

// Whether digits that weren't taken for a reference could still be one, as in "Invoice ...... 4471"
// or "Our reference with the bank: 4471".
pub fn could_be_reference(tokens: Tokens, digits: Int) -> Bool {
  if not tokens.is_plain_digits(digits) or tokens.lower(digits).size < short_number_digits {
    return false
  }

  last = before_leaders(tokens, digits)
  if tokens.is_among(last, loose_labels) or ends_account_label(tokens, last) { return true }
  var at = digits
  while not tokens.starts_line(at) and tokens.kind(at - 1) is not :numeral | :shielded {
    at -= 1
    if tokens.is_among(at, firm_labels) { return true }
  }

  false
}

fn ends_account_label(tokens: Tokens, at: Int) -> Bool {
  tokens.lower(at) == "c" and tokens.lower(at - 1) == "/"
}

// As in "Ref: our invoice", but not "Ref 4471, cheques", where it has its own number.
fn has_ref_or_no(tokens: Tokens, label: Int) -> Bool {
  var at = label
  while not tokens.starts_line(at) and tokens.kind(at - 1) != :numeral {
    at -= 1
    if tokens.lower(at) is "ref" | "refs" | "reference" | "references" { return true }
    if tokens.lower(at) is "no" | "nos" and tokens.lower(at + 1) == "." { return true }
  }

  false
}

// The dash of "Total-5,00,000" stands for a colon, but that of "Ref: TOTAL-4471" is part of a code.
pub fn is_label_before_dash(tokens: Tokens, at: Int) -> Bool {
  if not tokens.is_dash(at + 1) or not ends_figure_label(tokens, at) { return false }
  label = label_before(tokens, at)
  not tokens.is_among(label, firm_labels)
    and (label == at - 1 or not is_labelled(tokens, at, tokens.cluster_end(at)))
}

// A closing "/-" or an "Amount of cheque:" outweighs a loose label or a code's shape.
fn is_marked_as_money(tokens: Tokens, at: Int, end: Int) -> Bool {
  label = label_before(tokens, at)
  has_one_figure = tokens.all[at..end].find_where(token => token.kind == :numeral) == end - at - 1
  if not has_one_figure or tokens.is_among(label, firm_labels) { return false }
  tokens.is_closing_stroke(end)
    or tokens.lower(label - 2) is "amount" | "value" | "limit"
      and tokens.lower(label - 1) is "of" | "per"
      and tokens.lower(label + 1) == ":"
      and tokens.lower(at).has(',')
}

// Its words make money of the figure in "Ref: ₹1,25,000 (Rupees … Only)" or "INR500000 (Rupees …
// Only)". Letters and plain digits after a label, as in "Ref: RS2024001", are still a code.
fn is_spelled_out(tokens: Tokens, at: Int, end: Int) -> Bool {
  proved require 0 <= at < tokens.all.size

  wording = wording_at(tokens, at) else return false
  has_currency =
    wording.number > at or wording.unit_end > wording.unit or tokens.follows_currency(at)
  is_like_a_code = tokens.is_plain_digits(wording.number)
    and tokens.lower(at) is not "₹" | "₨"
    and is_labelled(tokens, at, end)
  has_currency
    and wording.to >= end
    and not is_like_a_code
    and is_before_rupees_only(tokens, wording.to)
}

// "No. of cheques: 1,250" and "No. of IDs: 05" are counts, but not "No. of cheques under Ref 4471".
fn is_counted(tokens: Tokens, at: Int, end: Int) -> Bool {
  if end != at + 1 or not has_count_label(tokens, at, end) { return false }
  label = label_before(tokens, at)
  is_one_reference = tokens.is_among(label, firm_labels) and not tokens.lower(label).ends_with("s")
  not is_one_reference and not has_distant_label(tokens, at, end)
}

fn label_before(tokens: Tokens, at: Int) -> Int {
  var label = at - 1
  while label > at - 4 and is_filler(tokens, label) { label -= 1 }

  label
}

fn is_labelled(tokens: Tokens, at: Int, end: Int) -> Bool {
  label = label_before(tokens, at)
  if tokens.gap(at) == :paragraph or tokens.as_written(at) == "Rs" { return false }
  if tokens.is_among(label, firm_labels) or has_distant_label(tokens, at, end) { return true }
  is_bare = tokens.kind(at) == :numeral and not tokens.follows_currency(at)
  if is_bare and follows_reference_label(tokens, at) { return true }
  if has_long_label(tokens, at, end) { return true }
  names_money =
    tokens.is_unit(end) or tokens.kind(at) == :rupee_sign or tokens.kind(end - 1) is :scale(_)
  (ends_account_label(tokens, label) or tokens.is_among(label, loose_labels)) and not names_money
}

// As in "Ref: KPL SETT 1,25,000" or "Ref (ours): 1,25,000", but not "Ref: NEFT 5 lakh".
fn has_distant_label(tokens: Tokens, at: Int, end: Int) -> Bool {
  is_short_form = tokens.is_unit(end) or tokens.kind(end) is :scale(_) and tokens.lower(at).has('.')
  if tokens.kind(at) != :numeral or is_short_form { return false }
  var start = at
  while start > at - most_prefix_tokens and is_prefix(tokens, start, at) { start -= 1 }

  // With no colon or point, as in "no NEFT 5,00,000", it's just a word.
  label = label_before(tokens, start)
  if label == start - 1 { return false }

  has_remark = tokens.lower(label - 2) == "("
    and tokens.kind(label - 1) == :word
    and tokens.lower(label) == ")"
  tokens.is_among(if has_remark { label_before(tokens, label - 2) } else { label }, firm_labels)
}

// As in "Cheque No. ...... 447123" or "Reference number of the payment: 44712345". "SWIFT" is more
// often the name of a row there.
fn has_long_label(tokens: Tokens, at: Int, end: Int) -> Bool {
  if tokens.kind(at) != :numeral or tokens.is_unit(end) or follows_figure_label(tokens, at) {
    return false
  }

  last = before_leaders(tokens, at)
  is_marked = last < at - 1 or not tokens.is_near(at)
  head = label_head(tokens, last) else return false
  tokens.lower(head) != "swift"
    and (is_marked or tokens.is_plain_digits(at) and not tokens.is_among(last, never_in_a_code))
}

// The token before any dots, dashes or colon that lead up to this one on its line.
fn before_leaders(tokens: Tokens, from: Int) -> Int {
  var at = from
  while not tokens.starts_line(at) and is_leader(tokens, at - 1) { at -= 1 }

  at - 1
}

// One point after a whole word ends its sentence.
fn is_leader(tokens: Tokens, at: Int) -> Bool {
  is_dot =
    tokens.lower(at) == "." and (tokens.kind(at - 1) == :symbol or tokens.kind(at + 1) == :symbol)
  is_dot or tokens.is_dash(at) or tokens.lower(at) is ":" | "…" | "_" | "is"
}

// The firm label that's at `last`, or that an "of" or a "for" and a few words lead on from.
fn label_head(tokens: Tokens, last: Int) -> Int? {
  if tokens.starts_line(last + 1) { return none }
  if tokens.is_among(last, firm_labels) { return last }
  for at in reverse last - most_label_words..=last {
    if tokens.kind(at) != :word or tokens.starts_line(at) { break }
    if tokens.lower(at) is "amount" | "sum" | "total" | "value" { break }
    head = before_point(tokens, at)
    if tokens.lower(at) is not "of" | "for" or not tokens.is_among(head, firm_labels) { continue }

    // By itself, "number of" is a count's label.
    is_number = tokens.lower(head) is "no" | "nos" | "number" | "numbers"
    if not is_number or tokens.is_near(head) and is_label_word(tokens, before_point(tokens, head)) {
      return head
    }
  }

  none
}

fn before_point(tokens: Tokens, at: Int) -> Int {
  if tokens.lower(at - 1) == "." { at - 2 } else { at - 1 }
}

// Whether the token before `next` is a part of a reference's code, such as "SETT" or its point. So
// is the "RS" of "RS 2024001", whose digits have no commas.
fn is_prefix(tokens: Tokens, next: Int, digits: Int) -> Bool {
  at = if tokens.lower(next - 1) == "." and tokens.is_glued(next) { next - 2 } else { next - 1 }
  is_like_currency = tokens.lower(at) is "rs" | "inr" and tokens.is_plain_digits(digits)
  tokens.is_near(next)
    and (tokens.kind(at) == :word or is_like_currency)
    and tokens.is_in_capitals(at)
    and not tokens.is_among(at, never_in_a_code)
    and not is_other_currency(tokens, at)
}

// "Account number (in figures)" still labels a reference, unlike "Amount of cheque in figures".
pub fn follows_reference_label(tokens: Tokens, at: Int) -> Bool {
  ending = form_label_before(tokens, at) else return false
  start = if tokens.is_opening(ending - 1) { ending - 1 } else { ending }
  tokens.is_among(label_before(tokens, start), firm_labels)
}

// What may come between a label and its number. A point after a whole word ends the sentence.
fn is_filler(tokens: Tokens, at: Int) -> Bool {
  match tokens.lower(at) {
    ":" | "-" | "–" => true
    "." => tokens.lower(at - 1).size <= 4
    "is" => tokens.is_among(before_point(tokens, at), firm_labels)
    else => false
  }
}

// An account or a phone number is often written in groups, as in "A/c 5010 0123 4567".
fn end_of_digit_groups(tokens: Tokens, from: Int) -> Int {
  var at = from
  while tokens.is_plain_digits(at) and tokens.is_near(at) and not tokens.is_unit(at + 1) { at += 1 }

  at
}

// A plural label covers each number of the same length, as in "nos. 4,471, 4,472 and 4,480".
fn end_of_list(tokens: Tokens, first: Int, first_end: Int) -> Int {
  var end = first_end
  while tokens.lower(label_before(tokens, first)).ends_with("s")
      and tokens.lower(end) is "," | "and" | "&" | "to"
      and tokens.kind(end + 1) == :numeral
      and tokens.lower(end + 1).size == tokens.lower(first).size
      and not tokens.is_unit(end + 2) {
    end = tokens.cluster_end(end + 1)
  }

  end
}

fn is_serial_number(tokens: Tokens, at: Int) -> Bool {
  digits = tokens.lower(at)
  is_long = digits.size >= long_number_digits
    and not tokens.follows_currency(at)
    and not (tokens.is_near(at) and is_other_currency(tokens, at - 1))
  has_unit = tokens.is_unit(at + 1) or tokens.is_near(at + 1) and tokens.opens_label(at + 1)
  tokens.is_plain_digits(at) and not has_unit and (is_long or is_zero_padded(digits))
}

fn is_zero_padded(digits: Str) -> Bool {
  digits.starts_with("0") and digits.get(1) is some('0'..='9')
}

// Letters and digits that run together are a code, unless they plainly spell money.
fn is_code(tokens: Tokens, at: Int, end: Int) -> Bool {
  parts = tokens.all[at..end]
  if parts.any(token => token.lower == "₹") or tokens.is_hundredths(at) { return false }

  // The middle of "5 lakh-6 lakh" or "5 lakh crore-6 lakh crore".
  if tokens.is_unit(at) and (tokens.is_count(at - 1) or tokens.is_unit(at - 1)) { return false }
  if parts.any(token => is_zero_padded(token.lower)) { return true }
  has_one_numeral = parts.count(token => token.kind == :numeral) == 1
  match parts.map(token => token.kind) {
    // "Rs500" and "INR1,250,000", but not "RS2024".
    [:rupee_sign, :numeral] => tokens.is_plain_digits(at + 1) and not is_glued_figure(tokens, at)
    [:rupee_sign, :numeral, :scale(_)] => false
    // "USD150,000" and "USD2 million", but not "USD2024".
    [:word, :numeral] if is_other_currency(tokens, at) =>
      tokens.is_plain_digits(at + 1) and not tokens.is_unit(end)
    // "2.5cr", "5lakh/month" and "a 2.5-crore limit", but not "12CR".
    [:numeral, :scale(_) | :rupees, ..] | [:numeral, :symbol, :scale(_), ..] if has_one_numeral => {
      is_shouted = tokens.is_in_capitals(at + 1) and tokens.kind(at + 1) != :symbol
      is_shouted and tokens.is_plain_digits(at) and not tokens.follows_currency(at)
    }
    // The ranges "2-3 crore" and "₹500-600", and the fraction in "1/2 crore".
    [:numeral, :symbol, :numeral] => {
      is_range = tokens.follows_currency(at) and tokens.lower(at + 1) is "-" | "–"
      not is_range and tokens.kind(end) is not :scale(_)
    }
    // "₹500/month" and "Rs.500-Rs.600".
    [:numeral, ..] => not (has_one_numeral and (tokens.follows_currency(at) or tokens.is_unit(end)))
    else => true
  }
}

fn is_glued_figure(tokens: Tokens, at: Int) -> Bool {
  tokens.as_written(at) is "Rs" | "rs"
    or tokens.lower(at) == "inr" and tokens.lower(at + 1).size <= 3
}
