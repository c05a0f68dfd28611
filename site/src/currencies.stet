// Finds the sign, code or name that marks a number as another currency.
import ./mentions { Shape }
import ./tokens { Tokens }
import ./vocabulary { word_list }
import ./wordings { Wording }

// ISO 4217, with a few that were withdrawn lately, and without INR and the words ALL and TOP. In
// these letters BOB and SVC are banks, and DOP is the post office.
const codes = word_list("""
  AED AFN AMD ANG AOA ARS AUD AWG AZN BAM BBD BDT BGN BHD BIF BMD BND BOV BRL BSD BTN BWP BYN
  BZD CAD CDF CHE CHF CHW CLF CLP CNY COP COU CRC CUC CUP CVE CZK DJF DKK DZD EGP ERN ETB EUR
  FJD FKP GBP GEL GHS GIP GMD GNF GTQ GYD HKD HNL HRK HTG HUF IDR ILS IQD IRR ISK JMD JOD JPY KES
  KGS KHR KMF KPW KRW KWD KYD KZT LAK LBP LKR LRD LSL LYD MAD MDL MGA MKD MMK MNT MOP MRU MUR MVR
  MWK MXN MXV MYR MZN NAD NGN NIO NOK NPR NZD OMR PAB PEN PGK PHP PKR PLN PYG QAR RON RSD RUB RWF
  SAR SBD SCR SDG SEK SGD SHP SLE SLL SOS SRD SSP STN SYP SZL THB TJS TMT TND TRY TTD TWD TZS
  UAH UGX USD USN UYI UYU UYW UZS VED VES VND VUV WST XAD XAF XAG XAU XBA XBB XBC XBD XCD XCG XDR
  XOF XPD XPF XPT XSU XTS XUA XXX YER ZAR ZMW ZWG ZWL
  """)

// These needn't be in capitals.
const signs = word_list("""
  $ € £ ¥ ₩ ₦ ₱ ₽ ₺ ₪ ฿ ৳ usd eur gbp jpy chf aed sar sgd hkd aud cad cny npr lkr pkr bdt
  """)

const names = word_list("""
  dollar dollars euro euros pound pounds sterling yen yuan renminbi dirham dirhams riyal riyals rial
  rials dinar dinars franc francs taka baht ringgit rupiah rand peso pesos rouble roubles ruble
  rubles lira krona kronor krone kroner shilling shillings naira shekel shekels cents
  """)

// One of these has to lead on to a name or a sign, as in "Hong Kong dollars".
const name_openings = word_list("""
  american australian bahraini bangladeshi british canadian chinese danish egyptian hong kong
  indonesian israeli japanese jordanian kenyan korean kuwaiti malaysian mexican new zealand nigerian
  norwegian omani philippine qatari russian saudi singapore south african sri swedish swiss thai
  turkish uae united states us
  """)

// These countries have rupees of their own.
const other_rupees = word_list("nepalese nepali pakistani lankan mauritian")
const countries = word_list("nepal pakistan lanka mauritius")

// A country's bare name may be where Indian rupees are sent, as in "to Nepal Rs. 500".
pub fn names_other_rupees(tokens: Tokens, at: Int) -> Bool {
  tokens.is_among(at, other_rupees)
    or tokens.kind(at + 1) == :rupees and tokens.is_near(at + 1) and tokens.is_among(at, countries)
}

fn ends_other_rupees(tokens: Tokens, at: Int) -> Bool {
  tokens.kind(at) == :rupees and names_other_rupees(tokens, at - 1)
}

pub fn is_marked_foreign(tokens: Tokens, wording: Wording, shape: Shape) -> Bool {
  // TWD and LAK look like slips for "two" and "lakh", so the number may have taken one in.
  is_currency_code(tokens, wording.from)
    or is_currency_code(tokens, wording.tail - 1)
    or is_after_other_currency(tokens, wording, shape)
    or is_before_other_currency(tokens, wording.to)
}

fn is_after_other_currency(tokens: Tokens, wording: Wording, shape: Shape) -> Bool {
  from = wording.from
  var before = from - 1
  if tokens.lower(before) is "-" | "–" { before -= 1 }
  if tokens.lower(before) == ":" { before -= 1 }
  if tokens.lower(before) == ")" and tokens.lower(before - 2) == "(" { before -= 1 }
  if not is_other_currency(tokens, before) and not ends_other_rupees(tokens, before) {
    return false
  }

  if before == from - 1 and tokens.is_near(from) { return true }

  // Formal words may wrap after their currency, but any other number that begins a line is new.
  can_wrap = shape.form == :words and (not shape.tail.is_empty() or tokens.lower(wording.to) == ")")
  (can_wrap or not tokens.starts_line(from)) and not closes_a_sum(tokens, before)
}

// The dollars in "2 million US dollars: 16.6 crore" belong to the first number alone.
fn closes_a_sum(tokens: Tokens, currency: Int) -> Bool {
  var at = if ends_other_rupees(tokens, currency) { currency - 1 } else { currency }
  while tokens.is_among(at - 1, name_openings) { at -= 1 }

  tokens.is_near(at) and tokens.term(at - 1) is not none and not is_small_count(tokens, at - 1)
}

pub fn is_before_other_currency(tokens: Tokens, after: Int) -> Bool {
  if not tokens.is_near(after) { return false }
  if is_sign(tokens, after) { return not begins_a_sum(tokens, after + 1) }
  var name = after
  while tokens.is_among(name, name_openings) { name += 1 }

  is_other_currency(tokens, name) or names_other_rupees(tokens, name) or is_us(tokens, after)
}

// Steps back over the words of a currency that end just before this token, if there are any.
pub fn currency_start(tokens: Tokens, end: Int) -> Int {
  var at = end
  while is_part_of_currency(tokens, at - 1) { at -= 1 }

  at
}

pub fn is_part_of_currency(tokens: Tokens, at: Int) -> Bool {
  is_other_currency(tokens, at)
    or tokens.is_among(at, name_openings)
    or names_other_rupees(tokens, at)
    or ends_other_rupees(tokens, at)
    or any start in at - 3..=at { tokens.lower(start) == "u" and is_us(tokens, start) }
}

// "2 million US" needs no more said, but "u/s" is "under section".
fn is_us(tokens: Tokens, at: Int) -> Bool {
  tokens.as_written(at) == "US"
    or tokens.lower(at) == "u" and tokens.lower(at + 1) == "." and tokens.lower(at + 2) == "s"
}

// The code goes with the next number in "2.5 crore USD 300,000", but not in "5,000 USD two days
// ago".
fn begins_a_sum(tokens: Tokens, at: Int) -> Bool {
  tokens.is_count(at)
    and tokens.is_near(at)
    and not (is_small_count(tokens, at) and tokens.is_near_noun(at + 1))
}

fn is_small_count(tokens: Tokens, at: Int) -> Bool {
  tokens.kind(at) is :number(_) or tokens.is_plain_digits(at) and tokens.lower(at).size <= 2
}

pub fn is_other_currency(tokens: Tokens, at: Int) -> Bool {
  is_sign(tokens, at) or is_name(tokens, at)
}

fn is_currency_code(tokens: Tokens, at: Int) -> Bool {
  word = tokens.as_written(at)
  word.size == 3 and word[2] is 'A'..='Z' and codes.any(code => code == word)
}

fn is_sign(tokens: Tokens, at: Int) -> Bool {
  tokens.is_among(at, signs) or is_currency_code(tokens, at)
}

fn is_name(tokens: Tokens, at: Int) -> Bool {
  tokens.is_among(at, names) or tokens.lower(at) == "won" and tokens.lower(at - 1) == "korean"
}
