// Cuts a letter into words, runs of digits and symbols, and answers small questions about them.
import unicode
import ./money { Scale }
import ./numerals { Numeral }
import ./phrases { Term }
import ./spans { Span }
import ./vocabulary { linking_words, scale_named }

pub type Kind =
  | numeral
  | number(u8)
  | hundred
  | scale(Scale)
  | half
  // ₹, Rs or INR.
  | rupee_sign
  | rupees
  | paise
  | only
  | word
  | misspelt
  | symbol
  // Part of a date or a reference number. No rule for reading an amount accepts one.
  | shielded
  // What lies before the first token and after the last.
  | edge

// What separates a token from the one before it. `wide` is a tab or the gap between columns.
pub type Gap = glued | space | wide | line | paragraph

pub data Token {
  span: Span,
  lower: Text,
  kind: Kind,
  gap: Gap,
  // Whether a colon comes next, even if that colon's own token has been dropped.
  has_colon: Bool = false,
}

pub type Tokens { pub readonly text: Text, pub readonly all: List<Token> }
  // The tokens are separate stretches of the text, in its order.
  claim every token in @all { 0 <= token.span.start < token.span.end <= @text.size }
  claim every later in 0..@all.size {
    every earlier in 0..later { @all[earlier].span.end <= @all[later].span.start }
  }
  // No rule can find a word in a date or a reference.
  claim every token in @all { token.kind != :shielded or token.lower == "" }

const edge = Token { span: Span { start: 0, end: 0 }, lower: "", kind: :edge, gap: :paragraph }

// Each token is just a word, a numeral or a symbol so far. `tokens_of` gives them their meanings.
pub fn Tokens.new(text: Str) -> Tokens {
  claim result.text == text

  var tokens = Tokens { text, all: [] }, rest = text
  loop {
    invariant rest.size <= text.size
    invariant every token in tokens.all { token.span.end <= text.size - rest.size }

    (blank, ahead) = unicode.split_prefix_where(rest, is_blank)
    (piece, kind) = first_piece(ahead) else break
    start = text.size - ahead.size
    span = Span { start, end: start + piece.size }
    if piece == ":" and blank.trim_start().is_empty() and not tokens.all.is_empty() {
      tokens.all[tokens.all.size - 1].has_colon = true
    }

    tokens.all.push(Token { span, lower: spelling_of(piece), kind, gap: gap_of(blank) })
    rest = ahead[piece.size..]
  }

  tokens
}

pub fn Tokens.set_kind(edit self, at: Int, kind: Kind) {
  proved require kind != :shielded
  claim @text == old @text

  @all[at].kind = kind
}

// Makes one numeral of the tokens from `from` up to `to`.
pub fn Tokens.join(edit self, from: Int, to: Int) {
  proved require 0 <= from < to <= @all.size and @kind(from) == :numeral
  claim @text == old @text

  span = @span(from, to)
  @all.remove_range(from + 1, to)
  @all[from].span = span
  @all[from].lower = span.of_text(@text)
}

// Takes out the tokens at these positions, as if each were a space.
pub fn Tokens.drop(edit self, positions: [Int]) {
  claim @text == old @text

  for at in positions {
    if @is_glued(at + 1) { @all[at + 1].gap = :space }
  }

  starts = Set.of(positions.map(at => @all[at].span.start))
  @all.retain(token => not starts.has(token.span.start))
}

// Hides the tokens from `from` up to `to` from every rule that reads amounts.
pub fn Tokens.blank_out(edit self, from: Int, to: Int) {
  claim @has_places_of(old self)
  claim every at, token in @all {
    token.kind == if from <= at < to { Kind.shielded } else { (old @all)[at].kind }
  }

  for at in from..to {
    @all[at].lower = ""
    @all[at].kind = :shielded
  }
}

pub fn Tokens.mark_misspelt(edit self, at: Int) {
  proved require @kind(at) != :shielded
  claim @hides_the_same_as(old self)

  @all[at].kind = :misspelt
}

pub spec fn Tokens.has_places_of(self, other: Tokens) -> Bool {
  @text == other.text
    and @all.size == other.all.size
    and every at, token in @all { token.span == other.all[at].span }
}

pub spec fn Tokens.hides_the_same_as(self, other: Tokens) -> Bool {
  @has_places_of(other) and every at, token in @all {
    (token.kind == :shielded) == (other.all[at].kind == :shielded)
  }
}

// Whether all of this stretch of the text has been blanked out.
pub spec fn Tokens.hides(self, span: Span) -> Bool {
  any from in 0..@all.size {
    any last in from..@all.size {
      span == Span { start: @all[from].span.start, end: @all[last].span.end }
        and every at in from..=last { @all[at].kind == :shielded }
    }
  }
}

// Whether there are tokens all the way from `from` up to `to`, and none has been blanked out.
pub spec fn Tokens.shows(self, from: Int, to: Int) -> Bool {
  0 <= from <= to <= @all.size and every at in from..to { @all[at].kind != :shielded }
}

pub fn Tokens.token(self, at: Int) -> read Token {
  if 0 <= at < @all.size { @all[at] } else { edge }
}

pub fn Tokens.kind(self, at: Int) -> Kind { @token(at).kind }
pub fn Tokens.lower(self, at: Int) -> Str { @token(at).lower }
pub fn Tokens.gap(self, at: Int) -> Gap { @token(at).gap }
pub fn Tokens.as_written(self, at: Int) -> Str { @token(at).span.of_text(@text) }
pub fn Tokens.is_glued(self, at: Int) -> Bool { @gap(at) == :glued }
pub fn Tokens.is_near(self, at: Int) -> Bool { @gap(at) is :glued | :space }
pub fn Tokens.starts_line(self, at: Int) -> Bool { at == 0 or @gap(at) is :line | :paragraph }
pub fn Tokens.is_count(self, at: Int) -> Bool { @kind(at) is :numeral | :number(_) }

// These take square brackets too. A rule that looks for "(" or ")" itself takes only round ones.
pub fn Token.is_opening(self) -> Bool { @lower is "(" | "[" }
pub fn Token.is_closing(self) -> Bool { @lower is ")" | "]" }
pub fn Tokens.is_opening(self, at: Int) -> Bool { @token(at).is_opening() }
pub fn Tokens.is_closing(self, at: Int) -> Bool { @token(at).is_closing() }

pub fn Tokens.is_dash(self, at: Int) -> Bool { @lower(at) is "-" | "–" | "—" }

pub fn Tokens.is_dash_after_colon(self, at: Int) -> Bool {
  @is_dash(at) and @is_near(at) and @lower(at - 1) == ":"
}

// The "/-" or "/=" that closes a figure.
pub fn Tokens.is_closing_stroke(self, at: Int) -> Bool {
  @lower(at) == "/" and @lower(at + 1) is "-" | "–" | "="
}

pub fn Tokens.is_among(self, at: Int, words: [Text]) -> Bool { words.has(@token(at).lower) }

// Any word that isn't part of an amount, in the same column and line as the token before it.
pub fn Tokens.is_near_word(self, at: Int) -> Bool { @kind(at) == :word and @is_near(at) }

// Any word that isn't part of an amount and isn't a linking word passes for a noun.
pub fn Tokens.is_noun(self, at: Int) -> Bool {
  @kind(at) == :word and not @is_among(at, linking_words)
}

// Most rules go by this, since a noun in the next column or line says nothing about a number.
pub fn Tokens.is_near_noun(self, at: Int) -> Bool { @is_near(at) and @is_noun(at) }

pub fn Tokens.has_capital(self, at: Int) -> Bool { @as_written(at).get(0) is some('A'..='Z') }
pub fn Tokens.is_in_capitals(self, at: Int) -> Bool { @as_written(at) == @lower(at).upper_ascii() }
pub fn Tokens.is_in_lower_case(self, at: Int) -> Bool { @as_written(at) == @lower(at) }

// A numeral that makes no sense, such as 1.250.000, becomes a term that has no value.
pub fn Tokens.term(self, at: Int) -> Term? {
  match @kind(at) {
    :numeral => if Numeral.read(@lower(at)) is some(numeral) { :digits(numeral) } else { :unknown }
    :number(number) => :word(number)
    :hundred => :hundred
    :scale(scale) => :scale(scale)
    :half => :half
    :misspelt => :unknown
    else => none
  }
}

// Digits with no comma or point.
pub fn Tokens.is_plain_digits(self, at: Int) -> Bool {
  @kind(at) == :numeral and @lower(at).bytes.all(byte => byte.is_digit())
}

pub fn Tokens.follows_currency(self, at: Int) -> Bool {
  @kind(at - 1) is :rupee_sign | :rupees or @lower(at - 1) == "." and @kind(at - 2) == :rupee_sign
}

// Whether this is the "lakh" of "25 lakh" or the "rupees" of "25 rupees", spelled out.
pub fn Tokens.is_unit(self, at: Int) -> Bool {
  @is_near(at) and match @kind(at) {
    :scale(_) => scale_named(@lower(at)) is not none
    :rupees | :paise => not @is_count(at + 1) and not @opens_label(at)
    else => false
  }
}

// Whether this is the "Rupees" of "Rupees in words:" or "Rupees (in figures):".
pub fn Tokens.opens_label(self, at: Int) -> Bool {
  next = if @is_opening(at + 1) and @is_closing(at + 4) { at + 2 } else { at + 1 }
  @as_written(at) is "Rupees" | "RUPEES"
    and @lower(next) == "in"
    and @lower(next + 1) is "words" | "figures"
}

// A cheque may give its paise as "and 50/100", "& 50/100" or "50/100 Only".
pub fn Tokens.is_hundredths(self, at: Int) -> Bool {
  (@lower(at - 1) is "and" | "&" or @kind(at + 3) == :only)
    and @is_plain_digits(at)
    and @lower(at + 1) == "/"
    and @lower(at + 2) == "100"
}

pub fn Tokens.is_debit_or_credit(self, at: Int) -> Bool {
  @lower(at) is "dr" | "cr" | "debit" | "credit"
}

// Steps over the word that says which side of an account a figure is on, as in "₹500 Dr."
pub fn Tokens.after_debit_or_credit(self, from: Int) -> Int {
  at = if @kind(from) == :symbol { from + 1 } else { from }
  if not @is_debit_or_credit(at) { return from }
  if @lower(at + 1) == "." { at + 2 } else { at + 1 }
}

// Where a run of letters and digits with no blanks in it ends, as in SETT/2027/00125 or 14:30.
pub fn Tokens.cluster_end(self, from: Int) -> Int {
  var at = from + 1
  while @is_glued(at) {
    is_time = @lower(at) == ":" and @is_plain_digits(at - 1) and @is_plain_digits(at + 1)
    is_joint = is_time or @lower(at) is "-" | "–" | "/" | "_"
    if @kind(at) != :symbol {
      at += 1
    } else if is_joint and @is_glued(at + 1) and @kind(at + 1) != :symbol {
      at += 2
    } else {
      break
    }
  }

  at
}

// The text from the token at `from` up to, but not including, the one at `to`.
pub fn Tokens.span(self, from: Int, to: Int) -> Span {
  Span { start: @token(from).span.start, end: @token(to - 1).span.end }
}

fn first_piece(text: Str) -> (Str, Kind)? {
  claim if result is some((piece, kind)) { 0 < piece.size <= text.size and kind != :shielded }

  var rest = text
  first = try rest.next_char()
  if first.is_digit() { return (text[..numeral_size(text)], Kind.numeral) }
  if unicode.is_letter(first) { return (first_word(text), Kind.word) }

  (text[..first.utf8_size()], Kind.symbol)
}

// A form's "Lakh(s)" or "Rupee(s)" is one word.
fn first_word(text: Str) -> Str {
  (word, rest) = unicode.split_prefix_where(text, unicode.is_letter)
  if not rest.starts_with("(s)") and not rest.starts_with("(S)") { return word }
  lower = word.lower_ascii()
  is_unit = scale_named(lower) is not none or lower is "hundred" | "rupee"
  if is_unit { text[..word.size + "(s)".size] } else { word }
}

// What the rules see of a token. Text from a PDF may have a typeset, unbreakable or soft hyphen.
fn spelling_of(piece: Str) -> Text {
  if piece is "\u{2010}" | "\u{2011}" | "\u{2012}" | "\u{ad}" { return "-" }
  lower = piece.lower_ascii()
  if lower.ends_with("(s)") { lower.trim_suffix("(s)") } else { lower }
}

// A comma or a point belongs to a numeral only if a digit follows it.
fn numeral_size(text: Str) -> Int {
  for at, byte in text.bytes {
    is_inner = byte is ',' | '.' and text.get(at + 1) is some('0'..='9')
    if not byte.is_digit() and not is_inner { return at }
  }

  text.size
}

// Pasted text often has non-breaking, thin or zero-width spaces.
fn is_blank(char: Char) -> Bool {
  char.is_space()
    or char is '\u{a0}' | '\u{2000}'..='\u{200f}' | '\u{202f}' | '\u{2060}' | '\u{feff}'
}

fn gap_of(blank: Str) -> Gap {
  match blank.count("\n") {
    0 if blank.is_empty() => :glued
    0 if blank.char_count() <= 2 and not blank.has('\t') => :space
    0 => :wide
    1 => :line
    else => :paragraph
  }
}
