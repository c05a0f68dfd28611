// The arithmetic of an amount. Digits, words and short forms all come down to a Phrase.
import ./money { Paise, Scale, paise_per_rupee, too_many_paise }
import ./numerals { Numeral, ten_to }

// A `word` is a number that has a word to itself: up to nineteen, and then the tens.
pub type Term = word(u8) | digits(Numeral) | hundred | scale(Scale) | half | unknown

pub data Phrase { rupees: List<Term>, paise: List<Term> = [] }

// Why a phrase has no value.
pub type Flaw = garbled | finer_than_a_paisa | too_large

// How far the count before the next scale has got, which decides what may be added to it.
pub type Stage = empty | hundreds | tens | complete | failed(Flaw)

// What has been read so far. After "two crore fifty", `closed` is two crore and `count` is 50.
pub data Tally {
  closed: Paise = 0,
  count: Numeral = Numeral { whole: 0 },
  stage: Stage = :empty,
  // All that follows a scale has to be worth less than one of it.
  ceiling: Int = too_many_paise,
  // "Lakh crore" and "thousand million" multiply, but "crore crore" is a slip.
  can_multiply: Bool = true,
}

fn failed(flaw: Flaw) -> Tally { Tally { stage: :failed(flaw) } }

// What `count` of a unit comes to, where one unit is `unit` paise.
pub fn times(count: Numeral, unit: Paise) -> Paise fails Flaw {
  parts = i128(count.fraction) * unit
  if parts % ten_to(count.places) != 0 { fail Flaw.finer_than_a_paisa }
  Paise.of(i128(count.whole) * unit + parts / ten_to(count.places)) else fail Flaw.too_large
}

fn Tally.total(self, unit: Paise) -> Paise fails Flaw {
  if @stage is :failed(flaw) { fail flaw }
  open = times(@count, unit)
  if open >= @ceiling { fail Flaw.garbled }
  Paise.of(@closed + open) else fail Flaw.too_large
}

fn Tally.after_word(self, number: u8) -> Tally {
  fits = match @stage {
    :empty => number > 0 or @closed == 0
    :hundreds => number > 0
    :tens => 1 <= number <= 9
    else => false
  }

  if not fits { return failed(:garbled) }
  count = Numeral { whole: @count.whole + number }
  Tally { ..self, count, stage: if number >= 20 { :tens } else { :complete } }
}

fn Tally.after_hundred(self) -> Tally {
  if not (1 <= @count.whole <= 99 and @count.places == 0) { return failed(:garbled) }
  Tally { ..self, count: Numeral { whole: @count.whole * 100 }, stage: :hundreds }
}

// This is the half of "two and a half crore", "half a crore" or "a crore and a half".
fn Tally.after_half(self) -> Tally fails Flaw {
  if @stage == :hundreds or @count.places > 0 { fail Flaw.garbled }
  if @stage == :empty and @closed > 0 {
    closed = Paise.of(@closed + @ceiling / 2) else fail Flaw.too_large
    return Tally { ..self, closed, stage: :complete }
  }

  Tally { ..self, count: Numeral { whole: @count.whole, fraction: 5, places: 1 }, stage: :complete }
}

fn Tally.after_scale(self, scale: Scale) -> Tally fails Flaw {
  is_small = scale is :thousand | :lakh
  closed = if scale.paise() < @ceiling and @stage != :empty {
    @total(scale.paise())
  } else if @can_multiply and not is_small and @closed > 0 {
    Paise.of(i128(@total(paise_per_rupee)) * scale.rupees) else fail Flaw.too_large
  } else {
    fail Flaw.garbled
  }

  Tally { closed, ceiling: scale.paise(), can_multiply: @can_multiply and is_small }
}

pub fn Tally.after(self, term: Term) -> Tally {
  if @stage is :failed(_) { return self }
  match term {
    :word(number) => @after_word(number)
    :digits(count) if @stage == :empty => Tally { ..self, count, stage: :complete }
    :digits(_) | :unknown => failed(:garbled)
    :hundred => @after_hundred()
    :half => @after_half() catch flaw { failed(flaw) }
    :scale(scale) => @after_scale(scale) catch flaw { failed(flaw) }
  }
}

pub spec fn tallied(terms: [Term]) -> Tally {
  last = terms.last() else return Tally {}
  tallied(terms[..terms.size - 1]).after(last)
}

fn tally(terms: [Term]) -> Tally {
  claim result == tallied(terms)

  var so_far = Tally {}
  for term in terms { so_far = so_far.after(term) }

  so_far
}

pub fn Phrase.value(self) -> Paise fails Flaw {
  if @rupees.is_empty() and @paise.is_empty() { fail Flaw.garbled }
  rupees = tally(@rupees).total(paise_per_rupee)
  paise = tally(@paise).total(1)
  if paise >= paise_per_rupee and not @rupees.is_empty() { fail Flaw.garbled }
  Paise.of(rupees + paise) else fail Flaw.too_large
}
