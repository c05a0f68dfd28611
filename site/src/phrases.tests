fn value(rupees: List<Term>) -> Paise { Phrase { rupees }.value() }

fn digits(text: Str) -> Term { :digits(Numeral.read(text) else panic("not a numeral")) }

const thousand = Term.scale(:thousand)
const lakh = Term.scale(:lakh)
const crore = Term.scale(:crore)

test "scales add up from the largest to the smallest" {
  expect value([:word(12), lakh, :word(50), thousand, :word(7)]) == 12_50_007_00
  expect value([digits("2"), crore, digits("50"), lakh]) == 2_50_00_000_00
  expect value([:word(12), :hundred, :word(30), :word(4)]) == 1_234_00
}

test "a crore multiplies the lakhs and thousands before it" {
  expect value([digits("1.5"), lakh, crore]) == 1_500_000_000_000_00
  expect value([:word(2), thousand, :word(5), :hundred, crore, :word(1)]) == 25_000_000_001_00
}

test "a half belongs to the scale beside it" {
  expect value([:word(2), :half, crore]) == 2_50_00_000_00
  expect value([:half, lakh]) == 50_000_00
  expect value([:word(1), lakh, :half]) == 1_50_000_00
}

test "decimals are exact to the paisa, and never rounded" {
  expect value([digits("1.234567891"), crore]) == 1_23_45_678_91
  expect value([digits("1.2345678912"), crore]) fails Flaw.finer_than_a_paisa
  expect value([digits("10.005")]) fails Flaw.finer_than_a_paisa
}

test "the largest amount is a paisa short of a thousand trillion" {
  expect value([digits("999999999999999.99")]) == too_many_paise - 1
  expect value([digits("1000"), :scale(:trillion)]) fails Flaw.too_large
}

test "words out of order have no value" {
  expect value([:word(5), lakh, :word(6), lakh]) fails Flaw.garbled
  expect value([:word(2), crore, :word(5), crore]) fails Flaw.garbled
  expect value([:word(1), lakh, digits("200"), thousand]) fails Flaw.garbled
  expect value([:word(20), :word(30)]) fails Flaw.garbled
  expect value([:word(2), :word(50)]) fails Flaw.garbled
  expect value([lakh]) fails Flaw.garbled
  expect value([]) fails Flaw.garbled
  expect Phrase { rupees: [:word(1)], paise: [digits("150")] }.value() fails Flaw.garbled
}

test "no terms make it panic" (phrase: Phrase) {
  _ = phrase.value() catch _ { 0 }
}
