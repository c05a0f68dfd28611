test "twelve and a half lakh is spelled in each style's own words" {
  indian: List<Term> = [:word(12), :scale(:lakh), :word(50), :scale(:thousand)]
  expect in_words(12_50_000_21, :indian) == Phrase { rupees: indian, paise: [:word(20), :word(1)] }
  expect in_words(12_50_000_00, :international).rupees
    == [:word(1), :scale(:million), :word(2), :hundred, :word(50), :scale(:thousand)]
}

test "a short form takes the largest scale that it fills, and is whole or has two decimals" {
  expect in_short(2_50_00_000_00, :indian).rupees
    == [:digits(Numeral { whole: 2, fraction: 50, places: 2 }), :scale(:crore)]
  expect in_short(2_50_00_000_00, :international).rupees
    == [:digits(Numeral { whole: 25 }), :scale(:million)]
}

test "no style borrows the other's words" (value: Paise, style: Style) {
  for term in in_words(value, style).rupees + in_short(value, style).rupees {
    if term is :scale(scale) { expect scale.style is none or scale.style == style }
  }
}
