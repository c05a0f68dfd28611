fn kinds(text: Str) -> List<Kind> { tokens_of(text).all.map(token => token.kind) }

expect kinds("₹\u{a0}2.5cr") == [:rupee_sign, :numeral, :scale(:crore)]
expect kinds("RUPEES Ninety Lacs Only") == [:rupees, :number(90), :scale(:lakh), :only]

test "a single letter is a scale only after a rupee figure" {
  expect kinds(each("₹5L", "Rs. 5 L")).has(:scale(:lakh))
  expect not kinds(each("Flat 5L", "₹500 M/s Rao", "₹500 K. Rao")).any(kind => kind is :scale(_))
}

test "a broken figure is one token, and a mark after 'Rupees' is none" {
  expect tokens_of("Rupees:-12, 50, 000").all.map(token => token.lower) == ["rupees", "12, 50, 000"]
  expect kinds("Rupees: 5L") == [:rupees, :numeral, :scale(:lakh)]
}

test "a word still knows of the colon that's been dropped after it" {
  expect tokens_of("Rupees: 5 Rupees 6").all.map(token => token.has_colon)
    == [true, false, false, false]
}
