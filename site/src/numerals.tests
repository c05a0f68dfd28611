fn shown(whole: Natural, style: Style) -> Text { Numeral { whole }.written(style).utf8_lossy() }

test "commas fall after three digits and then after every two, or after every three" {
  (whole, indian, international) = each(
    (0, "0", "0"),
    (999, "999", "999"),
    (99_999, "99,999", "99,999"),
    (100_000, "1,00,000", "100,000"),
    (1_250_000, "12,50,000", "1,250,000"),
    (123_456_789_012, "1,23,45,67,89,012", "123,456,789,012"),
  )
  expect shown(whole, :indian) == indian
  expect shown(whole, :international) == international
}

expect Numeral.read("12,50,000.05") == Numeral { whole: 1_250_000, fraction: 5, places: 2 }
expect Numeral.read(each("", "1.2.3", "1.250,50", "12a", "99999999999999999999")) is none
expect has_sound_commas(each("1250000", "12,50,000.50", "1,250,000"))
expect not has_sound_commas(each("12,50,00", "1,2500", "125,00,000", "1,250,00,000"))
