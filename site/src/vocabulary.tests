// Reading and writing share these words, so a round trip wouldn't notice if two were swapped.
test "each number has its own name" {
  names = """
    0=zero 1=one 2=two 3=three 4=four 5=five 6=six 7=seven 8=eight 9=nine 10=ten 11=eleven 12=twelve
    13=thirteen 14=fourteen 15=fifteen 16=sixteen 17=seventeen 18=eighteen 19=nineteen 20=twenty
    30=thirty 40=forty 50=fifty 60=sixty 70=seventy 80=eighty 90=ninety
    """
  for pair in names.words() {
    (digits, some(name)) = pair.cut('=') else panic("each pair has an equals sign")
    expect number_named(name) is some(number) and "{number}" == digits and name_of(number) == name
  }
}

test "each scale is known by all of its spellings" {
  (spellings, rupees) = each(
    ("thousand thousands k", 1_000),
    ("lakh lakhs lac lacs l", 100_000),
    ("million millions m mn mm mln mio", 1_000_000),
    ("crore crores cr crs", 10_000_000),
    ("billion billions b bn bln", 1_000_000_000),
    ("trillion trillions tn trn", 1_000_000_000_000),
  )
  for word in spellings.words() {
    expect (scale_named(word) else scale_abbreviated(word))?.rupees == rupees
  }
}
