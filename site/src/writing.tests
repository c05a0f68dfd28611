import ./helpers { as_short_form }
import ./meanings { tokens_of }
import ./mentions { Mention }
import ./wordings { wording_at }

fn mention(text: Str) -> Mention {
  tokens = tokens_of(text)
  Mention(tokens, wording_at(tokens, 0) else panic("there's no amount"))
}

expect as_words(1_23_45_678_91, :indian)
  == "Rupees One Crore Twenty-Three Lakh Forty-Five Thousand Six Hundred Seventy-Eight and Ninety-One Paise Only"

expect as_words(1_23_45_678_01, :international)
  == "Rupees Twelve Million Three Hundred Forty-Five Thousand Six Hundred Seventy-Eight and One Paisa Only"

expect as_words(260_00_000_00_00_000_00, :indian) == "Rupees Two Hundred Sixty Lakh Crore Only"
expect as_words(50, :indian) == "Rupees Zero and Fifty Paise Only"
expect as_words(0, :indian) == "Rupees Zero Only"
expect as_short_form(1_23_45_678_91, :international) == "₹12.34567891 million"

test "a new value is written in the manner of the old one" {
  (before, after) = each(
    ("Rs. 500/-", "Rs. 21,00,000/-"),
    ("INR 500.00", "INR 21,00,000.00"),
    ("Re. 1", "Rs. 21,00,000"),
    ("₹2.5 Cr", "₹21 lakh"),
    ("2 Crore rupees", "21 Lakh rupees"),
    ("one rupee", "twenty-one lakh rupees"),
    ("Rupees Five hundred only", "Rupees Twenty-one lakh only"),
    ("RUPEES FORTY TWO ONLY", "RUPEES TWENTY ONE LAKH ONLY"),
  )
  expect write(21_00_000_00, mention(before).shape, :indian) == after
}

expect write(7_25, mention("Rupees Five and Paise Ten Only").shape, :indian)
  == "Rupees Seven and Paise Twenty-Five Only"

const manners: List<Text> = [
  "₹5", "Rs. 5.00/-", "5 INR", "2.5 crore", "Rupees Five Only", "forty two rupees", "fifty paise",
  "INR FIVE AND PAISE TEN", "five rupees and paise ten",
]

fn expect_to_read_back(value: Paise) {
  for manner in manners {
    for style in Style.all {
      text = write(value, mention(manner).shape, style)
      again = mention(text)
      expect (again.span.of_text(text), again.meaning) == (text[..], :sure(value))
      expect (again.style else style) == style
    }
  }
}

test "what's written reads back as the same value" (value: Paise) { expect_to_read_back(value) }

// Most slips are at a group that's empty or round, which a value drawn at random seldom has.
test "so does a value with few digits that aren't zero" (digits: List<(u8, u8)>) {
  var places = [0; 17]
  for (place, digit) in digits { places[place % 17] = digit % 10 }
  var value = 0
  for digit in places { value = value * 10 + digit }
  expect_to_read_back(value)
}

test "so does every count of rupees and of paise" {
  for count in 0..1000 { expect_to_read_back(count * 100 + count % 100) }
  for paise in 0..100 { expect_to_read_back(paise) }
}
