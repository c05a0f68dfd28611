fn subjects(text: Str) -> List<Subject> { find_numbers(Tokens(text)).map(found => found.subject) }

test "a rupee sign, a large scale or sound commas make a number money" {
  text = each(
    "₹5",
    "pay us Rs. 5",
    "five rupees",
    "2.5 crore",
    "five lakh",
    "500 thousand",
    "12,50,000",
    "500/-",
    "fifty paise",
  )
  expect subjects(text) == [:rupees]
}

test "everyday numbers aren't money by themselves" {
  text = each(
    "one of two thousand",
    "thanks a million",
    "version 2.5",
    "lots 101,102,105",
    "1,2,3",
    "within 30 days",
  )
  expect not subjects(text).has(:rupees)
}

test "other currencies aren't rupees" {
  text = each(
    "USD 1,250,000",
    "US$2.5 million",
    "€3 million",
    "2 million US dollars",
    "1,250,000 EUR",
    "Sri Lankan Rupees 5 lakh",
    "5 lakh Nepalese rupees",
  )
  expect subjects(text) == [:foreign]
}

expect subjects("USD 2,000,000 (Two Million Only)") == [:foreign, :foreign]
expect subjects("USD 300,000 (2.5 crore)") == [:foreign, :rupees]
expect subjects("2.5 crore USD 300,000") == [:rupees, :foreign]
expect subjects(each("3 lakh UPI transactions", "4,812 merchants")) == [:count]
expect subjects("₹83.2575 to the dollar") == [:rate]

test "a currency's name or code before a number marks it" {
  expect subjects(each("US Dollars 1,250,000", "QAR 1,500,000")) == [:foreign]
  pair = each(
    "EUR 2,000,000 (Euros Two Million Only)",
    "GBP 500,000 (Pounds Sterling Five Hundred Thousand Only)",
  )
  expect subjects(pair) == [:foreign, :foreign]
}
