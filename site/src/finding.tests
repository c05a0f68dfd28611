import ./meanings { tokens_of }

fn subjects(text: Str) -> List<Subject> {
  find_numbers(tokens_of(text)).map(found => found.subject)
}

test "a rupee sign, a large scale or sound commas make a number money" {
  text = each(
    "₹5",
    "pay us Rs. 5",
    "five rupees",
    "2.5 crore",
    "five lakh",
    "500 thousand",
    "12,50,000",
    "500/-",
    "fifty paise",
  )
  expect subjects(text) == [:rupees]
}

test "everyday numbers aren't money by themselves" {
  text = each(
    "one of two thousand",
    "thanks a million",
    "version 2.5",
    "lots 101,102,105",
    "1,2,3",
    "within 30 days",
  )
  expect not subjects(text).has(:rupees)
}

test "other currencies aren't rupees" {
  text = each(
    "USD 1,250,000",
    "US$2.5 million",
    "€3 million",
    "2 million US dollars",
    "1,250,000 EUR",
    "Sri Lankan Rupees 5 lakh",
    "5 lakh Nepalese rupees",
  )
  expect subjects(text) == [:foreign]
}

expect subjects("USD 2,000,000 (Two Million Only)") == [:foreign, :foreign]
expect subjects("USD 300,000 (2.5 crore)") == [:foreign, :rupees]
expect subjects("2.5 crore USD 300,000") == [:rupees, :foreign]
expect subjects(each("3 lakh UPI transactions", "4,812 merchants")) == [:count]
expect subjects("₹83.2575 to the dollar") == [:rate]

test "a currency's name or code before a number marks it" {
  expect subjects(each("US Dollars 1,250,000", "QAR 1,500,000")) == [:foreign]
  pair = each(
    "EUR 2,000,000 (Euros Two Million Only)",
    "GBP 500,000 (Pounds Sterling Five Hundred Thousand Only)",
  )
  expect subjects(pair) == [:foreign, :foreign]
}

test "other words beside a number, or a currency beside one that names rupees, don't make it foreign" {
  text = each(
    "GST 2,25,000",
    "2,25,000 TDS",
    "INR 2,25,000",
    "ALL 2,25,000",
    "try 2,25,000",
    "we won 5 lakh",
    "5 lakh New Delhi",
    "for the dollars Rs. 2,25,000",
    "paid in Euros\n2,25,000 is due",
    "paid in Euros. 2,25,000 is due",
  )
  expect subjects(text) == [:rupees]
}

test "a currency between two sums belongs to the nearer" {
  text = each(
    "2 million US dollars - 16.6 crore",
    "1,500,000 QAR\t3,45,00,000",
    "1,500,000 QAR: 3,45,00,000",
    "1,500,000 Qatari riyals\nThree Crore Only",
  )
  expect subjects(text) == [:foreign, :rupees]
}

expect subjects("1,500,000 QAR two days ago")[0] == :foreign
expect subjects("Tranche 2 QAR: 1,500,000")[1] == :foreign
expect subjects(each("QAR\t1,500,000", "(US Dollars\nTwo Million Only)")) == [:foreign]
expect subjects(each("Two Million Five Hundred Fifty Dollars", "One Hundred One AED")) == [:foreign]

test "a foreign sum's other form is foreign too" {
  text = each(
    "VND 2,000,000 (Vietnamese Dong Two Million Only)",
    "2,000,000 QAR (Two Million Only)",
    "Euros Two Million Only (2,000,000)",
    "USD 2,000,000, i.e. two million",
    "USD 2,000,000 per month (Three Million Only)",
    "Total: USD 2,000,000\nNet amount in words: Two Million Only",
    "In words: Euros Two Million Only\nIn figures: 2,000,000",
  )
  expect subjects(text) == [:foreign, :foreign]
}

test "but another sum isn't, even if it's the same number" {
  text = each("USD 500,000 and a fee of 5 lakh", "USD 500,000 (plus Rupees Five Lakh Only)")
  expect subjects(text) == [:foreign, :rupees]
}

expect subjects("USD 2,000,000 (with 18% GST) (Two Million Only)").last() == :foreign
expect subjects("USD 6,000 per month (Five Lakh Only)") == [:foreign, :rupees]
