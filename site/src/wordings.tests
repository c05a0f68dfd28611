// The first amount's own text, and its value in paise.
import ./meanings { tokens_of }

fn first(text: Str) -> (Text, Int) {
  tokens = tokens_of(text)
  for at in 0..tokens.all.size {
    wording = wording_at(tokens, at) else continue
    return (Text(tokens.span(wording.from, wording.to).of_text(text)), wording.phrase.value())
  }

  panic("there's no amount")
}

test "an amount is read whole, however it's written" {
  (text, paise) = each(
    ("Rs. 12,50,000/- only", 12_50_000_00),
    ("INR 1,250,000.05", 12_50_000_05),
    ("1,250 INR", 1_250_00),
    ("2.5 crore", 2_50_00_000_00),
    ("₹2½ crore", 2_50_00_000_00),
    ("₹2 crore 50 lakh 500", 2_50_00_500_00),
    ("3.2 mn Indian rupees", 32_00_000_00),
    ("500 rupees and 50 paise", 500_50),
    ("two and a half crore rupees", 2_50_00_000_00),
    ("half a million rupees", 5_00_000_00),
    ("a lakh and a half rupees", 1_50_000_00),
    ("Rupees Hundred Only", 100_00),
    ("Rupees Twelve Lakh, Fifty Thousand and Five Only", 12_50_005_00),
    ("Rupees Twelve Lakh\nFifty Thousand Only", 12_50_000_00),
    ("Rupees Five Hundred and Fifty-Five Paise Only", 500_55),
    ("Rupees Five Hundred Fifty and Five Paise Only", 550_05),
    ("Rupees Five Hundred Fifty and Paise Twenty Five Only", 550_25),
    ("Rupees Five Hundred Fifty Paise Twenty Only", 550_20),
    ("Rupees Five Hundred and 05/100 Only", 500_05),
    ("Five Hundred Rupees and No Paise Only", 500_00),
    ("Rupees Five Hundred Fifty and Paise Nil Only", 550_00),
    ("Rupees Five Hundred Fifty Paise Nil Only", 550_00),
    ("Rupees Five Hundred and Paise Nil", 500_00),
    ("Rs: 500", 500_00),
    ("seventy-five paise", 75),
  )
  expect first("We paid {text} today.") == (Text(text), paise)
}

test "an amount stops where the sentence moves on" {
  (text, amount) = each(
    ("two lakh and five lakh", "two lakh"),
    ("between fifty lakh and two crore", "fifty lakh"),
    ("two crore and fifty lakh respectively", "two crore"),
    ("₹2 crore, 50 lakh and 10 lakh", "₹2 crore"),
    ("two crore\nfifty lakh", "two crore"),
    ("₹5 lakh\n2. Fees", "₹5 lakh"),
    ("₹5 lakh 15 days later", "₹5 lakh"),
    ("five lakh and two copies", "five lakh"),
    ("fifty paise nil balance", "fifty paise"),
    ("a five lakh one-time fee", "five lakh"),
    ("five hundred rupees two days later", "five hundred rupees"),
    ("12,500 Rupees Twelve Thousand Five Hundred Only", "12,500"),
  )
  expect first(text).0 == amount
}

expect first(each("INR 1 250 000", "₹12 50 000", "Rs. 1.250.000")) fails :garbled
