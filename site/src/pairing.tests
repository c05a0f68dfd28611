import ./entries { Verdict }
import ./reading { Reading }

fn verdicts(text: Str) -> List<Verdict> { Reading(text).entries.map(entry => entry.verdict()) }

test "a label that ends in 'in words' pairs its amount with the one before" {
  label = each(
    "Net amount in words:",
    "Total amount in words:",
    "Amount payable (in words):",
    "Rs. in words:",
  )
  expect verdicts("Net amount: Rs. 50,00,000\n{label} Rupees Five Lakh Only")
    == [:disputed(50_00_000_00, 5_00_000_00)]
}

test "a label doesn't take an amount that has a partner" {
  fee = each(
    "Rs. 500 (Rupees Five Hundred Only)",
    "Rupees Five Hundred Only (Rs. 500)",
    "Rs. 500 (five hundred)",
    "Rs. 500/- Rupees Five Hundred Only",
  )
  name = each("Net amount", "Amount")
  words = "{name} in words: Rupees Five Lakh Only"
  figure = "{name} in figures: Rs. 5,00,000"
  expect verdicts(each("Fee: {fee}\n{words}\n{figure}", "Fee: {fee}\n{figure}\n{words}"))
    == [:agreed(500_00), :agreed(5_00_000_00)]
}

test "digits after an amount's label pair with words that disagree" {
  expect verdicts("Amount: 5000000 (Rupees Five Lakh Only)")
    == [:disputed(50_00_000_00, 5_00_000_00)]
}

test "'Paise Nil', a colon or a 'Dr.' doesn't hide a pair" {
  text = each(
    "Rs. 50,00,000 (Rupees Five Lakh and Paise Nil Only)",
    "Rs. 50,00,000 (Rupees Five Lakh and Nil Paise Only)",
    "Rs. 50,00,000 (Rupees: Five Lakh Only)",
    "Rs. 50,00,000 Dr. (Rupees Five Lakh Only)",
  )
  expect verdicts(text) == [:disputed(50_00_000_00, 5_00_000_00)]
}
