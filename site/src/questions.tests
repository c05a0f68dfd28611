import ./reading { Reading }
import ./replacements { replace_all }
import ./writing { as_words }

fn question(letter: Str, style: Style = :indian) -> Question {
  [entry] = Reading(letter).entries else panic("there isn't just one amount")
  question_about(entry, letter, style) else panic("there's no question")
}

// The letter as each answer would leave it.
fn outcomes(letter: Str, style: Style = :indian) -> List<Text> {
  question(letter, style).choices.map(choice => replace_all(letter, choice.changes))
}

expect outcomes("₹12,50,00 (12.5 lakh)") == ["₹1,25,000 (1.25 lakh)", "₹12,50,000 (12.5 lakh)"]
expect outcomes("Rs. 12,50,00/-") == ["Rs. 1,25,000/-"]
expect outcomes("₹45 (Rupees Fourty Five Only)") == ["₹45 (Rupees Forty-Five Only)"]
expect outcomes("₹2 to 3 crore") == ["₹2 crore to 3 crore"]
expect outcomes("₹2 to 3 lakh crore") == ["₹2 lakh crore to 3 lakh crore"]
expect outcomes("Rs. 2—3 crore") == ["Rs. 2 crore—3 crore"]
expect outcomes("cut from Rs. 50 to 2 crore") == ["cut from Rs. 50 crore to 2 crore"]
expect outcomes("₹5,000.00 Cr") == ["₹5,000.00 crore", "₹5,000.00 credit"]
expect outcomes("Rs. 5,00,000.00 cr") == ["Rs. 5,00,000.00 crore", "Rs. 5,00,000.00 credit"]
expect outcomes("₹5,000.00 Cr only") == ["₹5,000.00 crore only", "₹5,000.00 credit only"]

expect outcomes("₹0.05 (Paise Fifty Only)")
  == ["₹0.05 (Paise Five Only)", "₹0.50 (Paise Fifty Only)"]

expect outcomes("₹0.55 (Paise Fivty-Five Only)") == ["₹0.55 (Paise Fifty-Five Only)"]
expect outcomes("₹10.005") == []

expect question("₹500.01 (five hundred)").detail == "They're ₹0.01 apart."

test "either answer leaves the pair agreeing on the value that it showed" (
  figure: Paise,
  words: Paise,
  written: Style,
  chosen: Style,
) {
  if figure == words { return }
  letter = "{as_figure(figure, written)} ({as_words(words, written)})"
  verdicts =
    outcomes(letter, chosen).flat_map(text => Reading(text).entries.map(entry => entry.verdict()))
  expect verdicts == [:agreed(figure), :agreed(words)]
}
