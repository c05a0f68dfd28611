// The letters after a figure may be its scale, or may begin a name or number a list.
import test_tabs { css, wait }
import ./helpers { lines, open_with, press_from_end, style_switch }
import ./money { Style }
import ./reading { Reading }
import ./restyling { restyle }
import ./vocabulary { scale_abbreviated }
import ./writing { as_figure }

test "initials and a list's letter after a figure with commas aren't its scale" with test_tabs {
  pasted = "Paid Rs. 2,50,000 MM Traders, Rs. 2,50,000 BN Rao, Rs. 2,50,000 m-wallet fees,"
    + " a) Rs. 2,50,000 b) Rs. 1,25,000."
  tab = open_with(pasted)
  expect tab.texts(css(".summary")) == ["5 amounts, no questions"]
  tab.click(style_switch)
  expect tab.value("Letter") == pasted.replace("2,50,000", "250,000").replace("1,25,000", "125,000")
  tab.click(style_switch)
  expect tab.value("Letter") == pasted
}

test "typing a name after a figure leaves its words as they were" with test_tabs {
  letter = lines("Amount in words: Rupees Five Lakh Only / Amount in figures: Rs. 5,00,000")
  tab = open_with(letter)
  press_from_end(tab, 0, ["space", "M", "M", "space", "T", "r", "a", "d", "e", "r", "s"])
  wait(2s)
  expect tab.value("Letter") == "{letter} MM Traders"
  expect tab.texts(css(".verdict")) == ["Pair agrees"]
}

test "after any other figure, they're asked about" with test_tabs {
  tab = open_with("Rs. 500 MM Traders")
  expect tab.texts(css(".question blockquote")) == ["Rs. 500 MM"]
}

test "a scale that begins no name is still a scale" with test_tabs {
  tab = open_with("We hold Rs. 1,250 mn and (Rs. 1,250 M).")
  expect tab.texts(css(".amounts .value")) == ["₹1,25,00,00,000", "₹1,25,00,00,000"]
}

// Any three letters or fewer that the page knows as a scale, so that a new one is tried too.
fn abbreviations() -> List<Text> {
  letters = "abcdefghijklmnopqrstuvwxyz".char_list().map(letter => "{letter}") + [""]
  all = letters.flat_map(a => letters.flat_map(b => letters.map(c => "{a}{b}{c}")))
  var known = List<Text>()
  for word in all {
    if scale_abbreviated(word) is not none and not known.has(word) { known.push(word) }
  }

  known
}

// SUM stands for the figure.
fn names_after_a_figure() -> List<Text> {
  var layouts = List<Text>()
  for word in abbreviations() {
    for rest in [" Traders", " & Sons", "-Pesa", "-based firms"] {
      layouts.push("Paid SUM {word.upper_ascii()}{rest}")
    }

    if word.size > 1 { continue }
    before = Char(word[0] - 1)
    layouts.push("Paid SUM {word}-wallet fees")
    layouts.push("Paid {before}) SUM {word}) the rest")
    layouts.push("Paid (see below)\n{before}) SUM {word}) the rest")
    layouts.push("Paid {before}. SUM {word}. Nil")
  }

  layouts + ["Adyar SUM\nThousand Lights branch", "Small SUM\nCrore-plus payments"]
}

const named_layouts = names_after_a_figure()

test "a name after a figure is never its scale, and is asked about if there are no commas" (
  rupees: u32,
  from: Style,
  to: Style,
) {
  value = Int(rupees) * 100
  for layout in named_layouts {
    // "CR" may also be crore or credit, which is asked about after any figure.
    is_asked_about = rupees < 1000 or layout.contains(" CR ") or layout.contains(" CR-")
    letter = layout.replace("SUM", as_figure(value, from))
    expect restyle(letter, to)
      == layout.replace("SUM", as_figure(value, if is_asked_about { from } else { to }))
    expect (letter, Reading(letter).entries.map(entry => entry.value()))
      == (letter, [if is_asked_about { none } else { some(value) }])
  }
}

test "nor is it with no currency, and after a lakh or more it takes less to show a name" {
  letter = each(
    "2,50,000 BN Rao",
    "Rs. 2,50,000 BN. Rao",
    "Rs. 2,50,000 Bn Rao",
    "Rs. 2,50,000 MM traders",
    "Rs. 2,50,000 mm-wave",
    "a. ₹2,50,000 b. ₹500",
    "A. ₹2,50,000 B. ₹500",
  )
  expect restyle(letter, :international) == letter.replace("2,50,000", "250,000")
}

test "other letters after a figure are still its scale" {
  letter = each(
    "Rs. 1,250 MN",
    "Rs. 1,250 MN. Please",
    "Rs. 1,250 MN Only",
    "Rs. 1,250 MN Dr",
    "Rs. 1,250 MN last year",
    "RS. 1,250 MN TO THE BANK",
    "Rs. 1,250 Mn Loan",
    "Rs. 1,250 mn-plus",
    "Rs. 1,250M Traders",
    "Rs. 1,250 M-Rs. 1,500 M",
    "a) (a sum of\nRs. 1,250 M) in all",
    "Rs. 1,250\nmillion in all",
    "Rs. 1,250\nMillion Only",
  )
  expect Reading(letter).entries[0].value() == 1_250_000_000_00
}

test "even after a lakh or more" {
  letter = each("Rs. 1,25,000 mn loan", "Rs. 1,25,000 MN in March", "Rs. 12,500 Crs Loan")
  expect Reading(letter).entries[0].value() == 1_25_000_000_000_00
}
