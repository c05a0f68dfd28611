// Letters on which two rules that look alike give different answers, or that need several rules in
// the right order. Each would change if those rules were merged.
import test_tabs { css }
import ./helpers { lines, open_with, style_switch }

with test_tabs

test "a schedule that's left for two reasons gets a warning for each" {
  held = "(Rs. in lakh) / Particulars 2026 / UPI 125.00 / IMPS 32.00 / Total 157.00 /  / Encl: 2"
  tab = open_with(lines("{held} /  / We hold ₹75 lakh."))
  tab.click(style_switch)
  expect tab.value("Letter") == lines("{held} /  / We hold ₹7.50 million.")
  expect tab.count(css(".toast")) == 2
  expect tab.count(css(".toast", showing: "“2026” could be a year")) == 1
  expect tab.count(css(".toast", showing: "“2” could be in lakh too")) == 1
}

const in_mixed_styles = "(Rs. in lakh) / UPI 125,000.00 / IMPS 32.00 / Total 125,032.00"

fn switched_to_lakh(letter: Str) -> test_tabs.BrowserTab {
  tab = open_with("")
  tab.click(style_switch)
  tab.paste("Letter", lines(letter))
  tab.click(style_switch)
  tab
}

test "a stray number doesn't hold back a schedule whose scale stays" {
  tab = switched_to_lakh("{in_mixed_styles} /  / Encl: 2")
  expect tab.value("Letter")
    == lines("(Rs. in lakh) / UPI 1,25,000.00 / IMPS 32.00 / Total 1,25,032.00 /  / Encl: 2")
  expect tab.count(css(".toast")) == 0
}

test "but a row below its last total does" {
  letter = "{in_mixed_styles} / Exchange rate 83.25"
  tab = switched_to_lakh(letter)
  expect tab.value("Letter") == lines(letter)
  expect tab.has_text(css(".toast"), "“83.25” is below its last total")
}

test "a row for cheques is added in, and so is a year that has words" {
  tab = open_with(
    lines(
      "(Rs. in lakh) / Cheques 1,250.00 / UPI 2026 (Rupees Twenty Crore Twenty-Six Lakh Only)"
        + " / Total 3,276.00"
    )
  )
  expect tab.texts(css(".check")) == ["Adds up"]
  tab.click(style_switch)
  expect tab.value("Letter") == lines(
    "(Rs. in million) / Cheques 125.00"
      + " / UPI 202.60 (Rupees Two Hundred Two Million Six Hundred Thousand Only) / Total 327.60"
  )
}

test "without its words, that year holds the schedule back" {
  letter = lines("(Rs. in lakh) / Cheques 1,250.00 / UPI 2026 / Total 3,276.00")
  tab = open_with(letter)
  expect tab.texts(css(".amounts .value")) == ["₹12,50,00,000", "₹32,76,00,000"]
  expect tab.texts(css(".check strong")) == ["Not checked"]
  tab.click(style_switch)
  expect tab.value("Letter") == letter and tab.has_text(css(".toast"), "“2026”")
}

test "a bracket that ends in 'Only' may wrap" {
  tab = open_with(lines("Rs. 50,00,000 (being the sum of / Rupees Five Lakh Only)"))
  expect tab.texts(css(".verdict")) == ["Pair disagrees"]
  expect tab.texts(css(".choice strong")) == ["₹50,00,000", "₹5,00,000"]
}

test "but not over a blank line, and a remark can't wrap at all" {
  letter = each(
    "Rs. 50,00,000 (being the sum of /  / Rupees Five Lakh Only)",
    "Rs. 50,00,000 (inclusive of / GST) (Rupees Five Lakh Only)",
  )
  tab = open_with(lines(letter))
  expect tab.texts(css(".summary")) == ["2 amounts, no questions"]
  expect tab.texts(css(".amounts .value")) == ["₹50,00,000", "₹5,00,000"]
}

test "an unknown word after an amount's words is asked about, even on the next line" {
  tab = open_with(lines("Rs. 5,00,000 (being Rupees Five Lakh / Net Only)"))
  expect tab.texts(css(".summary")) == ["1 question to answer"]
  tab.click(style_switch)
  expect tab.value("Letter") == lines("Rs. 500,000 (being Rupees Five Lakh / Net Only)")
}

test "a linking word there isn't" {
  tab = open_with(lines("Rs. 5,00,000 (being Rupees Five Lakh / per month Only)"))
  expect tab.texts(css(".verdict")) == ["Pair agrees"]
}

test "square brackets hold a heading, a negative row or an amount's words" {
  tab = open_with(lines("[Rs. in lakh] / UPI 125.00 / Refunds [25.00] / Net 100.00"))
  expect tab.texts(css(".check")) == ["Adds up"]
  tab.click(style_switch)
  expect tab.value("Letter") == lines("[Rs. in million] / UPI 12.50 / Refunds [2.50] / Net 10.00")
  expect open_with("Rs. 5,00,000 [Rupees - Fifty Lakh Only]").texts(css(".verdict"))
    == ["Pair disagrees"]
}

test "a row's number may have three digits" {
  tab = open_with(lines("101. UPI Rs. 5,000 / 102. Less: fees Rs. 500 / 103. Net Rs. 4,500"))
  expect tab.texts(css(".amounts .value")) == ["₹5,000", "₹500", "₹4,500"]
  expect tab.texts(css(".check")) == ["Adds up"]
}

test "a figure may close with '/=', which makes money of a cheque's" {
  tab = open_with("Rs. 5,00,000/= (Rupees Five Lakh Only) and cheque 1,25,000/=")
  expect tab.texts(css(".amounts .value")) == ["₹5,00,000", "₹1,25,000"]
  expect tab.texts(css(".verdict")) == ["Pair agrees"] and tab.count(css(".asides li")) == 0
  tab.click(style_switch)
  expect tab.value("Letter")
    == "Rs. 500,000/= (Rupees Five Hundred Thousand Only) and cheque 125,000/="
}
