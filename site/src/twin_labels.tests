// A form gives each amount on two lines, whose labels are the same but for "words" and "figures".
import ./drafts { Draft }
import ./helpers { pick }
import ./money { Style }
import ./questions { question_about }
import ./reading { Reading }
import ./replacements { replace_all }
import ./writing { as_figure, as_words }

// The values of each amount's forms, in rupees.
fn amounts(letter: Str) -> List<List<Int>> {
  Reading(letter).entries
    .map(entry => entry.forms.map(form => (form.value() else panic("it has no value")) / 100))
}

const names: List<Text> = ["Amount ", "Net amount ", "", "Total with 18% GST ", "Invoice 4471 "]
const endings: List<Text> = ["in FORM: ", "(in FORM) - ", "IN FORM:\n"]

data Block { has_gross: Bool, name: u8, ending: u8, is_figure_first: Bool, figure: u8, words: u8 }
type Blocks = List<Block> where it.size <= 4

test "whatever is above or below them, two such lines are one pair" (blocks: Blocks, style: Style) {
  var letter = "", meant = List<List<Int>>()
  for block in blocks {
    // Few values, so that a wrong pair often agrees.
    (figure, words) = (10.pow(4 + Int(block.figure % 3)), 10.pow(4 + Int(block.words % 3)))
    if block.has_gross {
      letter.add("Gross: {as_figure(words * 100, style)}\n")
      meant.push([words])
    }

    label = pick(names, block.name) + pick(endings, block.ending)
    in_figures = "{label.replace("FORM", "figures")}{as_figure(figure * 100, style)}\n"
    in_words = "{label.replace("FORM", "words")}{as_words(words * 100, style)}\n"
    letter.add(if block.is_figure_first { in_figures + in_words } else { in_words + in_figures })
    meant.push(if block.is_figure_first { [figure, words] } else { [words, figure] })
  }

  expect (letter, amounts(letter)) == (letter, meant)
}

const gross = "Gross: ₹5\n"

test "they're taken in twos from the top" {
  lines = "Net in words: Rupees Five Only\nNet in figures: ₹6\nNet in words: Rupees Seven Only"
  expect amounts(gross + lines) == [[5], [5, 6], [7]]
}

expect amounts(
  "Fee: Rs. 500\nFee in words: Rupees Five Hundred Only\n"
    + "Net in figures: Rs. 5,00,000\nNet in words: Rupees Five Lakh Only"
) == [[500, 500], [5_00_000, 5_00_000]]

test "labels that differ, or aren't on neighboring lines, take the amount above as ever" {
  (fee, gap, net) = each(
    ("Fee", "\n", "Net"),
    ("Instalment 1", "\n", "Instalment 2"),
    ("Invoice 4471", "\n", "Invoice 4472"),
    ("Net", "\n\n", "Net"),
    ("Net", "\nSecond payment\n", "Net"),
  )
  words = "{fee} in words: Rupees Five Only"
  expect amounts("{gross}{words}{gap}{net} in figures: ₹6\n{net} in words: Rupees Six Only")
    == [[5, 5], [6, 6]]
}

test "a line's number, or what comes before the label, isn't part of it" {
  (first, second) = each(("7. ", "8. "), ("(a) ", "(b) "), ("We confirm the payment. ", ""))
  expect amounts("{gross}{first}Net in words: Rupees Five Only\n{second}Net in figures: ₹6")
    == [[5], [5, 6]]
}

test "a line that has both labels is a pair by itself" {
  line =
    each("Net in figures: ₹5; net in words: Rupees Five Only", "₹5, in words: Rupees Five Only")
  expect amounts("{line}\n{line}\nIn figures: ₹6\nIn words: Rupees Six Only")
    == [[5, 5], [5, 5], [6, 6]]
}

test "another amount on their lines doesn't come between them" {
  remark = each(" (with ₹2 as GST)", ", ₹2 being tax")
  expect amounts("{gross}Net in words: Rupees Five Only{remark}\nNet in figures: ₹6")
    == [[5], [5, 6], [2]]
  expect amounts("Net in figures: ₹6{remark}\nNet in words: Rupees Five Only{remark}")
    == [[6, 5], [2], [2]]
}

test "a form in brackets stays with its line, and is compared too" {
  letter = "Net in figures: ₹5,00,000 (₹5 lakh)\nNet in words: Rupees Six Lakh Only (₹6,00,000)"
  expect amounts(letter) == [[5_00_000, 5_00_000, 6_00_000, 6_00_000]]
  question = question_about(Reading(letter).entries[0], letter, :indian) else panic("no question")
  expect amounts(replace_all(letter, question.choices[1].changes)) == [List.filled(4, 6_00_000)]
}

test "such labels never make money of a date, a reference or a foreign sum" {
  lines = each(
    "Date in words: Eight January\nDate in figures: 08012027",
    "Cheque number in words: Five Hundred Twelve\nCheque number in figures: 512",
    "Rate in words: five percent\nRate in figures: 5%",
    "Net in words: Five Hundred Dollars Only\nNet in figures: 500 USD",
  )
  expect amounts(gross + lines) == [[5]]
}

test "the words follow their own figure, and not the one above" {
  letter = "{gross}Net in words: Rupees Five Only, ₹2 being tax\nNet in figures: ₹5"
  (at, after) = each(
    (gross.size - 1, letter.replace(gross, "Gross: ₹50\n")),
    (letter.size, "{letter.replace("Five", "Fifty")}0"),
  )
  var draft = Draft(letter, at)
  draft.take_key("{letter[..at]}0{letter[at..]}", at + 1, :indian)
  draft.follow(:indian)
  expect draft.text == after
}
