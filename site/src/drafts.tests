import ./helpers { after_typing, pick, type_in }
import ./writing { as_figure, as_words }

const pair = "Pay ₹12,50,000 (Rupees Twelve Lakh Fifty Thousand Only) today."

test "the words follow the figure, whose commas move as it grows" {
  expect after_typing(pair, "₹12", "34")
    == "Pay ₹12,34,50,000 (Rupees Twelve Crore Thirty-Four Lakh Fifty Thousand Only) today."
  expect after_typing(pair, ",000", "<<<")
    == "Pay ₹1,250 (Rupees One Thousand Two Hundred Fifty Only) today."
  expect after_typing(pair, ",000", ".05")
    == "Pay ₹12,50,000.05 (Rupees Twelve Lakh Fifty Thousand and Five Paise Only) today."
}

test "the figure follows the words" {
  expect after_typing(pair, "Lakh", "<<<<Crore")
    == "Pay ₹12,00,50,000 (Rupees Twelve Crore Fifty Thousand Only) today."
  expect after_typing("five lakh (Rs. 5,00,000/-)", "lakh", " forty")
    == "five lakh forty (Rs. 5,00,040/-)"
  expect after_typing("₹2,50,00,000 (2.5 crore)", "2.", "7") == "₹2,75,00,000 (2.75 crore)"
}

test "a pair keeps its own style, and a small one takes the letter's" {
  expect after_typing("₹100,000 (one hundred thousand)", ",000", "0") == "₹1,000,000 (one million)"
  expect after_typing("₹10,000 (ten thousand)", ",000", "00", :international)
    == "₹1,000,000 (one million)"
  expect after_typing("just 500 (Rupees Five Hundred)", "500", "000")
    == "just 5,00,000 (Rupees Five Lakh)"
}

test "deleting one half a key at a time leaves the other as it was" {
  expect after_typing(pair, "Only)", "<".repeat(41)) == "Pay ₹12,50,000 today."
  expect after_typing(pair, ",000", "<".repeat(8))
    == "Pay  (Rupees Twelve Lakh Fifty Thousand Only) today."
}

test "a half can be emptied and typed again" {
  expect after_typing(pair, ",000", "<<<<<<<7,00,000")
    == "Pay ₹7,00,000 (Rupees Seven Lakh Only) today."
}

test "commas that someone types stay where they were put" {
  expect after_typing(pair, ",000", "<<<<<<<7,00,00")
    == "Pay ₹7,00,00 (Rupees Seventy Thousand Only) today."
}

test "typing out a new pair never changes its first half" {
  text = each("Rupees Five Hundred Only (₹5000)", "₹5,00,000, i.e. Rupees Five Lakh Fifty Thousand")
  expect after_typing("", "", text) == text
}

test "a pair that disagrees doesn't follow, since either half may be right" {
  expect after_typing("₹50 (Rupees Six Hundred)", "₹50", "0") == "₹500 (Rupees Six Hundred)"
}

test "a half that's filled in never changes the other, even if they agree in passing" {
  form = "Amount in words: Rupees Five Lakh Only\nAmount in figures: Rs. "
  expect after_typing(form, "Rs. ", "5000000") == "{form}5000000"
  expect after_typing("₹5 (Rupees Five Hundred Only)", "₹5", "000")
    == "₹5000 (Rupees Five Hundred Only)"
  expect after_typing("₹5000 (five hundred)", "₹5000", "<<") == "₹50 (five hundred)"
}

type Zeros = Int where 0 <= it <= 6

test "until a pair has agreed and the caret has moved, keys change only what they type" (
  count: u8,
  meant: Zeros,
  had: Zeros,
  typed: Zeros,
) {
  digits = "{Int(count) + 1}"
  value = (Int(count) + 1) * 10.pow(meant) * 100
  figure = digits + "0".repeat(typed)

  // The figure is blank or wrong, and is then lengthened, shortened or typed afresh.
  wrong = if had == meant { "" } else { digits + "0".repeat(had) }
  start = "{as_words(value, :indian)} (Rs. "
  retyped = after_typing("{start}{wrong})", "Rs. {wrong}", "<".repeat(wrong.size) + figure)
  expect retyped == "{start}{figure})"

  words = as_words(value + Int(count) * 100, :indian).trim_prefix("Rupees ").trim_suffix(" Only")
  blank = "{as_figure(value, :indian)} (Rupees "
  expect after_typing("{blank} Only)", blank, words) == "{blank}{words} Only)"
}

test "words typed beside a figure don't disturb its pair" {
  expect after_typing("₹500 (five hundred)", "₹500", "0 for 2 days")
    == "₹5,000 for 2 days (five thousand)"
  expect after_typing("₹500 (five hundred)", "₹500", " plus ₹20") == "₹500 plus ₹20 (five hundred)"
}

test "a date that's typed in front of a figure gets no commas" {
  pair_of_lakhs = "5,00,000 (Rupees Five Lakh Only)"
  expect after_typing(pair_of_lakhs, "", "15 Jan: ") == "15 Jan: {pair_of_lakhs}"
}

test "whatever is typed in front of a pair goes in as it is" (
  number: u16,
  rupees: u32,
  style: Style,
) {
  value = (1_000 + Int(rupees)) * 100
  for lead in ["", "₹", "Rs. "] {
    letter = "{as_figure(value, style).replace("₹", lead)} ({as_words(value, style)})"
    for typed in ["{number}. ", "{number}/A: ", "{number % 28 + 1}/01/2027 paid "] {
      expect after_typing(letter, "", typed, style) == typed + letter
    }
  }
}

test "cutting a half in two doesn't pass a part of its value to the other" {
  expect after_typing(pair, "Lakh", "\n\n").starts_with("Pay ₹12,50,000 (")
  expect after_typing(pair, "₹12,50", " ")
    .ends_with("(Rupees Twelve Lakh Fifty Thousand Only) today.")
}

test "half-typed words can be finished after moving the caret" {
  var draft = Draft(pair)
  type_in(edit draft, "Fifty", "<<<<<Forti")
  type_in(edit draft, "Twelve", "<<<<<en")
  type_in(edit draft, "Forti", "<y")
  expect draft.text == "Pay ₹10,40,000 (Rupees Ten Lakh Forty Thousand Only) today."
}

test "a remark that replaces one half isn't followed" {
  expect after_typing("Rupees Ten Only (₹10)", "₹10", "<<<plus a fee of ₹2")
    == "Rupees Ten Only (plus a fee of ₹2)"
}

test "words that have become another currency aren't rewritten" {
  expect after_typing("5,000 (five thousand)", "5,000", "0 USD") == "50,000 USD (fifty thousand)"
}

fn after_input(kind: Str, added: Str, is_composing: Bool = false) -> Draft {
  var draft = Draft("₹6 (six)")
  type_in(edit draft, "six", "ty")
  text = "₹60 (sixty{added})"
  draft.take_input(Input { text, caret: text.size - 1, kind, added, is_composing }, :indian)
  draft
}

test "a paste ends the following, even from a phone's keyboard" {
  (kind, added) =
    each(("insertFromPaste", " lakh"), ("insertFromDrop", " lakh"), ("insertText", " two lakh"))
  var draft = after_input(kind, added)
  draft.follow(:indian)
  expect draft.text == "₹60 (sixty{added})"
}

test "the other half follows a key at once, but waits for an input method's word" {
  expect after_input("insertText", " lakh").text == "₹60,00,000 (sixty lakh)"

  var draft = after_input("insertCompositionText", " lakh", is_composing: true)
  expect draft.text == "₹60 (sixty lakh)"
  draft.follow(:indian)
  expect draft.text == "₹60,00,000 (sixty lakh)"
}

test "a pair that has been mended follows once the caret has moved" {
  var draft = Draft("₹5000 (five hundred)")
  type_in(edit draft, "₹5000", "<")
  type_in(edit draft, "₹5", "1")
  expect draft.text == "₹5,100 (five thousand one hundred)"
}

expect after_typing("₹500 (five hundred).", ").", "<<<<<<<<<lakh)") == "₹5,00,000 (five lakh)"

test "each half can be edited in turn" {
  var draft = Draft(pair)
  type_in(edit draft, "₹12", "<3")
  type_in(edit draft, "Fifty", "<<<<<Ten")
  expect draft.text == "Pay ₹13,10,000 (Rupees Thirteen Lakh Ten Thousand Only) today."
}

test "whichever digits are typed in a figure, its pair agrees and nothing else moves" (
  digits: List<u8>,
) {
  keys = digits[..min(digits.size, 8)].map(digit => "{digit % 10}").join("")
  text = after_typing("Ref 12. {pair} Fee ₹7 (seven).", each("₹1", "₹12,", ",000"), keys)
  expect Reading(text).entries.map(entry => entry.verdict()) is [:agreed(_), :agreed(7_00)]
  expect text.starts_with("Ref 12. Pay ₹") and text.ends_with(" Only) today. Fee ₹7 (seven).")
}

expect after_typing("five only₹5", "only", "<0<") == "five onl₹5"

const keyboard = "<<<<019,. ()₹aL\n".char_list()

type Keys = List<u8> where it.size <= 12
type Bursts = List<(u8, Keys)> where it.size <= 4

test "no keys, wherever they're pressed, make it panic" (bursts: Bursts) {
  var draft = Draft(
    each(
      pair,
      "Rs. 500 Rupees Five Hundred Only",
      "five only₹5",
      "₹5,000 (₹5 thousand) (Rupees Five Thousand Only)",
      "In figures: ₹5, less ₹2\nIn words: Five Only",
    )
  )
  for (place, picks) in bursts {
    keys = picks.map(drawn => "{pick(keyboard, drawn)}").join("")
    type_in(edit draft, Text(draft.text.first_chars(place % 64)), keys)
  }
}

test "under a scale, each form follows the other at its full value" {
  row = "(Rs. in lakh)\nUPI"
  letter = "{row} 570.75 (Rupees Five Crore Seventy Lakh Seventy-Five Thousand Only)"
  expect after_typing(letter, "57", "2")
    == "{row} 5,720.75 (Rupees Fifty-Seven Crore Twenty Lakh Seventy-Five Thousand Only)"
  expect after_typing(letter, ".75", "<<<") == "{row} 570 (Rupees Five Crore Seventy Lakh Only)"
  expect after_typing(letter, "Thousand", " Ten")
    == "{row} 570.7501 (Rupees Five Crore Seventy Lakh Seventy-Five Thousand Ten Only)"
}

// With a word after it, the figure no longer ends a row, and reads as ₹1,570.
test "a figure that leaves its heading doesn't pass its bare digits to its words" {
  letter =
    "(Rs. in lakh)\nNet in figures: 1,570\nNet in words: Rupees Fifteen Crore Seventy Lakh Only"
  expect after_typing(letter, "1,570", " approx") == letter.replace("1,570", "1,570 approx")
  expect after_typing(letter, "figures: ", "₹") == letter.replace("1,570", "₹1,570")
}
