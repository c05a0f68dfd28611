// Pasted text is often damaged. The page may then read an amount or ask about it, but it mustn't
// stand behind a value that's only a part of what was written.
import ./helpers { values }
import ./money { Style }
import ./questions { question_about }
import ./reading { Reading }
import ./replacements { replace_all }
import ./writing { as_figure, as_words }

const breaks: List<Text> = ["", "   ", "\t", "\n", " - ", "–", ", ", ". ", "; ", " and "]

const layouts: List<Text> = [
  "FIGURE (Rupees WORDS Only)",
  "FIGURE (Rs. WORDS Only)",
  "FIGURE (WORDS)",
  "FIGURE\nAmount in words: Rupees WORDS Only",
  "FIGURE\nAmount in words:\nWORDS Only",
]

test "wherever its words are broken, a pair is read whole or asked about, and can be mended" (
  paise: u32,
  place: u8,
  style: Style,
) {
  value = Int(paise) + 21_00
  written = as_words(value, style).trim_prefix("Rupees ").trim_suffix(" Only").replace("-", " ")
  words = written.words().list()
  if words.size == 1 { return }
  at = 1 + place % (words.size - 1)
  for gap in breaks {
    broken = words[..at].join(" ") + gap + words[at..].join(" ")
    for layout in layouts {
      letter = layout.replace("FIGURE", as_figure(value, style)).replace("WORDS", broken)
      entries = Reading(letter).entries
      expect (letter, entries.map(entry => entry.forms.size)) == (letter, [2])
      question = question_about(entries[0], letter, style) else {
        expect (letter, values(letter)) == (letter, [some(value)])
        continue
      }

      mended = replace_all(letter, question.choices[0].changes)
      expect (mended, values(mended)) == (mended, [some(value)])

      // None of the broken words is left over.
      expect Reading(mended).maybes.all(number => Reading(mended).entries[0].forms[1] == number)
    }
  }
}

const slips_for_a_comma: List<Text> = [" ", "\u{a0}", ", ", " ,", "'", "."]

// Most large amounts are round, and a group of zeros looks like a reference.
test "whatever stands for a figure's commas, it's one amount that's asked about" (
  count: u16,
  zeros: u8,
  place: u8,
  style: Style,
) {
  value = (1_000 + Int(count)) * 10.pow(Int(zeros % 8)) * 100
  groups = as_figure(value, style).trim_prefix("₹").split(',').list()
  at = 1 + place % (groups.size - 1)
  for slip in slips_for_a_comma {
    for figure in [groups.join(slip), groups[..at].join(",") + slip + groups[at..].join(",")] {
      for lead in ["₹", "Rs. ", "INR ", "INR: ", "Rupees: ", "₹-"] {
        letter = "{lead}{figure} ({as_words(value, style)})"
        expect (letter, values(letter), Reading(letter).asides) == (letter, [none], [])
        question = question_about(Reading(letter).entries[0], letter, style) else panic("none")
        expect replace_all(letter, question.choices[0].changes).replace(".00 ", " ")
          == "{as_figure(value, style).replace("₹", lead)} ({as_words(value, style)})"
      }
    }
  }
}
