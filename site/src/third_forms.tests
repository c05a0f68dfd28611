// An amount may be given as a figure, a short form and words, in any order.
import ./helpers { after_typing, as_short_form, pick, values }
import ./mentions { Form }
import ./money { Paise, Style }
import ./questions { question_about }
import ./reading { Reading }
import ./replacements { replace_all }
import ./restyling { restyle }
import ./writing { as_figure, as_words }

const layouts: List<Text> = [
  "ONE (TWO) (THREE)",
  "ONE [TWO]\n[THREE]",
  "ONE Dr. (TWO) (i.e. THREE)",
  "ONE, i.e. TWO (THREE)",
  "Total: ONE\nNet amount in words: TWO (THREE)",
]

const orders: List<List<Form>> = [
  [:figures, :short_form, :words],
  [:figures, :words, :short_form],
  [:short_form, :figures, :words],
  [:short_form, :words, :figures],
  [:words, :figures, :short_form],
  [:words, :short_form, :figures],
]

data Trio { layout: u8, order: u8 }

fn Trio.letter(self, worths: [Paise], style: Style) -> Text {
  var trio = Text(pick(layouts, @layout))
  for at, form in pick(orders, @order) {
    trio = trio.replace(["ONE", "TWO", "THREE"][at], match form {
      :figures => as_figure(worths[at], style)
      :short_form => as_short_form(worths[at], style)
      :words => as_words(worths[at], style)
    })
  }

  "Ref: 12,50,000 of 15/01/2027.\n{trio}; USD 2,500,000."
}

test "if any of three forms differs, each value is offered, and each answer settles them all" (
  trio: Trio,
  rupees: u32,
  style: Style,
) {
  base = (1_00_000 + Int(rupees)) * 100
  expect values(trio.letter([base, base, base], style)) == [some(base)]
  cases: List<(List<Paise>, List<Paise>)> = [
    ([base + 1, base, base], [base + 1, base]),
    ([base, base + 1, base], [base, base + 1]),
    ([base, base, base * 10], [base, base * 10]),
    ([base, base * 10, base + 1], [base, base * 10, base + 1]),
  ]
  for (given, offered) in cases {
    letter = trio.letter(given, style)
    expect (letter, values(letter)) == (letter, [none])
    expect Style.all.all(other => restyle(letter, other) == trio.letter(given, other))
    question = question_about(Reading(letter).entries[0], letter, style) else panic("no question")
    expect question.choices.map(choice => choice.value) == offered.map(value => some(value))
    for at, value in offered {
      // A figure that had paise keeps its two decimals.
      expect replace_all(letter, question.choices[at].changes).replace(".00", "")
        == trio.letter([value, value, value], style).replace(".00", "")
      expect values(replace_all(letter, question.choices[at].changes)) == [some(value)]
    }
  }
}

test "whichever form is typed in, the other two follow" {
  trio = Trio { layout: u8(each(0..5)), order: u8(each(0..6)) }
  letter = trio.letter([6_00_000_00; 3], :indian)
  for (place, keys) in [("6,00,000", "0"), ("₹6 lakh", "<<<<<0 lakh"), ("Six", "ty")] {
    expect after_typing(letter, place, keys) == trio.letter([60_00_000_00; 3], :indian)
  }
}

test "they follow even a key that leaves two of them in one form" {
  expect after_typing("₹6,00,000 (₹6 lakh) (Rupees Six Lakh Only)", "lakh", "<<<<<")
    == "₹6 (₹6) (Rupees Six Only)"
}

test "a form that the pair has already, or that isn't right after it, is another amount" {
  pair = "Rs. 5,00,000 (Rupees Five Lakh Only)"
  other = each(
    " (Rs. 4,50,000)",
    " (Rupees Four Lakh Fifty Thousand Only)",
    " less (Rs. 4.5 lakh)",
    " (Rs. 4.5 lakh by NEFT)",
    "\n\n(Rs. 4.5 lakh)",
    ", Rs. 4.5 lakh",
  )
  expect values(pair + other) == [some(5_00_000_00), some(4_50_000_00)]
}

test "a foreign sum, a count or a reference is never the third form" {
  other = each("USD 6 thousand", "2 lakh transactions", "Ref: 12 CR 2027")
  expect values("Rs. 5,00,000 (Rupees Five Lakh Only) ({other})") == [some(5_00_000_00)]
}

test "short forms for both readers stay as they are, while their words are restyled" {
  expect restyle("₹2.5 crore (₹25 million) (Rupees Two Crore Fifty Lakh Only)", :international)
    == "₹2.5 crore (₹25 million) (Rupees Twenty-Five Million Only)"
}
