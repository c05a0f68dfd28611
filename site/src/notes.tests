// A scale that's named between two tables may belong to either.
import test_tabs { css }
import ./helpers { lines, open_with, pick, style_switch }
import ./money { Scale, Style }
import ./notices { notices_after_restyling }
import ./reading { Reading }
import ./restyling { restyle }
import ./writing { as_figure }

test "the switch leaves a note below a table, and the figures on both sides" with test_tabs {
  letter = lines(
    each(
      "UPI 1,125.00 / IMPS 1,032.00 / Total 2,157.00 / (All figures in Rs. lakh) /  / Encl: 2",
      "UPI 125.00 / IMPS 32.00 / Total 157.00 / (Rs. in lakh) /  / Fees 5.00 / GST 0.90"
        + " / Total 5.90 / (Rs. in lakh)",
    )
  )
  tab = open_with(letter)
  tab.click(style_switch)
  expect tab.value("Letter") == letter
  expect tab.has_text(
    css(".toast"),
    "lakh)” weren't restyled, since its scale could belong to either",
  )
}

test "a heading that a blank line parts from the table above is its own table's" with test_tabs {
  tab = open_with(
    lines("(Rs. in lakh) / UPI 125.00 / IMPS 32.00 /  / (Rs. in crore) / Fees 1.00 / GST 0.18")
  )
  tab.click(style_switch)
  expect tab.value("Letter") == lines(
    "(Rs. in million) / UPI 12.50 / IMPS 3.20 /  / (Rs. in million) / Fees 10.00 / GST 1.80"
  )
  expect tab.count(css(".toast")) == 0
}

const notes: List<Text> = [
  "(Rs. in SCALE)", "(All figures in Rs. SCALE)", "Table 2 (₹ SCALE)", "(in SCALEs)",
  "Rs. in SCALE", "Note: all figures are in SCALEs.", "* SCALEs of rupees", "(USD SCALE)",
]

// A lakh or more, so that the two styles differ.
type Units = Int where 1_00_000 <= it <= 99_99_999
type Rows = List<Units> where it.size <= 3

data Table { heading: Scale?, rows: Rows, has_currency: Bool, has_rule: Bool }

fn Table.lines(self, style: Style) -> List<Text> {
  heading = [@heading].filter_map(scale => some("(Rs. in {(try scale).name})"))
  rows = @rows.map(units => {
    figure = as_figure(units * 100, style)
    "Cards {if @has_currency { figure } else { figure.replace("₹", "") }}"
  })

  heading + rows + (if @has_rule { [Text("-----")] } else { [] })
}

test "a scale that's named directly below two rows changes nothing on either side of it" (
  above: Table,
  below: Table,
  note: (u8, Scale),
  has_gap: Bool,
  from: Style,
) {
  to: Style = if from == :indian { :international } else { :indian }
  upper = Table { ..above, rows: [1_25_000] + [above.rows.first() else 2_50_000] }
  gap: List<Text> = if has_gap and below.heading is none { [""] } else { [] }
  line = pick(notes, note.0).replace("SCALE", note.1.name)
  tables = (upper.lines(from) + [line] + gap + below.lines(from)).join("\n")

  // What comes before is still restyled.
  restyled = restyle("We paid {as_figure(5_00_000_00, from)} today.\n\n{tables}", to)
  expect restyled == "We paid {as_figure(5_00_000_00, to)} today.\n\n{tables}"

  // This many trillions are too large to read, and the page gives that as its reason.
  reason = if upper.heading == :trillion and not upper.has_currency {
    "open question"
  } else {
    "either side"
  }

  expect notices_after_restyling(restyled, Reading(restyled), to)
    .any(notice => notice.contains(reason))
}

fn is_left(letter: Str) -> Bool {
  text = lines(letter)
  restyled = restyle(text, :international)
  notices = notices_after_restyling(restyled, Reading(restyled), :international)
  expect (restyled == text) == notices.any(notice => notice.contains("either side"))
  restyled == text
}

test "so does one below a blank line, if it says 'above' or is as far from the next table" {
  expect is_left("(Rs. in crore) / A 1.25 / B 0.32 /  / The figures above are in crores.")
  expect is_left("A 1,125.00 / B 1,032.00 /  / (All figures in Rs. lakh) /  / Encl: 2")
}

test "a scale that can't be the upper table's doesn't hold anything back" {
  letter = each(
    "A 1,25,000 / (Rs. in lakh) / B 5",
    "A 1,125.00 / B 1,032.00 /  / (Rs. in lakh) / C 5",
    "A 1,125.00 / B 1,032.00 /  / ----- / (Rs. in lakh) / C 5",
    "A ₹1,125 / B ₹1,032 /  / (Rs. in lakh) /  / C 5",
    "(Rs. in lakh) / A 1 / B 2 /  / (Rs. in crore) /  / C 5",
    "A ₹1,25,000 / B ₹500 / Amount (Rs.) / C 5",
    "A ₹1,25,000 / B ₹500 / We hold ₹5 lakh for you.",
    "A ₹1,25,000 / B ₹500 / Millions of customers use UPI.",
  )
  expect not is_left(letter)
}
