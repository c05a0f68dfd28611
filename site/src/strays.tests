import test_tabs { css }
import ./helpers { in_lakh, lines, open_with, style_switch, summed }
import ./money { Scale, Style }
import ./notices { notices_after_restyling }
import ./numerals { Numeral }
import ./reading { Reading }
import ./restyling { restyle }

test "a total below a blank line or a rule changes with its heading" with test_tabs {
  gap = each("", "======", "______")
  pasted = lines(in_lakh.replace(" / Total", " / {gap} / Total"))
  tab = open_with(pasted)
  expect tab.texts(css(".summary")) == ["3 amounts, no questions"]
  expect tab.texts(css("li:has(.check)")) == ["₹15,70,75,000 Pair agrees Adds up"]
  tab.click(style_switch)
  expect tab.value("Letter") == lines(
    "(Rs. in million) / UPI 125.05 / IMPS 32.025 / {gap}"
      + " / Total 157.075 (Rupees One Hundred Fifty-Seven Million Seventy-Five Thousand Only)"
  )
  tab.click(style_switch)
  expect tab.value("Letter") == pasted and tab.count(css(".toast")) == 0
}

test "a table that a subheading cuts short stays, and the rest is restyled" with test_tabs {
  cut_short = "(Rs. in lakh) / Receipts / UPI 1,250.50 / IMPS 320.25 / Deductions / Fees 20.00"
    + " / Net 1,550.75"
  tab = open_with(lines("{cut_short} /  / We hold ₹75 lakh."))
  tab.click(style_switch)
  expect tab.value("Letter") == lines("{cut_short} /  / We hold ₹7.50 million.")
  expect tab.has_text(css(".toast"), "under “(Rs. in lakh)” wasn't restyled, since “20.00”")
}

test "the switch leaves a table, and quotes the first number that it would miss" with test_tabs {
  (letter, number) = each(
    ("(Rs. in crore) / UPI 12.50 /  / IMPS 3.25 /  / Cards 1.00", "3.25"),
    ("(Rs. in lakh) / UPI 125 / Wallets NA / IMPS 320", "320"),
    ("(Rs. in lakh) / UPI 125.00 / Vouchers 32.00", "32.00"),
    ("(Rs. in lakh) / UPI 125.00 / IMPS 32.00 / Total Rs. 157.00", "Rs. 157.00"),
    ("{summed} /  / Of this, 12.50 is on hold.", "12.50"),
    ("{summed} /  / Fees Rs. 20.00", "Rs. 20.00"),
  )
  tab = open_with(lines(letter))
  tab.click(style_switch)
  expect tab.value("Letter") == lines(letter)
  expect tab.has_text(css(".toast"), "wasn't restyled, since “{number}”")
}

test "numbers that don't matter don't hold it back" with test_tabs {
  (rest, restyled) = each(
    ("Of this, Rs. 12.50 lakh is on hold.", some("Of this, Rs. 1.25 million is on hold.")),
    ("GST is 18.5% under clause 4.2 from 15.02.2027. / Mumbai 400001", none),
    ("Amount (Rs.) / Fees 1,250.50", none),
  )
  tab = open_with(lines("{summed} /  / {rest}"))
  tab.click(style_switch)
  expect tab.value("Letter")
    == lines("(Rs. in million) / UPI 12.50 / IMPS 3.20 / Total 15.70 /  / {restyled else rest}")
  expect tab.count(css(".toast")) == 0
}

// The number that's quoted, if the switch leaves this schedule for one.
fn quoted(schedule: Str, style: Style = :international) -> Text? {
  restyled = restyle(lines(schedule), style)
  notice = try notices_after_restyling(restyled, Reading(restyled), style).first()
  expect restyled == lines(schedule)
  Text((try notice.cut_text("since “").1).cut_text("”").0)
}

test "a number matters however far down it is, if it has commas or decimals or ends its line" {
  (rest, number) = each(
    ("Payments / B (320.25)", "320.25"),
    ("Payments / Net 320.25 Dr", "320.25"),
    ("Payments / Net 320 Dr.", "320"),
    ("Payments / | B | 99999 |", "99999"),
    ("Payments / B 5.00 Cr", "5.00 Cr"),
    (" / Dear Sir, /  /  / B 6", "6"),
    (" / We hold 1,250 for now.", "1,250"),
    (" / 12.5 is on hold.", "12.5"),
    ("Fees (Rs.) 500", "500"),
    ("Total (Rs. in crore) 0.05 / Receipts", "0.05"),
    ("Vouchers 320.25 / B 6.50", "320.25"),
    ("Payments / B 6.50 / Vouchers 320.25", "6.50"),
    ("Ref: 1,250.", "1,250"),
    ("UPI-320.25", "UPI-320.25"),
    (" / See (Rs.) above. /  / Payments / B 6", "6"),
  )
  letter = lines("(Rs. in lakh) / A 5 / {rest}")
  reading = Reading(letter)
  strays =
    reading.holds().filter_map(hold => if hold.cause is :stray(span) { some(span) } else { none })
  expect reading.scaled_headings().size == 1
    and strays.map(span => span.of_text(letter)) == [number]
  expect restyle(letter, :international) == letter
}

test "so does one between the heading and its rows" {
  expect quoted("(Rs. in lakh){each(" / Vouchers 320.25", ", with 320.25 on hold")} / A 5")
    == "320.25"
}

test "a figure with a currency matters if it's a row's own amount" {
  figure = each("Rs. 6", "6 rupees", "₹1,250.50", "50 paise")
  above = each("A 5", "A 5 / Payments", "A Nil")
  expect quoted("(Rs. in lakh) / {above} / B {figure}") == figure
  expect quoted("(Rs. in lakh) / {above} / Visa USD 6") == "6"
}

test "but not if its words agree, or if it's below and a full stop ends its line" with test_tabs {
  tab = open_with(
    lines(
      "{summed} /  / We have remitted Rs. 1,57,00,000 (Rupees One Crore Fifty-Seven Lakh Only)"
        + " / Our fee is Rs. 5,000."
    )
  )
  tab.click(style_switch)
  expect tab.value("Letter") == lines(
    "(Rs. in million) / UPI 12.50 / IMPS 3.20 / Total 15.70 /  / We have remitted Rs. 15,700,000"
      + " (Rupees Fifteen Million Seven Hundred Thousand Only) / Our fee is Rs. 5,000."
  )
  expect tab.count(css(".toast")) == 0
}

fn expect_to_convert(rest: Str) {
  (indian, foreign) = ("(Rs. in lakh) / A 5 / B 6 / {rest}", "(Rs. in million) / A 0.50 / B 0.60")
  restyled = restyle(lines(indian), :international)
  expect restyled == lines("{foreign} / {rest}")
  expect notices_after_restyling(restyled, Reading(restyled), :international) == []
  expect restyle(restyled, :indian) == lines(indian.replace("A 5 / B 6", "A 5.00 / B 6.00"))
}

test "words that agree let a figure off, in the schedule or below it" {
  row = each(
    "C Rs. 500 (Rupees Five Hundred Only)",
    "C Rupees Five Hundred Only (Rs. 500)",
    "C (Rs. 500) (Rupees Five Hundred Only)",
    "C Rs. 5,000 (Rs. 5 thousand) (Rupees Five Thousand Only)",
    "C in figures: Rs. 500 / C in words: Rupees Five Hundred Only",
    "Visa USD 600 (Six Hundred Only)",
    "Visa USD 600 (US Dollars Six Hundred Only)",
    "Visa USD 600 / Amount in words: Six Hundred Only",
    "Visa USD 600 / Amount in words: US Dollars Six Hundred Only",
    "Visa Dollars Six Hundred Only / In figures: USD 600",
  )
  expect_to_convert("{each("", " / ", "Payments / ")}{row}")
}

test "a full stop lets one off below the schedule" {
  sentence = each(
    "We hold Rs. 5,000.",
    "We hold Rs. 5,000/-. ",
    "We hold 50 rupees.",
    "We hold USD 600.",
    "We paid Rs. 5,000 on 15/01/2027.",
    "We paid Rs. 5,000 (net).",
    "We paid Rs. 500 (Rupees Six Hundred Only).",
  )
  expect_to_convert("{each(" / ", "Dear Sir, / ")}{sentence}")
}

test "any other figure with a currency still matters" {
  (rest, number) = each(
    ("We hold Rs. 5,000.", "Rs. 5,000"),
    (" / Total Rs. 11.00.", "Rs. 11.00"),
    (" / Fees Rs. 20.00 Dr.", "Rs. 20.00"),
    (" / Fees Rs. 20.00 Cr.", "Rs. 20.00 Cr"),
    (" / Fees Rs. 20.00 ...", "Rs. 20.00"),
    (" / Fees Rs. 20.00;", "Rs. 20.00"),
    (" / Fees. Rs. 20.00 / Thank you.", "Rs. 20.00"),
    (" / We hold Rs. 5,000. / Fees Rs. 20.00", "Rs. 20.00"),
    ("C Rs. 20.00 (Rupees Twenty Thousand Only)", "Rs. 20.00"),
    ("C Rs. 5,000 (Rs. 5 thousand)", "Rs. 5,000"),
    ("C Rs. 5,000 (Rs. 5 thousand) (Rupees Six Thousand Only)", "Rs. 5,000"),
    ("C Rs. 5,00 (Rupees Five Hundred Only)", "Rs. 5,00"),
    ("C in figures: Rs. 5 (Rupees Five Only) / C in words: Rupees Six Only", "Rs. 5"),
    ("C Rs. 5 (Rupees Five Only) / D Rs. 5", "Rs. 5"),
    ("Visa USD 600 (Seven Hundred Only)", "600"),
    ("Visa USD 600 / Fees USD Six Hundred Only", "600"),
  )
  expect quoted("(Rs. in lakh) / A 5 / B 6 / {rest}") == number
}

test "neither lets off a number that has no currency" {
  row = each("Fees 2,000.", "Fees 2,000 (Rupees Two Thousand Only)")
  expect quoted("(Rs. in lakh) / A 5 /  / {row}") == "2,000"
}

test "other numbers don't matter" {
  rest = each(
    "UTR 4471",
    "Cheque nos. 4471, 4472",
    "Ref: 1,250 refers.",
    "Paid on 15.02.2027",
    "Share 12.5%",
    "Share (12.5 per cent)",
    "We cleared 1,250 transactions",
    "Pay within 7 days.",
    "Mumbai 400001.",
    "GST on Rs. 1,250.50: 6",
    "B 6.00 (Rs. 4,500.50)",
    "USD 6.50 was paid.",
    "B Rs. 2 thousand",
    "B Rupees Five Only",
    "Rate ₹83.2575",
    "(Rs.) / B 6 /  / C 7.50",
    "(USD million) / B 6.50",
  )
  expect restyle(lines("12.50 / (Rs. in lakh) / A 5 / {rest}"), :international)
    .starts_with(lines("12.50 / (Rs. in million) / A 0.50 / "))
}

test "a schedule that's left doesn't hold back the next one, or the one before" {
  (whole, restyled) = ("(Rs. in lakh) / A 5", "(Rs. in million) / A 0.50")
  cut_short = "(Rs. in lakh) / A 1,25,000 (Rupees Five Lakh Only) / Payments / B 6"
  expect restyle(lines("{whole} /  / {cut_short} /  / {whole}"), :international)
    == lines("{restyled} /  / {cut_short} /  / {restyled}")
}

test "nothing is held back under a heading that the switch wouldn't change" {
  heading = each("(Rs. in million)", "(Rs. in thousands)", "(USD crore)")
  restyled = restyle(lines("{heading} / A Rs. 5,00,000 / Payments / B 6.50"), :international)
  expect restyled == lines("{heading} / A Rs. 500,000 / Payments / B 6.50")
  expect notices_after_restyling(restyled, Reading(restyled), :international) == []
}

table Label | text: Str     | is_for_references: Bool {
  channel   | "UPI"         | false
  deduction | "Less: fees:" | false
  total     | "Total"       | false
  net       | "Net payable" | false
  cheques   | "Cheques"     | true
  vouchers  | "Vouchers"    | true
}

table Mark | layout: Str {
  plain    | "SUM"
  brackets | "(SUM)"
  minus    | "-SUM"
  debit    | "SUM Dr."
  cell     | "SUM |"
  currency | "Rs. SUM"
}

table Gap    | text: Str {
  blank      | ""
  dashes     | "-----"
  equals     | "====="
  stars      | "* * *"
  subheading | "Deductions"
  no_figure  | "Wallets NA"
  reference  | "Cheque No. 500123"
  date       | "As on 15/01/2027"
}

type Digits = Int where 1 <= it <= 99_999
data Figure { label: Label, digits: Digits, has_decimals: Bool, mark: Mark }
type Step = figure(Figure) | gap(Gap)
type Steps = List<Step> where it.size <= 12

// Plain digits after a reference's label can't be told from a reference.
fn Figure.line(self, style: Style) -> Text {
  numeral = if @has_decimals or @label.is_for_references {
    Numeral { whole: @digits, fraction: 25, places: 2 }.written(style).utf8_lossy()
  } else {
    "{@digits}"
  }

  "{@label.text} {@mark.layout.replace("SUM", numeral)}"
}

// In paise, as someone who takes every line to be under the first would read them.
fn worths(letter: Str) -> List<i128> {
  all = letter.lines()
  scale = Scale.all.first_where(each => all[0].contains(each.name)) else panic("there's no scale")
  all.filter(line => Label.all.any(label => line.starts_with(label.text))).map(line => {
    from = line.bytes.find_where(byte => byte.is_digit()) else panic("there's no figure")
    to = line.bytes.find_last_where(byte => byte.is_digit()) else from
    (whole, part) = line[from..to + 1].cut('.')
    digits = (whole.replace(",", "") + (part else "")).to_int() else panic("it isn't a number")
    i128(digits) * scale.paise() / 10.pow(part?.size else 0)
  })
}

test "however a table is broken up, the switch changes all of it, or none and says so" (
  first: Figure,
  steps: Steps,
  scale: Scale,
) {
  (from, to) = if scale.style == :indian {
    (Style.indian, Style.international)
  } else {
    (Style.international, Style.indian)
  }

  below = steps.map(step => match step {
    :figure(figure) => figure.line(from)
    :gap(gap) => Text(gap.text)
  })

  top = Figure { ..first, label: :channel }.line(from)
  letter = "(Rs. in {scale.name})\n{top}\n{below.join("\n")}"
  restyled = restyle(letter, to)
  expect (letter, worths(restyled)) == (letter, worths(letter))

  // A heading in thousands suits both styles.
  is_left = scale != :thousand and restyled.lines()[0] == letter.lines()[0]
  notices = notices_after_restyling(restyled, Reading(restyled), to)
  expect (letter, notices.any(notice => notice.starts_with("The schedule"))) == (letter, is_left)
}
