import ./helpers { lines }
import ./reading { Reading }

// Each schedule's rows, in rupees. A total has "=" before it.
fn rows(letter: Str) -> List<Text> {
  Reading(lines(letter)).schedules.map(schedule => schedule.rows.map(shown).join(" "))
}

fn shown(row: Row) -> Text {
  sign = "{if row.is_total { "=" } else { "" }}{if row.is_subtracted { "-" } else { "" }}"
  match row.worth {
    :foreign => "foreign"
    :bare_digits | :column => "digits"
    else => if row.value() is some(value) { "{sign}{value / 100}" } else { "?" }
  }
}

test "a row ends in an amount, a foreign sum, bare digits or Nil" {
  (line, row) = each(
    ("UPI 5,000", "5000"),
    ("Fees: Rupees Five Hundred Only", "500"),
    ("GST at 18% on Rs. 10,000: Rs. 1,800", "1800"),
    ("Fees (about ₹500)", "500"),
    ("Fees ₹5 (six)", "?"),
    ("Visa USD 6,000", "foreign"),
    ("Visa 2 million US dollars only.", "foreign"),
    ("Visa USD (6,000)", "foreign"),
    ("Visa 6,000 (USD)", "foreign"),
    ("Visa 6,000 USD (Rs. 5,00,000)", "foreign"),
    ("BOB 500", "digits"),
    ("PNB 750.00", "digits"),
    ("Wallets NIL", "0"),
    ("Wallets Rs. Nil/-", "0"),
  )
  expect rows("₹1 / {line} / ₹2") == ["1 {row} 2"]
}

test "what may follow a row's amount doesn't count" {
  rest = each(
    ".",
    "/-;",
    " |",
    " credit",
    "/- Cr.",
    " (net)",
    " (with GST of Rs. 90) [note 2].",
    " (2)",
    " (₹450)",
    " (USD 6)",
    " (18%)",
    " (by debit card)",
    " (Dr. Rao)",
    " SETT/2027/00125",
    ", Cheque No. 500123",
    " Ref: SETT 1,25,000",
    " A/c 5010 0123",
    " 15/01/2027",
    " on 15 January 2027, UTR 4471",
    " (Rupees Five Hundred Only)",
    " per month (Rupees Five Hundred Only)",
    ", i.e. five hundred",
  )
  expect rows("₹1 / Fees Rs. 500{rest} / ₹2") == ["1 500 2"]
}

test "any other line breaks a schedule" {
  line = each(
    "",
    " \t",
    "Receipts",
    "₹5 was paid",
    "Cheque No. 500123",
    "3. Cheque No. 500123",
    "15/01/2027",
    "GST 18%",
    "Share (18%)",
    "Rate ₹83.2575",
    "chapter five",
    "Fees (see note 2)",
    "* * *",
    "Less fees",
    "₹5 on account",
    "Fees on ₹5:",
    "Fees on 5 Rupees:-",
  )
  expect rows("₹1 / {line} / ₹2") == ["1", "2"]
}

test "a rule across the page, or just Add, doesn't break one" {
  line = each("------", "— — —", "|---|---|", "======", "______", "+==+__+", "Add", "(b) ADD:")
  expect rows("₹1 / {line} / ₹2") == ["1 2"]
}

test "blank lines don't break a schedule before its total" {
  gap = each("", " / ", " \t", "--- / ", " / === / ", " / Less")
  expect rows("₹1 / ₹2 / {gap} / Total ₹3 / ₹4 / {gap} / Net ₹7") == ["1 2 =3 4 =7"]
}

test "but they do after a total, and before any row that wouldn't be one" {
  expect rows("₹1 / ₹2 / Total ₹3 /  / Net ₹4") == ["1 2 =3", "4"]
  expect rows("₹1 / ₹2 / Total ₹3 / (Rupees Three Only) /  / Net ₹4") == ["1 2 =3", "4"]
  expect rows("₹1 / ₹2 /  / {each("Cards", "Net banking", "Summary / Total")} ₹3") == ["1 2", "3"]
  expect rows("₹1 / ₹2 / Summary /  / Total ₹3") == ["1 2", "3"]
  expect rows("₹1{each("", " / (Rupees One Only)")} /  / Total ₹1") == ["1", "1"]
  expect rows("₹1 / ₹2 /  / Total in words: Rupees Two Only") == ["1 2", "2"]
}

// The first row has the word, but no rows above it.
expect rows("₹1 / Total sales ₹2 /  / Net ₹3") == ["1 2 =3"]

test "a heading's scale stops where its schedule does, though words on their own line follow it" {
  words = each("(Rupees Three Lakh Only)", "Rupees Four Lakh Only", "In words: Rupees Three Lakh")
  expect rows("(Rs. in lakh) / A 1 / B 2 / Net payable 3 / {words} /  / Net exposure 9,000").last()
    == "9000"
  expect rows("(Rs. in lakh) / A 3 / {words} /  / Total 9,000").last() == "9000"
}

test "an amount counts once, however many lines it has" {
  fees = each(
    "Fees Rs. 500 / (Rupees Five Hundred Only)",
    "Fees Rupees Five Hundred Only / (Rs. 500)",
    "Fees Rs. 500 (Rupees Five / Hundred Only)",
    "Fees in words: (Rupees Five Hundred Only) / Fees in figures: Rs. 500",
    "Fees Rs. 500 / Net in words: Rupees Five Hundred Only",
  )
  expect rows("₹1 / ₹2 / {fees} / ₹3") == ["1 2 500 3"]
}

test "each mark subtracts a row, and so do two" {
  line = each(
    "Less: fees ₹500",
    "LESS ₹500",
    "3. Less ₹500",
    "(iv) less: ₹500",
    "12\tLess\t₹500",
    "- Less ₹500",
    "Fees -Rs. 500",
    "Fees: -₹500",
    "Fees ₹-500",
    "Fees Rs. -500",
    "Fees − ₹500",
    "Fees - –₹500",
    "Fees (-) Rs. 500",
    "-₹500",
    "Fees (Rs. 500)",
    "Tier 2 [₹500].",
    "(₹500)",
    "Fees on ₹9,000: (₹500)",
    "Fees ₹9,000\t(₹500)",
    "Fees (₹500) (reversed)",
    "Fees (₹500 (five hundred))",
    "Fees (₹500) (Rupees Five Hundred Only)",
    "Fees (Rupees Five Hundred Only)",
    "Fees ₹500 Dr",
    "Fees ₹500/- DEBIT.",
    "Fees ₹500 (Dr.)",
    "Fees ₹500 Dr. (five hundred)",
    "Fees ₹500 (five hundred) Dr",
    "Fees ₹500 15/01/2027 Dr",
    "Fees in words: Rupees Five Hundred Only / Fees in figures: (₹500)",
    "Fees in figures: ₹500 Dr / Fees in words: Rupees Five Hundred Only",
    "Less: (-₹500) Dr",
  )
  expect rows("₹1 / {line} / ₹2") == ["1 -500 2"]
}

test "a dash that only separates a label doesn't, and nor does a word that looks like a mark" {
  label = each(
    "Fees - ",
    "Fees-",
    "Fees- ",
    "Fees — ",
    "Fees:-",
    "Fees :- ",
    "Fees: - ",
    "Fees ----",
    "- ",
    "Fees\t-\t",
    "Lessee ",
    "Debit cards ",
    "Dr Rao ",
    "Fees less tax ",
  )
  expect rows("₹1 / {label}Rs. 500 / ₹2") == ["1 500 2"]
}

expect rows("Fees Rs.:-500 / ---- / ₹2") == ["500 2"]

test "a line of just Less subtracts down to the next total or Add" {
  less = each("Less", "LESS:", "2. Less:-")
  expect rows("₹1 / {less} / ₹2 / --- / Add-on ₹3 / Add / ₹4") == ["1 -2 -3 4"]
  expect rows("{less} / ₹2 / Add: interest ₹3 / ₹4") == ["-2 3 4"]
  expect rows("₹1 / {less} / Total fees ₹2 / Total ₹3 / ₹4") == ["1 -2 =3 4"]
  expect rows("₹1 / {less} / ₹2 /  / ₹3") == ["1 -2", "3"]
}

test "a total has its word, and two rows above it" {
  label =
    each("Total", "TOTAL:", "Sub-total", "Subtotal", "Grand Total -", "7. Net payable", "| Net")
  expect rows("{label} ₹1 / {label} ₹2 / {label} ₹3 / {label} (₹4)") == ["1 2 =3 =-4"]
}

expect rows("₹1 / ₹2 / {each("Net banking", "NET-BANKING", "Network", "Grand", "Fee total")} ₹3")
  == ["1 2 3"]

expect rows("") == []
