# Reviews

Each review is left as it was written. These have been mended since:

- **The first review:** bugs 1, 2, 3 and 5. Of its questions, those on a row after the total, on "Deduct", on `INR500000` before its words, and on `₹1.225 million`, which stays.
- **The second review:** bugs 1, 3, 5 and 7.

## 8 January 2027, at 1951f39

I tried about 400 letters and edits: pairs, schedules, prose that looks like money, typing, answers, *Add words*, and most of README.md's Limits. Each bug below was seen in Chromium, by pasting the letter into the page. A slash with a space on each side stands for a new line, "BLANK" for an empty one, and "TAB" for a tab.

These showed no fault:
- 300 amounts up to the limit, each in three forms, switched both ways in Chromium and compared with a separate model.
- 40,000 jumbled letters, each read, restyled, answered and typed in, with no panic.
- A schedule of 3,000 rows, and a letter of 300 schedules. Each took ten seconds or so at most, with the browser's start.
- Replacing a letter, undoing that and reloading, and typing in a pair after an emoji.

### Bugs, worst first

**1. The switch rescales dates and reference numbers next to a scaled schedule.** SPEC.md says that they're never treated as money, and README.md that under a heading they "stay what they are". So each of these lines should stay as written.

Paste `(Rs. in lakh) / UPI 125.00 / IMPS 32.00 / Total 157.00`, with one more line directly below it, and switch to millions.

| The last line | Is listed as | Becomes |
|-|-|-|
| `Value date: 15 Jan 27` | ₹27,00,000 | `Value date: 15 Jan 2.70` |
| `Cheque No. ...... 447123` | ₹44,71,23,00,000 | `Cheque No. ...... 44,712.30` |
| `Reference number of the payment: 44712345` | ₹44,71,23,45,00,000 | `Reference number of the payment: 4,471,234.50` |

A year over a column goes the same way: `(Rs. in lakh) / Particulars 2026 / UPI 125.00 / IMPS 32.00` gets `Particulars 202.60`. Each time the page says "no questions" and gives no warning. Switching back doesn't restore the text, and gives `15 Jan 27.00` and `Particulars 2,026.00`.

**2. A figure takes the first word of the next line for its scale, and the switch writes that value in.**
- Paste `Adyar branch Rs. 1,00,000 / Thousand Lights branch Rs. 2,00,000`. Thousand Lights is a part of Chennai. The amounts are ₹1,00,000 and ₹2,00,000, and SPEC.md says that restyling keeps them.
- The page lists the first as ₹10,00,00,000, with no question. The switch gives one line, `Adyar branch Rs. 100 Million Lights branch Rs. 200,000`, which is a thousand times too much and has lost a word of the name.
- `Small payments Rs. 5,000 / Crore-plus payments Rs. 2,50,00,000` likewise becomes `Small payments Rs. 50 Billion-plus payments Rs. 25,000,000`.

**3. A pair that's ten times apart isn't asked about, if its bracket has anything more after the words.**
- Paste `Rs. 5,00,000 (Rupees Fifty Lakh per month only)`, or `Rs. 5,00,000.50 (Rupees Fifty Lakh and 50 Ps. Only)`.
- One form is in brackets after the other, which README.md calls a pair, so SPEC.md has the page show both values and ask.
- It says "2 amounts, no questions", and offers to add words to the figure.

**4. *Add words* turns a right total into a wrong one.**
- Paste `Gross Rs. 5,000 (Rs. 4,000) / Fees Rs. 500 (Rs. 400) / Total Rs. 5,500 (Rs. 4,400)`, which has last period's figures in brackets, and adds up. Press *Add words* for Rs. 500.
- It should still add up. README.md says that a bracketed amount directly after another is a remark, and that an amount counts once however many forms it has.
- The page says that the rows come to ₹4,600, which is 5,000 less 400. Taking that answer writes `Total Rs. 4,600 (Rs. 4,400)`, and the page says "Adds up".
- A pasted row of that shape is misread too: `Gross Rs. 5,000 (Rupees Five Thousand Only) (Rs. 4,000)` counts as minus ₹4,000.

**5. The switch changes a table's scale, and leaves the note that names the old one.**
- Paste `(Rs. in crore) / UPI 1.25 / IMPS 0.32 / Total 1.57 / Note: all figures above are in crores.` and switch to millions.
- README.md says that the switch leaves a schedule, and says why, "if its scale is named twice". It does so when such a line is directly above the heading.
- It gives `(Rs. in million) / UPI 12.50 / IMPS 3.20 / Total 15.70 / Note: all figures above are in crores.`, with no warning. By the note, each figure is now ten times too large.

**6. The switch leaves a table's first row in the old scale, if the last column is headed "Ref No."**
- Paste `Amount (Rs. in lakh) TAB Ref No. / 5.00 TAB AB12 / 2.00 TAB AB13 / 3.00 TAB AB14` and switch to millions.
- The rows are ₹5 lakh, ₹2 lakh and ₹3 lakh, so they should be 0.50, 0.20 and 0.30, or the table should be left with a warning.
- The page calls the 5.00 a reference. It gives 5.00, 0.20 and 0.30 under `(Rs. in million)`, with no warning, so the first row is ten times too large. Limits warns of rows such as `Vouchers 32`, but this figure has no label on its line.

**7. Dollars are listed as rupees and restyled, if a bracket comes between the code and the figure.**
- Paste `Refunds USD (1,500,000)` or `We remitted 1,500,000 (USD).`, and switch to millions and back.
- README.md says that a sum that's marked as another currency is never listed as rupees or restyled. Limits has neither case.
- The page lists ₹15,00,000, and writes `USD (15,00,000)` and `15,00,000 (USD)`.

**8. An answer writes another value than the one that it shows.** This needs a sum under ₹1,000, so it's rare.
- Paste `(Rs. in lakh) / UPI 0.002 / IMPS 0.003 / Total 2 lakh`, and choose the sum, ₹500.
- The total should then be worth ₹500, as `0.005` or `₹500` would be.
- It becomes `Total 500`, which under that heading is ₹5 crore. The page does ask again.

### For the owner to decide

README.md names these gaps, or its rules allow them. I tried each, and each could cost money. The page says nothing unless that's noted.

**The switch changes what the letter says**
- Any number that ends a line next to a scaled schedule is rescaled. `Exchange rate 83.25` becomes `8.325`, `Invoice 4,471` becomes `447.10`, `Encl: 2` becomes `0.20`, and a subheading of `Day 1` becomes `Day 0.10`. Should the switch hold back at a row that comes after the total?
- A heading changes above figures that stay in the old scale. In `(Rs. in crore) / September 45 / October 52 / November 28 / December 30`, only the first two are converted, since the others pass for dates. So with `Vouchers 32`, and with `IMPS 123456` or `Fees Rs. 20.00.` after a blank line.
- With two tables under one `(Rs. in lakh)`, each with a column headed `Amount (Rs.)`, the heading and the first table change, and the second doesn't.
- A scale that's shared by a list is lost: `Rs. 20 and Rs. 30 lakh respectively` becomes `Rs. 20 and Rs. 3 million respectively`.
- A number after a short form is merged into it: `HDFC Rs. 5 lakh 4471` becomes `HDFC Rs. 504.471 thousand`.
- Some references and foreign sums are restyled: `Ref: Sett 1,25,000`, `Pakistan Rs. 5,00,000`, `USD 2 million and 3 million`, a table under `Amounts in USD`, and `USD / 2 million` where the line wraps.

**A wrong total says "Adds up", or isn't checked**
- `Gross Rs. 5,000 / Deduct fees Rs. 500 / Net Rs. 5,500` adds up, and so does the same with `Fees Rs. 500-`.
- `UPI Rs. 500, no. of payments: 12 / IMPS Rs. 200 / NEFT Rs. 100 / Total Rs. 300` adds up.
- `Less: Refunds Rs. 5,000 / Less: Fees Rs. 500 / Net payable to you Rs. 5,500` adds up, though the net is negative.
- `UPI Rs. 500 / IMPS Rs. 200 / Amount payable Rs. 7,000` has no question.

**A right letter is asked about, and the answer would spoil it**
- A wrong sum is offered for a schedule that has `Cheques 5,000` and no heading, one that begins `Transactions: 1,25,000`, and one whose last column has six-digit cheque numbers, which are added up as rupees.
- `UPI Rs. 500 / IMPS Rs. 200 / Total in words: Rupees Seven Hundred Only` is said to disagree with the ₹200.
- The only answer for `Rs. 5,00,000 (Rupees Five Lakh excluding GST Only)` deletes "excluding GST".

**A disagreement isn't asked about**
- `(Rupees Fifty Lakh Only)` isn't compared with `INR500000`, `Invoice: 5,00,000`, `Rs. 5,00,000 p.m.` or `Rs. 5,00,000 + GST` before it. Nor are the words of `Rs. 50,00,000 (USD 60,000) (Rupees Five Lakh Only)`.
- `₹-500 (Rupees Five Hundred Only)` agrees.

**The last ticket's "Must hold"**
- `₹12.25 lakh` becomes `₹1.225 million`, with three decimals. That's the open question at the top of README.md.
- A switch to lakh and crore rewrites `₹1500.5 crore` as `₹1,500.50 crore`.

## 8 January 2027, a second review, at 28fe346

The code is the same as in the review above, so its bugs still stand and aren't repeated. I looked where it didn't: the words just after an amount, lists in prose, the mouse, two tabs, storage, and the ways that a letter leaves the page. I tried about 400 letters and edits in Chromium, with real pastes, keys and double clicks. The slash, "BLANK" and "TAB" mean what they do above.

These showed no fault:
- Retyping, deleting and cutting in either half of a pair, breaking its line, and typing through an input method.
- *Add words* and *Add figure* in rows that are subtracted, or under a scale.
- Copying and downloading a letter with Hindi, an emoji and HTML in it, pasting Windows line ends, and the print layout of a long letter.
- Typing in a letter of 30 KB, which took about 0.15 seconds a key.

### Bugs, worst first

**1. The switch takes initials or a list's letter for a scale, and writes that value in.** SPEC.md says that restyling keeps every value, and README.md that "after a figure with commas, a capital before a name is an initial". The first figure in each of these is ₹2,50,000, and should become `Rs. 250,000`.

| Paste | The switch to millions gives |
|-|-|
| `Paid Rs. 2,50,000 MM Traders` | `Paid Rs. 250 billion Traders` |
| `Paid Rs. 2,50,000 BN Rao` | `Paid Rs. 250 trillion Rao` |
| `We paid Rs. 2,50,000 m-wallet fees` | `We paid Rs. 250 billion-wallet fees` |
| `We paid a) Rs. 2,50,000 b) Rs. 1,25,000.` | `We paid a) Rs. 250 trillion) Rs. 125,000.` |

The page says "no questions" each time. Switching back doesn't restore the text, and the first gives `Rs. 25,000 crore Traders`. Typing does harm too. In `Amount in words: Rupees Five Lakh Only / Amount in figures: Rs. 5,00,000`, type ` MM Traders` at the end. The words become `Rupees Fifty Thousand Crore Only`, and "Pair agrees".

**2. Two amounts in words are read as one, if a crore comes after a lakh.**
- Paste `The limits are fifty lakh and one crore.` They're ₹50,00,000 and ₹1,00,00,000, so the switch should give `five million and ten million`, or the page should ask.
- It lists one amount of ₹5,00,00,01,00,00,000, with no question. The switch gives `The limits are fifty trillion ten million.`
- `The slabs are ten lakh, fifty lakh and one crore.` becomes `The slabs are one million, fifty trillion ten million.` The range `fifty lakh-two crore` becomes `fifty trillion twenty million`.

**3. Words are read only as far as an odd mark, so a pair that differs "agrees".**
- Paste `Rs. 5,00,000 (Rupees Five Lakh(s) Fifty Thousand Only)`. The forms are ₹50,000 apart, so SPEC.md has the page ask. README.md also says that it asks about "words that break off before their 'only' or bracket".
- It says "Pair agrees". So it does for `(Rupees Five Lakh, 50 Thousand Only)` and `(Rupees Five Lakh & 50/100 Only)` after that figure.
- The right pair, `Rs. 5,50,000 (Rupees Five Lakh(s) Fifty Thousand Only)`, is said to disagree. *Keep the figure* writes `Rupees Five Lakh Fifty Thousand(s) Fifty Thousand Only`, and *Keep the words* writes `Rs. 5,00,000`. Both then "agree".
- A typeset hyphen (U+2010), which text from a PDF can have, cuts the words too. `Rupees Twenty‐Five Crore Only` is listed as ₹20 and ₹5,00,00,000, with no question. The switch gives `Rupees Twenty‐Fifty Million Only`, where two hundred fifty million is right.

**4. A fee in paise is merged into the amount before it, even from the next line.**
- Paste `Set-up fee Rs. 5,00,000 / 50 paise per transaction after that`. These are two fees, ₹5,00,000 once and ₹0.50 each time, and the switch should keep both.
- The page lists one amount, ₹5,00,000.50, with no question. The switch gives one line, `Set-up fee Rs. 500,000.50 per transaction after that`.
- `We charge a set-up fee of Rs. 5,00,000 and 50 paise per transaction.` goes the same way.

**5. The switch changes the scale in a note below a table, and leaves that table's figures.**
- Paste `UPI 1,125.00 / IMPS 1,032.00 / Total 2,157.00 / (All figures in Rs. lakh) / BLANK / Encl: 2`, and switch to millions. The note should stay, or the figures should change with it.
- The table stays as it is, above `(All figures in Rs. million)`, so each figure is now ten times too large. There's no warning, and the total "Adds up". The last line becomes `Encl: 0.20`, which is a gap that the review above lists.
- Two tables that each have `(Rs. in lakh)` below them both go wrong: `UPI 125.00 / IMPS 32.00 / Total 157.00 / (Rs. in lakh) / BLANK / Fees 5.00 / GST 0.90 / Total 5.90 / (Rs. in lakh)`. The first keeps its figures and gets `(Rs. in million)`. The second gets 0.50, 0.09 and 0.59, and keeps `(Rs. in lakh)`.

**6. A double click on an answer about "Cr" also answers the question that comes next.**
- Paste `Rs. 500 Cr (Rupees Five Thousand Only)`, and double-click *Write “Rs. 500 credit”*.
- The page should then show ₹500 and ₹5,000 and ask, as SPEC.md says and as it does after a single click. A double click on a pair's answer settles only that pair.
- The letter becomes `Rs. 5,000 credit (Rupees Five Thousand Only)`, with "no questions". The figure is ten times what the button said. I saw this with the clicks 0.05, 0.2 and 0.4 seconds apart.

**7. "Lakh Cr" is read as lakh, which is ten million times too little.**
- Paste `We settled Rs. 20 lakh Cr last year.` That's twenty lakh crore, which the page reads rightly when it's spelled out. README.md has the page read "Cr" as crore, or ask whether it's credit.
- It does neither, and lists ₹20,00,000. The switch gives `Rs. 2 million Cr`, where `Rs. 20 trillion` is right. *Add words* writes `Rupees Twenty Lakh Only`, and "Pair agrees". `₹1.2L Cr` and `Rs. 2.5 lakh cr` are misread too.
- The right pair, `Rs. 20 lakh Cr (Rupees Twenty Lakh Crore Only)`, is said to disagree. *Keep the words* writes `Rs. 20,00,000 crore Cr`.

**8. Dollars and euros are listed as rupees and restyled, if a hyphen joins the name to the number.**
- Paste `We drew on a 10-million-dollar facility.` with the switch on millions, and switch to lakh and crore. README.md says that a sum that's marked as another currency is never listed as rupees or restyled.
- The page lists ₹10,000,000, and writes `a 1 crore-dollar facility`. Likewise `a 2.5 million-euro loan` becomes `a 25 lakh-euro loan`, and `USD. 2,500,000` becomes `USD. 25,00,000`.

### For the owner to decide

README.md's rules allow these, or a test shows that they're meant. The page gives no warning unless that's noted.

**A letter can be lost**
- All tabs share one letter. *New letter* in a second tab asks, and then blanks the first tab too. One key in the first tab then disables Undo in both, so the letter is gone, though the dialog said that Undo could bring it back until a reload. Pasting in the second tab replaces the first tab's letter without asking.
- When the browser's storage is full, typing goes on but isn't saved, and a reload loses it. Should the page say so?

**A wrong total says "Adds up"**
- A slab that begins "Less than" is subtracted: `Above Rs. 2,000: Rs. 5,000 / Less than Rs. 2,000: Rs. 500 / Total: Rs. 4,500` adds up. The right total, Rs. 5,500, is asked about.
- A mark before the amount's label or figure doesn't subtract: `Credit Rs. 5,000 / Debit Rs. 500 / Net Rs. 5,500` adds up, and so do rows of `Fees Dr. Rs. 500` and `(-) Fees Rs. 500`.

**A right total is asked about, and the answer would spoil it**
- A row such as `Of which P2M: 25.00` is added in a second time.

**The switch changes what the letter says**
- In `Amount (Rs. in lakh) TAB Count / Rs. 5.00 TAB 120 / Rs. 2.00 TAB 300`, the heading becomes million and the amounts stay, while the counts become 12.00 and 30.00.
- In `(Rs. in lakh) / UPI-125 / IMPS 32 / NEFT 10`, the first row passes for a reference, and stays under the new heading.
- Foreign sums with a local sign are listed as rupees and restyled: `RM 2,500,000`, `RMB 2,500,000`, `Dhs. 2,500,000` and `NRs. 2,500,000`.

**An amount loses its scale**
- `Rs. 25 (Twenty-Five) Lakh` is listed as ₹25, and `Rs. 2.50 TAB crore` as ₹2.50. The switch leaves both in the old style.
