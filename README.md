# Amounts in Words and Figures

This is a letter editor for people who write to banks about rupee amounts, at home and abroad. It checks that each figure agrees with its words and that each total adds up, and it asks when they don't. One switch restyles the whole letter from lakhs and crores to millions, or back. A lakh is a hundred thousand, a crore is ten million, and a paisa is a hundredth of a rupee.

## Running it

The page runs in the browser, with no server. It's written in Stet, whose pages are experimental, and it has been tried only in Chromium. Run these commands from this folder.

    stet run --watch    # serves it at http://127.0.0.1:8080
    stet test           # runs the tests
    stet prove          # proves the claims
    stet release        # writes the site to site/dist

## What is proved, and what is only tested

It's proved that, once the page has read a letter:

- Each amount that the switch writes has exactly the value that was read, to the paisa.
- The switch, the answers about an amount and the page's changes as you type leave alone every reference, date and foreign sum that was found.
- A pair agrees only if all of its forms clearly give one value. If they differ, there's a question that offers each value.
- A total adds up only if its rows come to it exactly.

**Reading the letter is only tested.** That covers which text is an amount, a date or a reference, what each amount is worth, which amounts are a pair, and which lines are rows. If the page misreads something, the switch can change a date or write a wrong value with no warning, and [Limits](#limits) has the known cases. Drawing the page, Undo and saving are only tested too. [The proofs in detail](#the-proofs-in-detail) goes through each rule.

## An example

Open the page, with the switch on *Lakh and crore*, and paste this over the sample letter.

    Dear Ms Okafor,

    We have paid Rs. 12,50,000 (Rupees Twelve Lakh Fifteen Thousand Only).
    The payment went on 15/01/2027, under UTR 4471.
    Your daily limit stays at ₹2.5 crore.

The margin asks "These disagree. Which is right?" It offers *Keep the figure*, which is ₹12,50,000, and *Keep the words*, which is ₹12,15,000.

Choose *Keep the figure*. "Fifteen" becomes "Fifty", and the margin says "Pair agrees". Now flip the switch to *Million*, and the letter reads:

    Dear Ms Okafor,

    We have paid Rs. 1,250,000 (Rupees One Million Two Hundred Fifty Thousand Only).
    The payment went on 15/01/2027, under UTR 4471.
    Your daily limit stays at ₹25 million.

## Using it

- **Write or paste a letter.** The margin lists what was taken for money and what wasn't, and shows the amount at the cursor in both styles.
- **Type in either half of a green pair, and the other follows.** *Add words* makes a pair, and so do the wordings [below](#pairs).
- **Write a [schedule](#schedules),** such as gross, less fees, net. The margin says whether its total adds up.
- **Flip [the switch](#the-switch)** to restyle the whole letter.
- **Answer the questions.** The page asks about a pair that disagrees, a total that differs from its rows, and [an amount that isn't clear](#amounts-that-arent-clear). Try *Sample: a letter with slips* in the ⋯ menu.
- **Start afresh** with *New letter* or a sample. Each asks first, unless the letter is blank or an unchanged sample.
- **Copy, download or print it.** Each warns you if a question is open, and again if another tab has changed the letter meanwhile, though the browser's own Copy and Print don't. The letter is kept in this browser, and Undo covers the page's changes as well as yours. Undo and Redo do nothing while a dialog is open.

## Amounts

An amount is in one of three forms: a *figure*, *words*, or a *short form* such as "2.5 crore". The page reads `Rs. 12,50,000/-`, `INR 1,250,000.50`, `2.5 crore`, `₹5L`, `Rupees Twelve Lakh and Paise Fifty Only` and the like.

- "2.5 crore" or "12,50,000" with no currency is rupees, unless another currency or a counted thing is beside it. Digits with no commas need a currency, a heading, or their words beside them.
- A short form is read with any number of decimals. A figure under a thousand rupees that has four decimals is a rate.
- A percentage is never part of the amount before it.
- "Paise Nil", "Nil Paise" and "No Paise" are zero paise. `Paise Fifty` is read with no rupees before it if it has a label, or "Only" or a bracket closes it. A ":" or a ":-" after "Rupees" or "Rs." changes nothing.
- "Lakh(s)", "Crore(s)", "Rupee(s)" and the like are read without their "(s)". A typeset, unbreakable or soft hyphen is a hyphen. `and 50/100`, `& 50/100` and `50/100 Only` are fifty paise.

### Amounts that aren't clear

The page asks about these, and doesn't restyle them meanwhile.

| What | Example |
|-|-|
| Commas that fit neither style | `₹1,18,00` |
| A misspelled number | `Five Lakh Fivty Thousand` |
| A figure that's broken up, or has three decimals. A list whose later numbers have no currency can look the same. | `Rs. 12, 50, 000`, `INR 5 000 000`, `Rs. 5,000=50`, `Rs. 1,250.000`, `Rs. 100, 200 and 500` |
| Words that break off, and go on before their "only", their bracket or the end of their label's line, or that are run together | `Rupees Five Lakh - Fifty Thousand Only`, `Rupees Five Lakh, 50 Thousand Only`, `Rupees Twentyfive Lakh` |
| A last number that may go with the next word | `₹5 lakh 2 working days before` |
| Letters that may be a scale or begin a name | `Rs. 5 L. Please`, `Rs. 500 K Rao`, `Rs. 500 MM Traders`, `Rs. 500 m-wallet` |
| A scale that may cover both ends of a range | `₹2 to 3 crore`, `from Rs. 50 to 2 crore` |
| A "Cr" that may mean crore or credit | `Rs. 500 Cr`, `Rs. 20 lakh Cr`, `₹1.2L Cr` |

The page asks about "Cr", "CR" or "cr" before it compares a pair, and the figure's words don't follow meanwhile. It asks if the figure has no decimals or exactly two, or has five characters or more (six before "cr"). It also asks after a lakh, a thousand or a hundred, unless the amount has a crore or a million already. `₹2.5 Cr`, `Rs. 500 Crs` and the count in `2 cr transactions` are crores.

An answer about "Cr" or a range only adds a word to your digits, so `₹2.5 to 3 crore` becomes `₹2.5 crore to 3 crore`.

### A scale or a name

With no currency, `57 mm`, `600001 TN` and `12 MN Road` aren't money. After a figure with commas, none of the following is a scale, whether pasted or typed. After any other figure, the page asks.

- Capitals before a name or a hyphen: `K Rao`, `MM Traders`, `BN Rao`, `TN-based`. "CR" is still asked about as crore or credit.
- One letter before a hyphen or a point, and then a word: `m-wallet`, `K. Rao`.
- A list's letter: a `b)` that closes no bracket, or a `b.` with more on its line. The M of `(Rs. 1,250 M)` is a scale.
- A name that begins the next line: `Thousand Lights branch`.
- After a figure of a lakh or more, also `Bn Rao`, `BN. Rao`, `MM traders`, `mm-wave` and a list's `B.`, but not `MN in March`.

## Numbers that aren't rupees

These are listed under "Not rupee amounts". The switch restyles a count for the reader's sake, and leaves the rest as written.

### References and dates

- A reference that's written just like money, such as `1,25,000`, needs a label such as "Ref", "No." or "UTR" before it. A code's capitals or one bracketed word may come between, as in `Ref: SETT 1,25,000`. A closing `/-` makes it money unless such a label comes directly before it.
- Such a label also reaches over dots or dashes on its line, and over "of" or "for" and up to six more words: `Cheque No. ...... 447123`, `Reference number of the payment: 44712345`.
- Digits after a reference's label stay a reference, even in `Cheque No. in figures: 500123`, and `Date in figures: 15012027` is a date.
- A year of two digits is part of a date if it has an apostrophe, or if "date", "dated" or "dt" comes earlier on its line with no number between, as in `Value date: 15 Jan 27`, but not after "to date" or "till date". By itself, `15 Jan 27` is a row of 27.

### Counts

"3 lakh transactions" is a count. So is a number with no currency whose label begins "No. of", "Number of", "Total no. of" or "Total number of", as in "No. of cheques: 1,250", even under a heading.

That label may begin after punctuation or a number, as in `UPI (no. of payments: 12) 5,000`, and may be on the line above if it ends in a colon. It ends with its bracket, its sentence or its count, so the 5,000 of `No. of refunds: 12 worth 5,000` is money. Further columns share it, and "Nil" after it is a count too.

### Other currencies

A number that names no rupees is another currency if one of these stands directly before or after it.

- **Codes:** every current ISO 4217 code, in capitals, but INR, the English words ALL and TOP, and BOB, SVC and DOP, which are two banks and the post office. The lately withdrawn ANG, BGN, CUC, HRK, SLL and ZWL count too. USD, EUR, GBP, JPY, CHF, AED, SAR, SGD, HKD, AUD, CAD, CNY, NPR, LKR, PKR and BDT needn't be in capitals.
- **Signs:** $, €, £, ¥, ₩, ₦, ₱, ₽, ₺, ₪, ฿ and ৳.
- **Names,** singular or plural: dollar, euro, pound, sterling, yen, yuan, renminbi, dirham, riyal, rial, dinar, franc, taka, baht, ringgit, rupiah, rand, peso, rouble or ruble, krona, krone, shilling and shekel, and also lira, naira, Korean won and cents. After a number, the name may begin with one of the countries in site/src/currencies.stet, as in "2 million Hong Kong dollars".
- **Other rupees:** Nepalese, Nepali, Pakistani, Sri Lankan and Mauritian. So are Nepal, Pakistan, Sri Lanka and Mauritius Rupees, with "Rupees" in full on the country's line.

A colon or a dash may follow a currency that comes first. It has to be on the number's line, unless the number is in words that end in "only" or a bracket. The same sum in its other form, in brackets or after a label, is that currency too, unless it says "Rupees".

A range's second end that names no currency has the first end's, after "to", a dash or "between … and". `2 million US dollars - 16.6 crore` isn't a range, since it closes a sum in millions and goes on in lakhs and crores.

## Pairs

Two amounts in different forms are a pair in these wordings. **In any other, they're listed separately and aren't compared,** so look for "Pair agrees" in the margin.

| Wording | Example |
|-|-|
| One is in brackets after the other. "Dr", "Dr.", "debit" or "credit" may come between, and stays as written. | `Rs. 500 Dr. (Rupees Five Hundred Only)` |
| A bracket that ends in "Only" comes directly after a rupee figure or short form, and holds a rupee amount, whatever else it says. | `Rs. 500 (Rupees - Five Hundred per month only)` |
| Bracketed words that end in "Only" come after a figure or short form on their line, across one bracketed remark with no sum in it, or up to three words with no number or punctuation. What comes between stays as written. | `Rs. 500 per month (Rupees Five Hundred Only)` |
| Such words come directly after a negative figure that's alone in brackets. | `Net (Rs. 500) (Rupees Five Hundred Only)` |
| Only "i.e.", "that is", "viz.", "say", "words" or "figures" comes between. | `Rs. 500, i.e. five hundred` |
| They're side by side, and the words end in "only". | `Rs. 500/- Rupees Five Hundred Only` |
| Their labels are on neighboring lines, or on one, and are the same but for "words" and "figures". This goes ahead of any amount above, and such lines are taken in twos from the top. | `Net in words: Rupees Five Hundred Only`, and below it `Net in figures: Rs. 500` |
| The second has a label that ends in "in words" or "in figures", bracketed or not. | `Total: Rs. 500`, and below it `Amount payable (in words): Rupees Five Hundred Only` |
| A figure labelled just "Amount" comes next after words that have such a label, or is in brackets after words. | `Rupees Five Hundred Only (Amount: 500)` |

- **A pair agrees only if every number in its words was read.** If a bracket that ends in "Only" has a second number, even a date or a percentage, the page asks, unless that's in a label that ends in "in words". So it does if a word that it doesn't know follows the amount's words, as in `(Five Lakh Pachas Hazaar Only)`. It then restyles no amount in that bracket.
- Such a bracket is compared even if it holds a figure, as in `Rs. 5,000 (Rs. 500 only)`, unless a tab or a new line comes before it. It makes money of a figure with a currency that would pass for a reference or a rate: `Ref: ₹1,25,000`, `INR500000`, `₹500.0000`. The switch gives `INR500000` no commas, in case it's a code. `Ref: 1,25,000` and `Ref: RS2024001` stay references.
- A form that a pair lacks, in brackets directly after it, is the same amount, as in `Rs. 2,50,00,000 (Rs. 2.5 crore) (Rupees Two Crore Fifty Lakh Only)`. The three are compared, answered and kept in step together.
- "Amount payable", "Amount due", "Amount paid" and "Total" work as "Amount" does, here and in the table, and a dash after any of them as a colon does. A total of things, as in `Total: 25 transactions`, isn't a figure.
- A label takes the amount just before it, on the same line or the line above, if that one has no partner yet. Its other words don't matter. "In words", "Amount in words", "In figures" and "Amount in figures" also reach over blank lines. A labelled amount that has its other form in brackets stays with that.
- In comparing two labels, capitals, punctuation, a line's number and an earlier sentence or amount on the line don't count. If either of two such lines has another form in brackets, all the forms are one amount.
- Digits with no commas or currency, directly after a label that ends in "amount" or "in figures", pair with their words whether or not they agree. So do those that begin a line, or follow a word such as "of", "pay" or "total", and have their words in brackets. Elsewhere, as in `Balance: 5000`, they may be a reference, and pair only if they agree.

### Typing in a pair

- As you type in one form of a pair that agrees, the others follow. They don't in a pair that you've just filled in or mended by typing, until you type somewhere else in it.
- Nothing follows a paste, so pasting a new figure over an old one raises a question.
- A figure's commas move as you type in it, except for digits typed in front of one that has no currency.
- If a word or a currency that you type takes a figure out of its heading's scale, its words don't follow.

## The switch

The switch restyles the amounts and counts that have a clear value. Currency signs and capitals stay as you wrote them. It leaves "₹2.5 crore (₹25 million)", which serves both readers, and [some schedules](#when-the-switch-leaves-a-schedule).

Switching back restores the value, but not always the wording: "two and a half crore" returns as "two crore fifty lakh", and words that are rewritten lose their "Paise Nil". Undo restores the wording.

### Short forms

A short form that the page writes is a whole number or has exactly two decimals: `₹25 million`, `₹7.50 million`, `₹1.25 crore`. That goes for both styles, when the switch restyles an amount or a count, when a short form follows its partner, and when you answer a question about a pair or a total.

- **Nothing is rounded.** It's in the largest scale that the amount fills, and if two decimals of that can't hold the amount, it has just as many as it needs: `₹12.25 lakh` becomes `₹1.225 million`. Under a thousand rupees, it's written as a figure.
- **None is rewritten just for its decimals.** One that you type or paste stays as you wrote it, and the switch leaves one that's in the chosen style already.
- One that lacks its commas isn't in either style, so the switch writes `₹1500.5 crore` afresh, as `₹1,500.50 crore`.
- Figures under a [schedule's heading](#headings) aren't short forms, and have their own rule.

## Schedules

A schedule is a run of rows. Lines of dashes, "=" or "_", lines of just "Less" or "Add", and lines that end in a labelled count aren't rows, and don't break it. Nor do blank lines, where the next row would be a total and the row above isn't one. Any other line does, and so does any other blank one.

### Rows

A row is a line that ends in an amount, a foreign sum, bare digits or "Nil", which is zero. Only that last amount counts, and once, however many forms or lines it has.

- Punctuation, a bracketed remark, a reference, a date, "Dr", "debit" or "credit" may follow. The reference or date may have its label, as in `Rs. 500, UTR 4471` or `Rs. 500 on 15/01/2027`. But a line that ends in ":" or ":-" isn't a row.
- A bracketed amount directly after another is a remark, so `Rs. 5,000 (Rs. 4,500)` adds ₹5,000 and `USD 600 (Rs. 50,000)` is foreign. After a label, a colon or a tab, it's the row's amount and is subtracted.
- A row is subtracted if it begins with "Less", or its amount has a minus sign, stands alone in brackets, or is followed by "Dr" or "debit". Two marks still subtract.
- A line of just "Less" subtracts the rows under it, down to the next total, or the next line or row that begins with "Add".
- "Deduct" works wherever "Less" does. Capitals, colons and a line's number don't matter.
- A dash is a minus if it touches its amount and not the label, as in `Fees -Rs. 500` and `Fees Rs. -500`. So are "−" and "(-)". The dashes of `Fees - 500`, `Fees:-500` and `Rs. 500/-` aren't.

### Totals

A row with two or more rows above it is a total if it begins with "Total", "Sub-total", "Subtotal", "Grand total" or "Net", but not "Net banking". Totals are never added in. The last covers every row above it, and so does one with no rows since the previous total. Any other may cover either every row above it or just those since the previous total. A total is negative if it has a subtracted row's mark, though one that covers only subtracted rows needs none. Typing or pasting in a row never changes a total.

- If it's right, the margin says "Adds up".
- If not, the page asks, showing the total, each sum that it could be, and the difference. Choosing a sum rewrites all of the total's forms and nothing else. A sum of the other sign is shown but can't be chosen.
- The margin says "Not checked", and why, if the total or a row above it has an open question about its own amount, is foreign, or is bare digits that aren't an amount.
- A total that's "Nil", foreign or bare digits is shown under "Other totals". A sum that's chosen for "Nil" is written in its place.

### Headings

A heading is a currency in brackets, with or without a scale, on either of the two lines above a schedule: `Amount (Rs.)`, `(₹ in lakh)`, `(INR crore)`, `(USD million)`. It may have words such as "All amounts in", and a scale such as "Cr" or "mn". Lines of dashes, "=", "_", "Less" or "Add", and those that end in a count, aren't among its two lines. Of two headings the last counts, unless only the other has a scale.

It covers each number that ends a row and has no currency or scale of its own, commas or not. References, dates and percentages stay what they are.

- Under rupees, those numbers are amounts. Under another currency, they're foreign sums.
- Under a scale, rupees are listed, paired, typed in, answered and summed at their full value. The switch changes the heading and its numbers together: lakh or crore to million, and million or billion to lakh. They get two decimals, or more if the value needs them. It leaves "thousand", and a heading that covers no number.
- Under a scale, plain digits from 2000 to 2099 are a year, and not an amount, unless they have words. A total below one is "Not checked". Write `2,026` or `2026.00` for the amount.
- If a row under a scale has a second number, as with several columns, none of that schedule's numbers is listed. A second number is any other figure with no currency or scale, but not a line's number, a count, or the small number in `Tier 2 cities` or `Tranche 2:`.
- A number that ends a line after "cheque", "draft", "invoice", "account" or "A/c", singular or plural, is that row's amount if it has commas, or two or more decimals. So `Cheques 50,000` is a row, and may have punctuation, "Dr" or a remark after it. Plain digits there stay a reference. So does a number before a date, another reference or a figure that's alone in brackets, as in `Invoice 4,471 dated 15/01/2027`, or one whose label has "Ref" or "No." anywhere, as in `Ref: our invoice 4,471`.

### When the switch leaves a schedule

A letter can't always settle what a scale covers. In each of these cases the switch leaves a scaled schedule and its heading as written, and restyles the rest of the letter.

| Cause | It's left | The page says why |
|-|-|-|
| A row has a second number. | In either style | Always |
| One of its figures has a question. | In either style | Always |
| Its scale is named twice, as in `Total (in lakh)`. | In either style | Always |
| There's a stray number below its heading. | Only if the switch would change the heading, so not one that's foreign, in thousands or in the chosen style already | Whenever it's left, quoting the first |
| A row may not be an amount in that scale. | In either style | If the scale or any of its numbers is in the other style, quoting the row's number |
| A scale is named between two tables. | In either style | If the scale or any of their numbers is in the other style |

**A stray** is a number that could be in the heading's scale, but wouldn't be converted. The switch looks for one from the heading down to the next schedule with its own heading, or the letter's end. To have the schedule changed, make that number one of its rows, give it its own scale, or put it in a schedule with its own heading. These are strays:

- A number with no currency or scale that has commas or decimals, or has five digits or fewer and ends its line, apart from punctuation, "Dr", "debit" or "credit". That includes a line's number such as `1.1`, and a figure whose "Cr" is still in question, but not a date, a percentage or a count.
- A reference that has commas or decimals and ends its line, as in `Vouchers 32.00`.
- A row's own amount, if it's a figure with a currency but no scale, as in `Total Rs. 157.00`. Any line that ends in a figure is a row, so `Fees Rs. 5,000` or `Visa USD 600` is a stray however far down it is. Two things let such a figure off:
  - Its words agree with it. A short form isn't a figure's words, and if a figure has words twice, both have to agree. A foreign figure's words count too, in brackets or after a label, as in `USD 600 (Six Hundred Only)`.
  - It's below the schedule, and a full stop ends its line. `We hold Rs. 5,000.` directly under the last row is still one of the rows, so put a blank line between them. The point of "Dr.", "Cr." or "Rs." isn't taken for a full stop, and nor is a row of dots.

**A row may not be an amount** if it's one of these:

- A [year](#headings), as in `Particulars 2026`.
- A row below its last total that the heading covers and that has no agreeing words, as in `Exchange rate 83.25`. It's still listed at the heading's scale. Put a later total below it, or give it its words. A "Total" that repeats a single row counts here too.
- A row with no agreeing words that could end in a date or a reference, unless the last total adds up. That's two digits after a day and a month (`Paid on 15 Jan 27`), unless there are several rows and each is named by its day. It's also four or more plain digits that have a reference's word in their label (`Invoice ...... 4471`, `Our reference with the bank: 4471`).

**A scale between two tables** is a note or heading that names a scale, directly below two or more rows. It may belong to either side. So the switch leaves it, the schedule above it and any that begins within two lines below it, with their headings. To have them changed, put it directly above its own rows, with a blank line before it.

- Any wording counts, such as `(in lakhs)` or `Note: all figures are in crores`, but not an amount or `millions of customers`. A line of dashes or a count may come between it and the rows.
- After a blank line it counts only if it says "above", or if a blank line follows it too and the rows above it have figures with no currency or heading.
- The figures are still listed as if it were for the rows below it.

## Limits

In most of these the page says nothing, though the letter may be wrong. In an example, a slash with a space on each side stands for a new line.

### A letter can be lost

- **All tabs share one letter.** *New letter* or a paste in a second tab replaces the first tab's too. One key in the first tab then ends Undo in both.
- **A save can fail,** as when the browser's storage is full. A notice says so, but typing goes on, and a reload loses it.

### The switch can change a value

- **Two amounts can be read as one.** `fifty lakh and one crore` becomes `fifty trillion ten million`, and `fifty lakh-two crore` goes the same way. `Rs. 5,00,000` takes in a `50 paise` that follows it after "and" or on the next line. `Rs. 5 lakh 4471` becomes `Rs. 504.471 thousand`.
- **A scale that a list shares is lost.** `Rs. 20 and Rs. 30 lakh respectively` becomes `Rs. 20 and Rs. 3 million respectively`.
- **A heading can change above a figure that doesn't.** That happens to any figure that [isn't a stray](#when-the-switch-leaves-a-schedule) by the rule:
  - One that passes for a reference, a date or a count: `Vouchers 32`, `Vouchers 32.00 (net)`, `UPI-125`, `May 12`, `3.00 refunds`, or the figure that begins the first row when the last column is headed "Ref No."
  - Below a break, six or more plain digits (`IMPS 123456`), plain digits before a remark or a date (`IMPS 320 (net)`), or a row with a currency and a full stop (`Fees Rs. 20.00.`).
  - A second table under one `(Rs. in lakh)`, if it has its own `Amount (Rs.)`.
  - An amount such as `Rs. 5.00` before a last column of counts. The counts are converted in its place.
- **Any other number that ends a line is a row** under a scale, and is converted, if it's above the last total or there's no total: `Exchange rate 83.25`, `Encl: 2`, `Day 1`, `Particulars 1999`. So is a reference such as `Invoice 4,471`, which is a row under any heading, even after an amount on its line. Write `Invoice No. 4,471`.
- **A note that's further below its table,** past a line of text or most blank lines, is still taken for the next table's heading, or isn't read. So is a note below just one row. The switch may then change the note or the table without the other.
- **Other names are still taken for a scale:** one whose next word is on the next line, and after a figure under a lakh, `Bn Rao`, `BN. Rao` or `MM traders`. While you type a name, the words follow its first letters as a scale, and go back once it's a name. The other way round, `Rs. 1,250 MN Loan` is read as ₹1,250, though the switch leaves its "MN".

### An answer can write a wrong value

- **A double click on an answer about "Cr" also answers the next question.** `Rs. 500 Cr (Rupees Five Thousand Only)` then becomes `Rs. 5,000 credit`.
- **A sum under ₹1,000 is written as bare digits** in a total with no currency. Under `(Rs. in lakh)`, choosing ₹500 for `Total 2 lakh` writes `Total 500`, which is ₹5 crore, and the page asks again. With no heading, the total is then "Not checked".
- ***Add words* can make a right total look wrong.** `Fees Rs. 500 (Rs. 400)` adds ₹500, but `Fees Rs. 500 (Rupees Five Hundred Only) (Rs. 400)` subtracts ₹400. The sum that's then offered is wrong.
- **An answer can delete words.** The only one for `Rs. 5,00,000 (Rupees Five Lakh excluding GST Only)` drops "excluding GST".
- **A remark that ends in "only" is compared** if it has a rupee amount, as in `Rs. 5,000 (GST of Rs. 900 only)`. Reword it, and don't choose either value.

### A total can be checked wrongly, or not at all

- **A total in any other layout isn't checked,** so look for "Adds up". That goes for one that's above its rows, in a sentence, named "Balance" or "Amount payable", or cut off by a subheading, a line that ends in a colon, a row of "NA" or a blank line after another total. If two or more rows come between a break and a total, it's checked against just those, and may be offered a wrong sum.
- **With several columns** and no scale, only the last is added up or covered by the heading, even if it holds cheque numbers.
- **Some rows are added in twice:** a sub-total named "Gross", and a row such as `Of which P2M: 25.00`.
- **A row that begins "Less than" is subtracted,** as in the slab `Less than Rs. 2,000: Rs. 500`.
- **Other ways of subtracting** aren't read: "Deductions", "minus", a dash after the figure, or a mark before it or its label, as in `Debit Rs. 500`, `Fees Dr. Rs. 500` and `(-) Fees Rs. 500`.
- **A total of only subtracted rows adds up with no mark,** even if it's named `Net payable to you`.
- **Some rows are still taken for references,** and cut their schedule: `Cheques 5,000` with no heading, and `Cheques 500`, `Chq 5,000` and `Vouchers 5,000` even with one. So is `Cheques 5,000` once an answer or a key leaves it under 1,000 with no decimals.
- **A date or a reference that [holds its schedule back](#when-the-switch-leaves-a-schedule)** is still listed and added in.
- **Other counts are still taken for money,** and added in: `Grand total no. of transactions: 1,25,000`, `Transactions: 1,25,000`, and a column of them. A line that ends in a count is left out even if it has money earlier, as in `UPI Rs. 500, no. of payments: 12`, so put such a count in brackets.
- **A total that's only in words, after `Total in words:`,** is the other form of the row above it, as with any such label. It's compared with that row and follows it. Give it a line in figures too.

### A pair can go uncompared

- **Words aren't compared across any other text,** such as `p.m.`, `+ GST` or `(USD 60,000)` after the figure.
- **Some money is taken for something else,** so its words aren't compared. `Invoice: 5,00,000` with no heading is a reference, and `101,105` is a list. With no bracket that ends in "Only" after them, `INR500000` is a reference and `₹500.0000` is a rate.
- **Words with no "Only" after them end at a clause,** so `Rs. 5,00,000 (Rupees Five Lakh, and a fee of Fifty Thousand)` agrees. Outside a bracket that's directly after a figure, they also end at a new sentence, at a currency sign, or if another word comes last before the "Only". In a sentence, with no label or bracket, they end at any other word.
- **A minus sign** counts in a schedule, but isn't compared within a pair, so `₹-500 (Rupees Five Hundred Only)` agrees.
- **A small pair can stop being a pair.** Under ₹1,000, an answer or a key can leave `₹500 (₹500)` or `500 (five hundred)`. Those are right, but a later slip in one isn't noticed.

### A number can be misread

- **Some foreign sums are taken for rupees,** and restyled:
  - Those with a bracket, a hyphen, a point or a new line between the currency and the number: `USD (1,500,000)`, `1,500,000 (USD)`, `10-million-dollar`, `USD. 2,500,000`, `USD / 2 million`.
  - Those with a local sign: `RM`, `RMB`, `Dhs.`, `NRs.`, `Pakistan Rs. 5,00,000`.
  - A table under `Amounts in USD`, the second sum in `USD 2 million and 3 million`, and the first in `2 million to 3 million USD`.
- **So are some references and counts:** `Ref: Sett 1,25,000`, `1,25,000 approved transactions`.
- **A scale can be missed.** `Rs. 25 (Twenty-Five) Lakh` is ₹25. A scale after a tab isn't part of the amount before it, and nor is a "Cr" on the next line, so `Rs. 20 lakh` above `Cr` is ₹20 lakh.
- **Other headings** aren't read: `(in lakh)` with no currency, `Rs. in lakh` with no brackets, `(Rs. '000)`, `(₹ lakh crore)`, or one on the row itself. Their figures are listed as plain rupees, or not at all.
- **A heading ends with its schedule,** so figures below a break are listed as plain rupees, or not at all.
- **Only English words and the digits 0 to 9** are read.

## The proofs in detail

Each rule in bold is what the page is meant to do. The lines under it say which part is proved. Three gaps apply to all of them:

- **Reading your letter is only tested.** The proofs start from what the page took for an amount, a reference, a date, a count, another currency, a pair, a row or a heading, and from the value that it read.
- **An amount that the page writes is proved right by itself, and not in its sentence.** A heading above it or a word beside it may change its meaning. The switch reads the letter again to check for that. Typing and answers don't.
- **A panic isn't ruled out.** It ends that one key or click.

Below, a *plain reading* is a second, simpler reader that the proofs go by, in site/src/plain_reading.stet. It has its own words and arithmetic, so a slip that the page's reader and writer share doesn't pass. It only adds the words up, and would accept "five twenty" for 25.

**Every amount keeps its exact value to the paisa through any restyling.**
- *Proved:* for every value under a thousand trillion rupees, the figure, short form or words that are written come to exactly that value on a plain reading. A figure that was read in a heading's scale is written in that heading's scale. The commas are where the chosen style has them, and the other style's words aren't used.
- *Proved:* the switch changes only the scales in headings, and amounts and counts that have a clear value. Each of those numbers is written with the value that was read.
- *Proved:* if the letter passes the check below, the switch misses no such number that was read as being in the other style. The exceptions are a schedule that has to stay as written, and short forms in both styles, as in "₹2.5 crore (₹25 million)".
- *Checked on every call:* the page reads a restyled letter again, and uses it only if it has the same values, the same text around them, the same disagreements and the same rows. An amount that fails this is left as it was, with the rest of its schedule if that has a scale, and the page says so.
- *Only tested:* that the other amounts are then still restyled, that the page's own reader gets back what was written, and which text is copied as an amount's currency and closing.

**A short form whose digits the page works out has no decimals or exactly two, unless its exact value needs more.**
- *Proved:* it's a whole number if it can be, and otherwise has exactly two decimals if those can hold its value. Its number is at least 1, so it's never "0.50 crore". That goes for the switch, typing and answers.
- *Only tested:* that its scale is the largest, that it becomes a figure only under a thousand rupees, and that a longer one ends in no needless zero.

**The page never rewrites a short form just to change its decimals.**
- *Proved:* the switch rewrites no number that was read as being in the chosen style, nor one such as "₹7.5 thousand" that's under a lakh and suits both.
- *Proved:* if you type a value away and back in one edit, its other forms go back to their earlier wording.
- *Proved:* an answer leaves any form that clearly has the chosen value already. A total that adds up isn't asked about, so it isn't rewritten.
- *Only tested:* which style a short form is in, and that an answer about "Cr" or a range keeps your digits.

**Reference numbers and dates are never treated as money, and a sum that's marked as another currency is never listed as rupees or restyled.**
- *Proved:* no amount overlaps a reference, a date or a foreign sum that was found. The switch, an answer about an amount, and the page's changes as you type all leave those as written.
- *Only tested:* finding them, by their labels and shapes, and with every current code on either side of a number. Under a heading, even plain digits that end a line are money unless they're recognized. That the switch leaves a date, a reference or a year there is tested on drawn schedules.

**No rupee amount is lost or listed twice.**
- *Proved:* each number that was taken for rupees is listed once, alone or with its other forms. The amounts are in the order in which they begin.

**When a pasted pair disagrees, the page shows both values and asks.**
- *Proved:* what the browser reports as a paste or a drop goes in unchanged, and no other form follows it.
- *Proved:* a pair is called agreed exactly when all of its forms clearly give one value. If any two differ, there's a question, and it offers each value that they give and no other.
- *Proved:* an answer changes nothing outside that amount's forms. If it shows a value, each form either clearly has that value and is left alone, or is rewritten to say it on a plain reading.
- *Only tested:* which amounts are a pair, a phone's paste that's reported as typing, which figures before "Cr" are asked about, the wording of the answers about "Cr" and ranges, and that the answered pair is then listed as agreeing.

**A pair agrees only if every number in its words was read.**
- *Proved:* a form that's in doubt is never part of a pair that agrees, and the switch doesn't rewrite it.
- *Only tested,* with any mark between two parts of the words and with drawn brackets that end in "Only": that such words are put in doubt, and that such a bracket is compared.

**A total says "Adds up" only when its rows come to it exactly, to the paisa. Any other is asked about or says "Not checked".**
- *Proved:* every row that was taken for a total gets one of those three. It adds up exactly when it and every row above it clearly have a value, and it equals a sum that the rules allow. It's "Not checked" exactly when one of them has no clear value.
- *Proved:* a total that differs has a question, with just the sums that the rules allow. You can choose any that has the total's sign and is under a thousand trillion rupees. That rewrites each of the total's forms to say the sum on a plain reading, and nothing else.
- *Only tested,* by example and against a plain model: which lines are rows and totals, which number in a row counts, and which rows are subtracted. A total that isn't recognized gets no message at all. Also only tested are the question's wording, that an answered total then adds up, and that typing in a row leaves the total.

**References, dates, counts and foreign sums are never added in.**
- *Proved:* all that's ever added is a "Nil" or a listed amount, and no listed amount overlaps a reference, a date, a count or a foreign sum that was found.
- *Only tested,* by example and on drawn schedules: telling a count, or a row for cheques, by its label.

**The switch leaves a schedule for each of [those causes](#when-the-switch-leaves-a-schedule).**
- *Proved:* if any cause was found for a schedule, the switch doesn't rewrite its heading. Nor does it rewrite any number or other heading in the stretch of the letter that the cause holds back. A stray holds its numbers back only if the heading would otherwise have changed.
- *Only tested,* by example, on drawn schedules and on tables that are broken up at random: finding each cause, that its stretch takes in the schedules and their headings, and what the page says. Which figures are let off by their words or a full stop is tested by example.

**The switch never changes what a row is worth, or whether a total adds up.**
- *Checked on every call:* the restyled letter has the same rows, with the same values and signs, and the same ones are totals. This is also what keeps a heading and its numbers together.

**As one form of an amount is typed, the others follow.**
- *Proved:* following starts only with a key inside a pair that agrees. Apart from the key itself, only the commas of one number and the amount's other forms change.
- *Proved:* each other form is rewritten to say the new value on a plain reading. While the page can read no value in the form that you're editing, they go back to what they were. One that has itself become a reference, a date or another currency stays as it is.
- *Only tested,* and not with a phone's keyboard: that following does start, that it doesn't when a pair agrees only in passing, when it ends, which number in the edited form is followed, and where the caret goes.

For all of these, handing the letter between the rules and the screen, drawing it, *Add words*, Undo, saving and asking before a letter is replaced are *only tested.* The compiler checks that every confirmation is asked through the one function that holds back Undo and Redo.

## The code

It's all in site/src, and only the last row has vars or views. Start at `Reading.new` in reading.stet, which lists each pass over a letter. Names in brackets are files that serve the one before them.

| Job | Files |
|-|-|
| Values and their spelling | money, numerals, phrases, spelling, spelling_proofs, vocabulary, writing, plain_reading |
| Tokens, and small questions about them | tokens, meanings (broken_figures, scale_or_name), brackets, line_numbers, labels, count_labels |
| Reading a letter, in order | asides (dates, references), misspellings, finding (runs, wordings, whole_words, mentions, subjects, currencies, foreign_ranges, ambiguities, only_brackets), pairing (remarks, twin_labels), entries, passes, reading |
| Its schedules | lines, row_ends, blocks, headings, row_labels, covers, scaled_headings, holds (strays, unsettled_rows, notes), schedules, totals |
| Changing a letter | spans, replacements, restyling, notices, drafts, questions, total_questions |
| What's drawn | highlights, places, samples |
| The page | editor, sending, app, toolbar, status_line, sheet, question_cards, ruler, amount_list |

A file's tests are beside it, and helpers.tests has what they share. A test file with no code of its own begins by saying what it's about.

The page uses Stet's look, icons, menus, dialog, toasts, tooltips, shortcuts and extra/undo. It leaves out:
- extra/code_view's `CodeField`, whose lines don't wrap and whose marks are all of one kind.
- extra/data_table, since the amounts are a short list in the letter's order, with no columns to sort or filter.
- extra/panes, since the margin has to drop below the letter on a phone.
- extra/diff_view, since a restyling changes only what's already highlighted.
