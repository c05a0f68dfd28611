import ./helpers { as_short_form, lines, pick }
import ./money { Paise, Style }
import ./reading { Reading }
import ./writing { as_figure, as_words }

// What's said of each total. One that's wrong has its sums, in paise.
fn checks(letter: Str) -> List<Text> {
  text = lines(letter)
  Reading(text).totals().map(total => match total.check {
    :adds_up => Text("adds up")
    :differs(sums) => sums.map(sum => "{sum.paise}").join(" or ")
    :not_checked(row) => "row {text[..row.line.end].lines().size}"
  })
}

test "a total adds up only if it's right to the paisa" {
  rows = "₹0.10 / ₹0.20 / Less ₹0.05"
  expect checks("{rows} / Net ₹0.25") == ["adds up"]
  expect checks("{rows} / Net {each("₹0.24", "₹0.26", "₹0.35", "-₹0.25", "Nil")}") == ["25"]
}

test "the last total covers every row, and an earlier one may cover those since the one before" {
  start = "₹1 / ₹2 / Total ₹3 / ₹4 / ₹5"
  expect checks("{start} / Total ₹9") == ["adds up", "1200"]
  expect checks("{start} / Total ₹9 / ₹6") == ["adds up", "1200"]
  expect checks("{start} / Total {each("₹9", "₹12")} / Net ₹12") == List.filled(3, Text("adds up"))
  expect checks("{start} / Total ₹8 / Net ₹12") == ["adds up", "900 or 1200", "adds up"]
}

// With no rows since the total before it, it isn't a total of nothing.
expect checks("₹1 / ₹2 / Total ₹3 / Total Nil / Net ₹3") == ["adds up", "300", "adds up"]

test "a negative total needs a mark, unless all of its rows are subtracted" {
  marked = each("-₹3", "(₹3)", "₹3 Dr", "₹-3")
  expect checks("₹1 / Less ₹4 / Net {marked}") == ["adds up"]
  expect checks("₹1 / Less ₹4 / Net ₹3") == ["-300"]
  expect checks("Less / ₹1 / ₹2 / Total {marked}") == ["adds up"]
  expect checks("Less / ₹1 / ₹2 / Total ₹3") == ["adds up"]
  expect checks("₹1 / Less ₹1 / Net {each("Nil", "₹0", "(₹0)")}") == ["adds up"]
}

test "a total in brackets isn't the figure for the row above it" {
  row = each("₹1.5 lakh", "Rupees One Lakh Fifty Thousand Only")
  expect checks("Less ₹2,00,000 / Cards {row} / Total ({each("", "-")}₹50,000)") == ["adds up"]
}

test "a total isn't checked if it or a row above it is unclear" {
  unclear = each("₹5 (six)", "₹5.00 Cr", "USD 5", "5")
  expect checks("₹1 / Fees {unclear} / Total ₹6") == ["row 2"]
  expect checks("₹1 / ₹4 / Total {unclear} / Net ₹5") == ["row 3", "row 3"]
  expect checks("₹1 / ₹4 / Total ₹5 / Fees {unclear}") == ["adds up"]
}

test "the largest amounts are added up exactly, however many there are" {
  largest = "₹99,99,99,99,99,99,999.99"
  expect checks("{"{largest} / ".repeat(200)}Total ₹1") == ["19999999999999999800"]
  expect checks("{"{largest} / ".repeat(200)}Less / {"{largest} / ".repeat(199)}Net {largest}")
    == ["adds up"]
}

table Mark | layout: Str    | subtracts: Bool {
  plain    | "SUM"          | false
  dash     | "- SUM"        | false
  credit   | "SUM credit"   | false
  remark   | "SUM (note 2)" | false
  minus    | "-SUM"         | true
  brackets | "(SUM)"        | true
  debit    | "SUM Dr."      | true
}

table Stroke | mark: Str {
  dash       | "-"
  equals     | "="
  underscore | "_"
}

type Manner = figure | short_form | pair
type Lakhs = Int where 0 <= it <= 3

// Few values, so that a total is often right.
data Drawn { lakhs: Lakhs, has_paisa: Bool, mark: Mark, manner: Manner }

type Step = row(Drawn) | less_row(Drawn) | total(Drawn) | less | add | rule(Stroke) | blank

fn Drawn.value(self) -> Paise {
  @lakhs * 1_00_000_00 + (if @has_paisa { 1 } else { 0 })
}

fn Drawn.written(self, style: Style) -> Text {
  @mark.layout.replace("SUM", match @manner {
    :figure => as_figure(@value(), style)
    :short_form => as_short_form(@value(), style)
    :pair => "{as_figure(@value(), style)} ({as_words(@value(), style)})"
  })
}

fn letter_of(steps: [Step], style: Style) -> Text {
  steps
    .map(step => match step {
      :row(drawn) => "Cards {drawn.written(style)}"
      :less_row(drawn) => "Less: fees {drawn.written(style)}"
      :total(drawn) => "Total {drawn.written(style)}"
      :less => Text("Less")
      :add => Text("Add")
      :rule(stroke) => stroke.mark.repeat(5)
      :blank => Text("")
    })
    .join("\n")
}

// The tickets' rules, applied to what was drawn and not to what was read.
fn modelled(steps: [Step]) -> List<Text> {
  var said = List<Text>(), from = 0, rows = 0, is_after_total = false
  for at, step in steps {
    if is_row(step) {
      is_after_total = step is :total(_) and rows >= 2
      rows += 1
    }

    is_before_total = steps[at..].first_where(is_row) is some(:total(_)) and rows >= 2
    if step == :blank and (is_after_total or not is_before_total) {
      said.append(modelled_schedule(steps[from..at]))
      from = at
      rows = 0
    }
  }

  said + modelled_schedule(steps[from..])
}

fn is_row(step: Step) -> Bool { step is :row(_) | :less_row(_) | :total(_) }

fn modelled_schedule(steps: [Step]) -> List<Text> {
  var rows = List<(Paise, Bool)>(), totals = List<(Drawn, Int)>(), is_less = false
  for step in steps {
    match step {
      :total(drawn) if rows.size >= 2 => {
        totals.push((drawn, rows.size))
        is_less = false
      }
      :row(drawn) | :total(drawn) => rows.push((drawn.value(), is_less or drawn.mark.subtracts))
      :less_row(drawn) => rows.push((drawn.value(), true))
      :less => is_less = true
      :add => is_less = false
      :rule(_) | :blank => {}
    }
  }

  var said = List<Text>()
  for at, (total, end) in totals {
    starts: List<Int> = if 0 < at < totals.size - 1 { [totals[at - 1].1, 0] } else { [0] }
    var sums = List<Int>()
    for start in starts.filter(start => start < end) {
      covered = rows[start..end]
      net = covered.sum(((value, is_off)) => if is_off { -value } else { Int(value) })
      sum = if covered.all(row => row.1) and not total.mark.subtracts { -net } else { net }
      if not sums.has(sum) { sums.push(sum) }
    }

    stated = if total.mark.subtracts { -total.value() } else { Int(total.value()) }
    said.push(if sums.has(stated) { "adds up" } else { sums.map(sum => "{sum}").join(" or ") })
  }

  said
}

test "any schedule is checked as the rules say" (steps: List<Step>, style: Style) {
  letter = letter_of(steps, style)
  expect (letter, checks(letter)) == (letter, modelled(steps))
}

const row_names: List<Text> = [
  "UPI", "Cards", "Cheque", "Cheques:", "CHEQUES -", "Demand draft", "Drafts", "Invoice",
  "2. Invoices", "Nodal account", "Escrow accounts\t", "Nodal A/c", "Current A/c.", "Escrow A/cs",
]

table Title | text: Str       | paise: Int {
  rupees    | "Amount (Rs.)"  | 100
  lakh      | "(Rs. in lakh)" | 1_00_000_00
}

// A thousand or more, so that it has a comma.
type Units = Int where 1_000 <= it <= 99_99_999
data Item { name: u8, units: Units, has_decimals: Bool, mark: Mark }

fn Item.line(self, style: Style) -> Text {
  figure =
    as_figure(@units * 100, style).trim_prefix("₹") + (if @has_decimals { ".00" } else { "" })

  // Under a scale, the 2 of a note would be a second number.
  layout = @mark.layout.replace("note 2", "cleared")
  "{pick(row_names, @name)} {layout.replace("SUM", figure)}"
}

const count_labels: List<Text> = [
  "No. of transactions: ", "Number of refunds ", "NO OF CHEQUES - ", "3. Number of accounts\t",
  "No. of txns. above Rs. 2,000: ", "No. of Tier 2 merchants (UPI): ", "Total no. of payments: ",
  "Total number of cheques ",
]

type Numbering = with_commas | plain | short_form | small

data Count { label: u8, units: Units, numbering: Numbering }

fn Count.line(self, style: Style) -> Text {
  pick(count_labels, @label) + match @numbering {
    :with_commas => as_figure(@units * 100, style).replace("₹", "")
    :plain => "{@units * @units}"
    :short_form => as_short_form(@units * 100, style).replace("₹", "")
    :small => (@units % 100).zero_pad(2)
  }
}

test "counts among a schedule's lines change nothing that's listed or said of it" (
  title: Title?,
  steps: List<(List<Count>, Step)>,
  style: Style,
) {
  top = "{title?.text else ""}\n"
  without = top + letter_of(steps.map(each => each.1), style)
  letter = top
    + steps
      .flat_map(
        ((counts, step)) => counts.map(count => count.line(style)) + [letter_of([step], style)]
      )
      .join("\n")
  expect (letter, checks(letter)) == (letter, checks(without))
  expect Reading(letter).counts.size == steps.sum(each => each.0.size)

  // One label has an amount in it.
  listed = Reading(letter).entries.map(entry => entry.value()).filter(value => value != 2_000_00)
  expect listed == Reading(without).entries.map(entry => entry.value())
}

// A right total that's questioned invites its writer to put a wrong one in its place.
test "whatever its rows are called, a right total adds up, and just its money is listed" (
  title: Title,
  first: (Item, Item),
  rest: List<Item>,
  style: Style,
) {
  items = [Item { ..first.0, mark: :plain }, first.1] + rest
  net = items.sum(item => if item.mark.subtracts { -item.units } else { Int(item.units) })

  // Under a scale, these digits would be a year.
  point = if title == :lakh and net.abs() is 2000..=2099 { ".00" } else { "" }
  letter = "{title.text}\n{items.map(item => item.line(style)).join("\n")}"
    + "\nTotal {net.abs()}{point}{if net < 0 { " Dr" } else { "" }}"
  values = (items.map(item => Int(item.units)) + [net.abs()]).map(units => units * title.paise)
  expect (letter, checks(letter)) == (letter, ["adds up"])
  expect Reading(letter).entries.map(entry => entry.value() else -1) == values
}

test "a sentence that leads in with a colon, or 'Deduct' for 'Less', changes no check" (
  opening: Drawn,
  steps: List<Step>,
  style: Style,
) {
  for colon in [":", " :-", ": "] {
    letter = "We have paid you {opening.written(style)}{colon}\n"
      + letter_of(steps, style).replace("Less", "Deduct")
    expect (letter, checks(letter)) == (letter, modelled(steps))
  }
}
