// Checks each total of a schedule against its rows.
import ./entries { Entry }
import ./schedules { Row }

// What some rows come to, in paise. It may be negative, or more than any amount.
pub data Sum { paise: i128, is_of_all_rows: Bool }

pub type Check =
  | adds_up
  // Each sum that the total could be.
  | differs(List<Sum>)
  // The first row that isn't clearly a number of rupees, which may be the total itself.
  | not_checked(Row)

// `at` is the total's position among the rows.
pub data Total { at: Int, row: Row, check: Check }

// Some rows that have been added up, none of which is a total.
data Run { paise: i128 = 0, has_added: Bool = false, has_subtracted: Bool = false }

pub fn Total.is_wrong(self) -> Bool { @check is :differs(_) }

pub fn Total.is_of(self, entry: Entry) -> Bool {
  @row.worth is :amount(own) and own.first().span == entry.first().span
}

pub fn check_totals(rows: [Row]) -> List<Total> {
  last = rows.find_last_where(row => row.is_total) else return []
  var totals = List<Total>(), all = Run {}, recent = Run {}
  var unclear: Int? = none
  for at, row in rows {
    if unclear is none and row.value() is none { unclear = at }
    if row.is_total {
      check: Check = if unclear is some(first) {
        :not_checked(rows[first])
      } else {
        compare(row, all, recent, is_last: at == last)
      }

      totals.push(Total { at, row, check })
      recent = Run {}
    } else if unclear is none {
      all = all.with_row(row)
      recent = recent.with_row(row)
    }
  }

  totals
}

fn Run.with_row(self, row: Row) -> Run {
  Run {
    paise: @paise + signed_value(row),
    has_added: @has_added or not row.is_subtracted,
    has_subtracted: @has_subtracted or row.is_subtracted,
  }
}

pub fn signed_value(row: Row) -> i128 {
  value = i128(row.value() else panic("only a row that has a value is added up"))
  if row.is_subtracted { -value } else { value }
}

fn compare(total: Row, all: Run, recent: Run, is_last: Bool) -> Check {
  var sums = List<Sum>()
  (of_recent, of_all) = (recent.as_given_by(total), all.as_given_by(total))
  if not is_last and (recent.has_added or recent.has_subtracted) and of_recent != of_all {
    sums.push(Sum { paise: of_recent, is_of_all_rows: false })
  }

  sums.push(Sum { paise: of_all, is_of_all_rows: true })
  stated = signed_value(total)
  if sums.any(sum => sum.paise == stated) { :adds_up } else { :differs(sums) }
}

// A total of deductions needs no mark.
fn Run.as_given_by(self, total: Row) -> i128 {
  if @has_added or total.is_subtracted { @paise } else { -@paise }
}
