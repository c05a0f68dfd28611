// Checks each total of a schedule against its rows.
import ./entries { Entry }
import ./schedules { Row }

// What some rows come to, in paise. It may be negative, or more than any amount.
pub data Sum { paise: i128, is_of_all_rows: Bool }

pub type Check =
  | adds_up
  // Each sum that the total could be.
  | differs(List<Sum>)
  // The first row that isn't clearly a number of rupees, which may be the total itself.
  | not_checked(Row)

// `at` is the total's position among the rows.
pub data Total { at: Int, row: Row, check: Check }

// Some rows that have been added up, none of which is a total.
data Run { paise: i128 = 0, has_added: Bool = false, has_subtracted: Bool = false }

pub fn Total.is_wrong(self) -> Bool { @check is :differs(_) }

pub fn Total.is_of(self, entry: Entry) -> Bool {
  @row.worth is :amount(own) and own.first().span == entry.first().span
}

// The claims have their own arithmetic, which mustn't be merged with the code's.
spec fn worth(row: Row) -> Int {
  paise = if row.worth is :amount(entry) { entry.value() else 0 } else { 0 }
  if row.is_subtracted { -paise } else { paise }
}

// Totals are never added in.
spec fn net(rows: [Row]) -> Int {
  rows.sum(row => if row.is_total { 0 } else { worth(row) })
}

// What a total has to be worth to be right for these rows. With no mark, it may give the size of
// rows that are all subtracted.
spec fn due(total: Row, rows: [Row]) -> Int {
  are_deductions = every row in rows { row.is_total or row.is_subtracted }
  if are_deductions and not total.is_subtracted { -net(rows) } else { net(rows) }
}

// A total covers every row above it. One that isn't the last may begin after the previous total.
spec fn may_cover(rows: [Row], from: Int, total: Int) -> Bool {
  from == 0
    or 0 < from < total
      and rows[from - 1].is_total
      and (every between in from..total { not rows[between].is_total })
      and any later in total + 1..rows.size { rows[later].is_total }
}

spec fn is_checked(total: Total, rows: [Row]) -> Bool {
  at = total.at
  if not (0 <= at < rows.size and rows[at].is_total and total.row == rows[at]) { return false }
  is_clear = every each in 0..=at { rows[each].value() is not none }
  is_right = any from in 0..=at {
    may_cover(rows, from, at) and worth(rows[at]) == due(rows[at], rows[from..at])
  }

  match total.check {
    :adds_up => is_clear and is_right
    :differs(sums) => is_clear and not is_right and are_sums_for(sums, rows, at)
    :not_checked(row) => row.value() is none and rows[..at + 1].has(row)
  }
}

// Each sum that the total could be, and no other.
spec fn are_sums_for(sums: [Sum], rows: [Row], at: Int) -> Bool {
  (every sum in sums {
    any from in 0..=at {
      may_cover(rows, from, at) and sum.paise == due(rows[at], rows[from..at])
    }
  })
    and every from in 0..=at {
      not may_cover(rows, from, at)
        or any sum in sums { sum.paise == due(rows[at], rows[from..at]) }
    }
}

spec fn Run.is_of(self, rows: [Row]) -> Bool {
  @paise == net(rows)
    and @has_added == (any row in rows { not row.is_total and not row.is_subtracted })
    and @has_subtracted == any row in rows { not row.is_total and row.is_subtracted }
}

pub fn check_totals(rows: [Row]) -> List<Total> {
  claim every total in result { is_checked(total, rows) }

  // No total is passed over.
  claim every at, row in rows {
    not row.is_total or any total in result { total.at == at }
  }

  // Nothing that's foreign, unmarked or in question is ever part of a total that adds up.
  claim every total in result {
    total.check != :adds_up or every at in 0..=total.at {
      rows[at].worth is :nil(_) or rows[at].worth is :amount(entry) and entry.value() is not none
    }
  }

  last = rows.find_last_where(row => row.is_total) else return []
  var totals = List<Total>(), all = Run {}, recent = Run {}
  var unclear: Int? = none
  spec var since = 0
  for at, row in rows {
    invariant 0 <= since <= at and (since == 0 or rows[since - 1].is_total)
    invariant every each in since..at { not rows[each].is_total }
    invariant if unclear is some(first) {
      0 <= first < at and rows[first].value() is none
    } else {
      (every each in 0..at { rows[each].value() is not none })
        and all.is_of(rows[..at])
        and recent.is_of(rows[since..at])
    }

    if unclear is none and row.value() is none { unclear = at }
    if row.is_total {
      check: Check = if unclear is some(first) {
        :not_checked(rows[first])
      } else {
        compare(row, all, recent, is_last: at == last)
      }

      totals.push(Total { at, row, check })
      recent = Run {}
      spec since = at + 1
    } else if unclear is none {
      all = all.with_row(row)
      recent = recent.with_row(row)
    }
  }

  totals
}

fn Run.with_row(self, row: Row) -> Run {
  Run {
    paise: @paise + signed_value(row),
    has_added: @has_added or not row.is_subtracted,
    has_subtracted: @has_subtracted or row.is_subtracted,
  }
}

pub fn signed_value(row: Row) -> i128 {
  value = i128(row.value() else panic("only a row that has a value is added up"))
  if row.is_subtracted { -value } else { value }
}

fn compare(total: Row, all: Run, recent: Run, is_last: Bool) -> Check {
  var sums = List<Sum>()
  (of_recent, of_all) = (recent.as_given_by(total), all.as_given_by(total))
  if not is_last and (recent.has_added or recent.has_subtracted) and of_recent != of_all {
    sums.push(Sum { paise: of_recent, is_of_all_rows: false })
  }

  sums.push(Sum { paise: of_all, is_of_all_rows: true })
  stated = signed_value(total)
  if sums.any(sum => sum.paise == stated) { :adds_up } else { :differs(sums) }
}

// A total of deductions needs no mark.
fn Run.as_given_by(self, total: Row) -> i128 {
  if @has_added or total.is_subtracted { @paise } else { -@paise }
}
