// Finds a row under a scale whose number may not be an amount in that scale at all.
import ./dates { could_be_short_year, follows_day_and_month }
import ./holds { Cause }
import ./mentions { have_words_for }
import ./passes { Pass }
import ./references { could_be_reference }
import ./schedules { Row }
import ./spans { Span }
import ./totals { check_totals }

pub fn first_unsettled(pass: Pass, rows: [Row]) -> Cause? {
  tokens = pass.tokens

  // The total of a single row isn't checked, but it closes its table like any other.
  has_lone_total =
    rows is [first, second, ..] and first.value() == second.value() and second.opening == :total
  last_total = rows.find_last_where(row => row.is_total)
    else if has_lone_total { 1 } else { rows.size }

  // Rows that come to their total are amounts, whatever they look like.
  is_summed = check_totals(rows).any(total => total.at == last_total and total.check == :adds_up)
  is_by_day =
    rows.size > 1 and rows.all(row => row.is_total or follows_day_and_month(tokens, row.end.from))

  for at, row in rows {
    found = pass.numbers[row.end.number else continue]
    if found.subject == :year { return :year(found.mention.span) }
    figure = figure_without_words(row) else continue
    if at > last_total { return :below_total(figure) }
    is_like_an_aside = could_be_short_year(tokens, row.end.from) and not is_by_day
      or could_be_reference(tokens, row.end.from)
    if is_like_an_aside and not is_summed { return :date_or_reference(figure) }
  }

  none
}

// A row's figure, if it's read in the heading's scale and has no words that agree with it.
fn figure_without_words(row: Row) -> Span? {
  :amount(entry) = row.worth else return none
  figure = try entry.forms.first_where(form => form.shape.scale is not none)
  if have_words_for(entry.forms, figure) { none } else { figure.span }
}
