// What the page asks about a total that doesn't add up, and what each answer does to the letter.
import ./mentions { Mention }
import ./money { Paise, Style, too_many_paise }
import ./questions { Choice, Question }
import ./replacements { Replacement }
import ./schedules { Row }
import ./totals { Sum, Total, signed_value }
import ./writing { as_figure, says, write }

// An answer rewrites each of the total's forms to say its value, and nothing else.
spec fn is_answer_for(choice: Choice, total: Row) -> Bool {
  value = choice.value else return false
  forms = forms_of(total)
  choice.changes.size == forms.size and every at, form in forms {
    choice.changes[at].span == form.span
      and any style: Style { says(choice.changes[at].text, value, form.shape, style) }
  }
}

// The total keeps its marks, so this is whether it would then be worth that sum.
spec fn makes(choice: Choice, total: Row, sum: Sum) -> Bool {
  choice.value is some(value)
    and sum.paise == (if total.is_subtracted { -value } else { Int(value) })
}

pub fn question_about_total(total: Total, style: Style) -> Question? {
  claim (result is not none) == total.is_wrong()
  claim if total.check is :differs(sums) and result is some(question) {
    every choice in question.choices {
      is_answer_for(choice, total.row) and any sum in sums { makes(choice, total.row, sum) }
    }
  }

  // Each sum that has the total's sign, and can be written, is offered.
  claim if total.check is :differs(sums) and result is some(question) {
    every sum in sums {
      size = if total.row.is_subtracted { -sum.paise } else { sum.paise }
      not (0 <= size < too_many_paise)
        or any choice in question.choices { makes(choice, total.row, sum) }
    }
  }

  :differs(sums) = total.check else return none
  (row, stated) = (total.row, signed_value(total.row))
  var sentences: List<Text> = ["It says {in_figures(stated, style)}."]
  for sum in sums {
    gap = in_figures((sum.paise - stated).abs(), style)
    sentences.push(
      "The {rows_in(sum)} come to {in_figures(sum.paise, style)}, a difference of {gap}."
    )
  }

  if sums.any(sum => is_of_other_sign(sum, row)) {
    sentences.push(
      if row.is_subtracted {
        "Only a negative total has a minus sign, brackets or “Dr”."
      } else {
        "A negative total needs a minus sign, brackets or “Dr”."
      }
    )
  }

  Question {
    span: row.line,
    title: "This total differs from its rows",
    detail: sentences.join(" "),
    choices: sums.filter_map(sum => choice_of(sum, row, style)),
  }
}

fn rows_in(sum: Sum) -> Str {
  if sum.is_of_all_rows { "rows above it" } else { "rows since the previous total" }
}

fn is_of_other_sign(sum: Sum, total: Row) -> Bool {
  if total.is_subtracted { sum.paise > 0 } else { sum.paise < 0 }
}

// An answer leaves the total's marks, so it can't change its sign.
fn choice_of(sum: Sum, total: Row, style: Style) -> Choice? {
  claim if result is some(choice) { is_answer_for(choice, total) and makes(choice, total, sum) }
  claim (result is none) == (is_of_other_sign(sum, total) or sum.paise.abs() >= too_many_paise)

  if is_of_other_sign(sum, total) { return none }
  value = try Paise.of(sum.paise.abs())
  forms = forms_of(total)
  own_style = forms.filter_map(form => form.style).first() else style
  changes = forms.map(form => {
    Replacement { span: form.span, text: write(value, form.shape, form.style else own_style) }
  })

  Choice { label: "Use the sum of the {rows_in(sum)}", value, changes }
}

fn forms_of(total: Row) -> List<Mention> {
  match total.worth {
    :amount(entry) => entry.forms
    :nil(form) => [form]
    else => panic("only a total that has a value is asked about")
  }
}

fn in_figures(paise: i128, style: Style) -> Text {
  size = if Paise.of(paise.abs()) is some(value) {
    as_figure(value, style)
  } else {
    Text("a thousand trillion rupees or more")
  }

  if paise < 0 { "minus {size}" } else { size }
}
