// The margin's lists of what was read as money, and what wasn't.
import icons { Icon }
import ./editor
import ./entries { Entry }
import ./highlights { tone_of }
import ./money { Paise }
import ./schedules { Row }
import ./totals { Total }
import ./writing { as_figure }

pub view Amounts() {
  <section class="panel">
    <h2>"Amounts"</h2>
    if editor.reading.entries.is_empty() {
      <p class="muted">"None yet. Write one as ₹12,50,000, as “2.5 crore” or in words."</p>
    }
    <ul class="amounts">
      for i, entry in editor.reading.entries key i { <Amount entry={entry}/> }
    </ul>
  </section>
}

view Amount(entry: Entry) {
  <li class="tone-{tone_of(entry).name}" class.current={editor.current == entry} tabindex="-1">
    <button class="plain value" on.click={editor.go_to(entry.first().span.end)}>
      if entry.value() is some(amount) {
        {as_figure(amount, editor.style)}
      } else {
        "“{entry.first().span.of_text(editor.text)}”"
      }
    </button>
    match entry.verdict() {
      :agreed(_) => <span class="verdict"><Icon name={icons.check}/>"Pair agrees"</span>
      :disputed(_, _) => <span class="verdict">"Pair disagrees"</span>
      :doubtful(_) => <span class="verdict">"In doubt"</span>
      :alone(amount) => <AddOtherForm entry={entry} amount={amount}/>
    }
    if editor.totals.first_where(total => total.is_of(entry)) is some(total) {
      <TotalCheck total={total}/>
    }
  </li>
}

view TotalCheck(total: Total) {
  match total.check {
    :adds_up => <span class="check tone-agreed"><Icon name={icons.equal}/>"Adds up"</span>
    :differs(_) => <span class="check tone-disputed">"Differs from its rows"</span>
    :not_checked(row) => <span class="check tone-doubtful">
      <strong>"Not checked"</strong>
      <span class="muted">"“{row.line.of_text(editor.text)}” {obstacle_in(row)}."</span>
    </span>
  }
}

fn obstacle_in(row: Row) -> Str {
  match row.worth {
    :amount(_) | :nil(_) => "has an open question"
    :foreign => "is in another currency"
    :bare_digits => "has digits that aren't marked as rupees"
    :column => "is under a scale, where a row has more than one number"
  }
}

// A total that's "Nil", foreign or bare digits has no place among the amounts.
pub view OtherTotals() {
  live unlisted = editor.totals.filter(total => total.row.worth is not :amount(_))

  if @unlisted.is_empty() { return }
  <section class="panel">
    <h2>"Other totals"</h2>
    <ul class="totals">
      for i, total in @unlisted key i {
        <li>
          <button class="plain line" on.click={editor.go_to(total.row.line.end)}>
            {total.row.line.of_text(editor.text)}
          </button>
          <TotalCheck total={total}/>
        </li>
      }
    </ul>
  </section>
}

view AddOtherForm(entry: Entry, amount: Paise) {
  label = if entry.first().shape.form == :words { "Add figure" } else { "Add words" }

  <button
    class="small"
    aria-label="{label} for {entry.first().span.of_text(editor.text)}"
    on.click={editor.add_other_form(entry.first(), amount)}
  >
    <Icon name={icons.plus}/>{label}
  </button>
}

pub view Asides() {
  if editor.reading.asides.is_empty() { return }
  <section class="panel">
    <h2>"Not rupee amounts"</h2>
    <ul class="asides">
      for i, aside in editor.reading.asides key i {
        <li>
          <button class="plain" on.click={editor.go_to(aside.span.end)}>
            <span class="muted">"{aside.kind.label} "</span>{aside.span.of_text(editor.text)}
          </button>
        </li>
      }
    </ul>
  </section>
}
