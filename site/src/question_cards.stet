// The questions in the margin.
import icons { Icon }
import ./editor
import ./highlights { Tone, tone_of }
import ./questions { Choice, Question, question_about }
import ./total_questions { question_about_total }
import ./writing { as_figure, as_words }

pub view Questions() {
  <div id="questions" class="questions" tabindex="-1" aria-live="polite">
    for entry in editor.reading.entries key entry.first().span.start {
      // Half-typed words aren't a mistake yet.
      if editor.is_typing_in(entry.span()) { continue }
      question = question_about(entry, editor.text, editor.style) else continue
      <QuestionCard question={question} tone={tone_of(entry)}/>
    }
    for total in editor.totals key total.row.line.start {
      if editor.is_typing_in(total.row.line) { continue }
      question = question_about_total(total, editor.style) else continue
      <QuestionCard question={question} tone={:disputed}/>
    }
  </div>
}

view QuestionCard(question: Question, tone: Tone) {
  <article class="panel question tone-{tone.name}">
    <h2><Icon name={icons.triangle_alert}/>{question.title}</h2>
    <blockquote>{question.span.of_text(editor.text)}</blockquote>
    <div class="choices">
      for i, choice in question.choices key i { <ChoiceButton choice={choice}/> }
    </div>
    <p>
      <span class="detail">{question.detail}</span>
      " "
      <button class="link" on.click={editor.go_to(question.span.end)}>
        "Edit it in the letter"
      </button>
    </p>
  </article>
}

view ChoiceButton(choice: Choice) {
  <button class="plain choice" on.click={editor.apply(choice.changes)}>
    <span class="label">{choice.label}</span>
    if choice.value is some(amount) {
      <strong>{as_figure(amount, editor.style)}</strong>
      <small>{as_words(amount, editor.style)}</small>
    }
  </button>
}
