// The line above the letter, which says whether it's ready to go.
import icons { Icon }
import ./editor
import ./restyling { number_rewrites }
import ./sending

pub view StatusLine() {
  live unstyled = number_rewrites(editor.reading, editor.style).size

  <div class="status-line" tabindex="-1">
    if editor.question_count > 0 {
      <button class="plain summary tone-disputed" on.click={sending.show_questions()}>
        <Icon name={icons.triangle_alert}/>
        "{editor.question_count.with_noun("question", "questions")} to answer"
      </button>
    } else {
      <span class="summary tone-agreed">
        <Icon name={icons.check}/>
        "{editor.reading.entries.size.with_noun("amount", "amounts")}, no questions"
      </span>
    }
    if @unstyled > 0 {
      <button class="small" on.click={editor.restyle(editor.style)}>
        "Put {@unstyled.with_noun("number", "numbers")} in {editor.style.label.lower_ascii()} style"
      </button>
    } else {
      <span class="muted wide-only">
        "Type in a green figure or its words, and the other follows."
      </span>
    }
  </div>
}
