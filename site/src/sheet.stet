// The letter itself: a plain textarea, over a copy of its text that carries the highlights.
import browser
import ./editor
import ./highlights { stretches }

pub view Sheet() {
  <div class="sheet">
    <div class="backdrop" aria-hidden="true">
      for i, stretch in stretches(editor.text, editor.reading) key i {
        text = stretch.span.of_text(editor.text)
        if stretch.tone is some(tone) {
          <mark
            id={if stretch.span.end == editor.caret { some(editor.caret_mark_id) } else { none }}
            class="tone-{tone.name}"
            class.current={editor.current?.has_form_at(stretch.span) else false}
            class.following={editor.draft.has_followed(stretch.span)}
          >
            {text}
          </mark>
        } else {
          {text}
        }
      }
    </div>
    <textarea
      id={editor.field_id}
      aria-label="Letter"
      placeholder="Write or paste a letter. Try “We have paid 2.5 crore.”"
      spellcheck="false"
      value={editor.text}
      on.mount={watch_caret(element)}
      on.beforeinput={take_over_undo(event)}
      on.input={editor.take_input(value, event)}
      on.compositionend={editor.follow()}
    ></textarea>
  </div>
}

fn watch_caret(field: HTMLTextAreaElement) {
  document.on_selectionchange(_ => {
    if not field.matches(":focus") { return }
    editor.move_caret(String.slice(field.value, 0, field.selection_end).size)
  })
}

// The browser's own history knows nothing of the page's changes, so its Edit menu uses the page's.
fn take_over_undo(event: TextEvent) {
  match event.input_type {
    "historyUndo" => editor.undo()
    "historyRedo" => editor.redo()
    else => return
  }

  event.prevent_default()
}
