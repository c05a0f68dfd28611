// The letter itself: a plain textarea, over a copy of its text that carries the highlights.
import ./editor
import ./highlights { stretches }

pub view Sheet() {
  <div class="sheet">
    <div class="backdrop" aria-hidden="true">
      for i, stretch in stretches(editor.text, editor.reading) key i {
        text = stretch.span.of_text(editor.text)
        if stretch.tone is some(tone) {
          <mark class="tone-{tone.name}" class.following={editor.draft.follower() == stretch.span}>
            {text}
          </mark>
        } else {
          {text}
        }
      }
    </div>
    <textarea
      id={editor.field_id}
      aria-label="Letter"
      placeholder="Write or paste a letter. Try “We have paid 2.5 crore.”"
      spellcheck="false"
      value={editor.text}
      on.input={editor.take_input(value, event)}
      on.compositionend={editor.finish_composing()}
    ></textarea>
  </div>
}
