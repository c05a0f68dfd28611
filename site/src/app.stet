import widgets/dialog
import widgets/shortcuts
import widgets/toasts
import widgets/tooltips
import ./amount_list { Amounts, Asides, OtherTotals }
import ./drafts { Draft }
import ./editor
import ./question_cards { Questions }
import ./ruler { Ruler }
import ./sheet { Sheet }
import ./status_line { StatusLine }
import ./toolbar { Toolbar }

// No handler can go around the test for a paste.
claim never uses Draft.take_key except [Draft.take_input]

// Nor can one ask in a dialog without holding back Undo and Redo.
claim never uses dialog.confirm except [editor.confirm]

view Page() {
  <div on.keydown={press(event)}>
    <Toolbar/>
    <main class="desk">
      <div>
        <StatusLine/>
        <Sheet/>
      </div>
      <aside class="margin" aria-label="Amounts in the letter">
        <Questions/>
        <Ruler/>
        <Amounts/>
        <OtherTotals/>
        <Asides/>
      </aside>
    </main>
    <tooltips.Tooltips/>
    <toasts.ToastList/>
    <dialog.ConfirmDialog/>
  </div>
}

fn press(event: KeyEvent) {
  match shortcuts.keys_of(event) {
    some("mod+z") => editor.undo()
    some("mod+shift+z" | "mod+y") => editor.redo()
    else => return
  }

  event.prevent_default()
}
