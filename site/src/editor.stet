// The letter that's open, and every way of changing it.
import json { Json }
import storage
import extra/undo { History }
import widgets/dialog
import widgets/toasts
import ./drafts { Draft, Input }
import ./mentions { Mention }
import ./money { Paise, Style }
import ./notices { notices_after_restyling }
import ./reading { Reading }
import ./replacements { Replacement, replace_all }
import ./restyling
import ./samples
import ./spans { Span }
import ./writing { as_figure, as_words }

pub const field_id = "letter"
pub const caret_mark_id = "at-caret"

data Saved { text: Text, style: Style }
Saved is Json

data Version { text: Text, style: Style, caret: Int }

live saved = storage.slot(
  "letter",
  Saved { text: samples.settlement_advice, style: :indian },
  on.outside_change: take_saved_letter(),
)

pub var draft = Draft(@saved.value.text)
pub var style = @saved.value.style
pub var caret = 0
var history = History<Version>.new(max_steps: 200)
var is_dialog_open = false

pub live text = @draft.text
pub live reading = Reading(@text)
pub live totals = @reading.totals()

pub live question_count =
  @reading.entries.count(entry => entry.value() is none) + @totals.count(total => total.is_wrong())

pub live can_undo = @history.can_undo()
pub live can_redo = @history.can_redo()
live version = Version { text: @text, style: @style, caret: @caret }

// The amount at the caret, or else the nearest one.
pub live current = @reading.entries.min_by(entry => entry.distance_from(@caret))

pub fn move_caret(position: Int) { @caret = position }

pub fn take_input(text: Str, event: TextEvent) {
  input = Input {
    text,
    caret: event.selection?.1 else text.size,
    kind: event.input_type,
    added: event.text,
    is_composing: event.is_composing,
  }

  // A burst of typing is one step to undo.
  is_in_burst =
    input.is_key() and wait_for_pause.running and @draft.is_continued_by(text, input.caret)
  if not is_in_burst { @history.record(@version) }
  if input.is_key() { wait_for_pause() } else { end_typing() }

  @draft.take_input(input, @style)
  finish_change()
}

pub fn follow() {
  @draft.follow(@style)
  finish_change()
}

pub fn restyle(style: Style) {
  restyled = restyling.restyle(@text, style)

  // The same amount stays the current one.
  index = @reading.entries.find_where(entry => @current == entry) else 0
  position = Reading(restyled).entries.get(index)?.first().span.end else 0
  step_to(Version { text: restyled, style, caret: position })
  for notice in notices_after_restyling(@text, @reading, style) {
    toasts.show(notice, kind: :warning, duration: 12s)
  }
}

pub action open(text: Text) {
  skip if running

  // Undo would bring the letter back, but not after a reload.
  if not samples.is_blank_or_sample(@text) {
    is_sure = await confirm(
      "Replace this letter?",
      detail: "Undo can bring it back, but not once this page is reloaded or closed.",
      accept: "Replace it",
      decline: "Cancel",
    )
    if not is_sure { return }
  }

  if not @text.is_blank() { toasts.show("Undo brings back the letter that you had.") }
  step_to(Version { text, style: :indian, caret: 0 })
  go_to(0)
}

pub fn apply(changes: [Replacement]) {
  position = changes.first()?.new_end() else @caret
  step_to(Version { ..@version, text: replace_all(@text, changes), caret: position })
}

pub fn add_other_form(mention: Mention, value: Paise) {
  other = if mention.shape.form == :words {
    as_figure(value, @style)
  } else {
    as_words(value, @style)
  }

  apply([Replacement.insertion(mention.span.end, " ({other})")])
}

// The browser's own Undo and Redo reach the letter even behind a modal dialog, so every dialog is
// opened here.
pub fn confirm(title: Str, detail: Str, accept: Str, decline: Str) -> Bool {
  @is_dialog_open = true
  is_accepted = await dialog.confirm(title, detail: detail, accept: accept, decline: decline)
  @is_dialog_open = false
  is_accepted
}

pub fn undo() {
  if @is_dialog_open { return }
  var earlier = copy @version
  if @history.undo(edit earlier) { return_to(earlier) }
}

pub fn redo() {
  if @is_dialog_open { return }
  var later = copy @version
  if @history.redo(edit later) { return_to(later) }
}

pub fn go_to(position: Int) {
  @caret = position
  Window.focus(field_id)
  Window.place_caret(field_id, @text[..position])
  Window.scroll_into_view(caret_mark_id)
}

pub fn is_typing_in(span: Span) -> Bool { wait_for_pause.running and span.touches(@draft.caret) }

pub fn end_typing() { wait_for_pause.stop() }

action wait_for_pause() {
  restart if running

  await sleep(1500ms)
}

// Every new change but typing comes through here.
fn step_to(next: Version) {
  @history.record(@version)
  show(next)
  finish_change()
}

fn return_to(other: Version) {
  show(other)
  finish_change()
  Window.place_caret(field_id, @text.first_bytes(@caret))
}

// Undo would erase what the other tab did, so the history goes.
fn take_saved_letter() {
  @history.clear()
  show(Version { text: @saved.value.text, style: @saved.value.style, caret: 0 })
}

fn show(other: Version) {
  end_typing()
  @draft = Draft(other.text, other.caret)
  @style = other.style
}

fn finish_change() {
  @caret = @draft.caret
  @saved.set(Saved { text: @text, style: @style })
}
