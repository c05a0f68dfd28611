// The letter that's open, and every way of changing it.
import ./drafts { Draft }
import ./mentions { Mention }
import ./money { Paise, Style }
import ./reading { Reading }
import ./replacements { Replacement, replace_all }
import ./restyling
import ./samples
import ./spans { Span }
import ./writing { as_figure, as_words }

pub const field_id = "letter"

pub var draft = Draft(samples.settlement_advice)
pub var style = Style.indian
var caret = 0

pub live text = @draft.text
pub live reading = Reading(@text)

// The amount at the caret, or else the nearest one.
pub live current =
  @reading.entries.min_by(entry => max(entry.span().start - @caret, @caret - entry.span().end))

pub fn move_caret(position: Int) { @caret = position }

// Only keys make a pair follow. What's pasted or dropped goes in as it is, to be asked about.
pub fn take_input(text: Str, event: TextEvent) {
  @caret = event.selection?.1 else text.size
  if is_key(event) {
    @draft.take_key(text, @caret, @style)
    if not event.is_composing { @draft.follow(@style) }
    @caret = @draft.caret
    wait_for_pause()
  } else {
    start_from(text, @caret)
  }
}

// Changing the text under a phone's keyboard would break its word, so a pair waits for this.
pub fn finish_composing() { @draft.follow(@style) }

pub fn restyle(style: Style) {
  restyled = restyling.restyle(@text, style)

  // The same amount stays the current one.
  index = @reading.entries.find_where(entry => @current == entry) else 0
  start_from(restyled, Reading(restyled).entries.get(index)?.first.span.end else 0)
  @style = style
}

pub fn apply(changes: [Replacement]) {
  start_from(replace_all(@text, changes), changes.first()?.new_end() else 0)
}

pub fn add_other_form(mention: Mention, value: Paise) {
  other = if mention.shape.form == :words {
    as_figure(value, @style)
  } else {
    as_words(value, @style)
  }

  apply([Replacement.insertion(mention.span.end, " ({other})")])
}

pub fn go_to(position: Int) {
  @caret = position
  Window.focus(field_id)
  Window.place_caret(field_id, @text[..position])
}

pub fn is_typing_in(span: Span) -> Bool { wait_for_pause.running and span.touches(@draft.caret) }

action wait_for_pause() {
  restart if running

  await sleep(1500ms)
}

// Every change but typing comes through here.
fn start_from(text: Str, caret: Int) {
  wait_for_pause.stop()
  @draft = Draft(text, caret)
  @caret = caret
}

// A phone's keyboard reports a paste from its own clipboard as typing, but of several words at
// once.
fn is_key(event: TextEvent) -> Bool {
  not event.input_type.starts_with("insertFrom") and event.text.words().list().size <= 1
}
