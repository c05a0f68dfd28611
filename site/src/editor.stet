// The letter that's open, and every way of changing it.
import ./drafts { Draft }
import ./money { Style }
import ./reading { Reading }
import ./restyling
import ./samples

pub const field_id = "letter"

pub var draft = Draft(samples.settlement_advice)
pub var style = Style.indian

pub live text = @draft.text
pub live reading = Reading(@text)

// Only keys make a pair follow. What's pasted or dropped goes in as it is, to be asked about.
pub fn take_input(text: Str, event: TextEvent) {
  caret = event.selection?.1 else text.size
  if is_key(event) {
    @draft.take_key(text, caret, @style)
    if not event.is_composing { @draft.follow(@style) }
  } else {
    @draft = Draft(text, caret)
  }
}

// Changing the text under a phone's keyboard would break its word, so a pair waits for this.
pub fn finish_composing() { @draft.follow(@style) }

pub fn restyle(style: Style) {
  @draft = Draft(restyling.restyle(@text, style))
  @style = style
}

// A phone's keyboard reports a paste from its own clipboard as typing, but of several words at
// once.
fn is_key(event: TextEvent) -> Bool {
  not event.input_type.starts_with("insertFrom") and event.text.words().list().size <= 1
}
