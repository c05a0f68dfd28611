// Changes to a letter's text.
import ./spans { Span }

pub data Replacement { span: Span, text: Text }

pub fn Replacement.insertion(at: Int, text: Str) -> Replacement {
  Replacement { span: Span { start: at, end: at }, text }
}

pub fn Replacement.applied_to(self, letter: Str) -> Text { replace_all(letter, [self]) }

// Where the new text ends, once it's in.
pub fn Replacement.new_end(self) -> Int { @span.start + @text.size }

pub fn Replacement.growth(self) -> Int { @text.size - @span.size() }

// Where a span is after this change. One that the change falls inside grows or shrinks with it.
pub fn Replacement.moved(self, span: Span) -> Span {
  if span.contains(@span) { return Span { ..span, end: span.end + @growth() } }
  if span.start < @span.end { return span }
  Span { start: span.start + @growth(), end: span.end + @growth() }
}

// What a key did to a text. The caret says which of several zeros in a row is the new one.
pub fn difference(before: Str, after: Str, caret: Int) -> Replacement {
  tail = before.common_suffix(after[caret..]).size
  (removed, added) = (before[..before.size - tail], after[..after.size - tail])
  head = removed.common_prefix(added).size
  Replacement { span: Span { start: head, end: removed.size }, text: added[head..] }
}

// The replacements have to be in order, and mustn't overlap.
pub fn replace_all(letter: Str, replacements: [Replacement]) -> Text {
  var text = "", done = 0
  for replacement in replacements {
    text.add(letter[done..replacement.span.start])
    text.add(replacement.text)
    done = replacement.span.end
  }

  text + letter[done..]
}
