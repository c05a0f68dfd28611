// Changes to a letter's text.
import ./spans { Span }

pub data Replacement { span: Span, text: Text }

pub fn Replacement.insertion(at: Int, text: Str) -> Replacement {
  Replacement { span: Span { start: at, end: at }, text }
}

pub fn Replacement.applied_to(self, letter: Str) -> Text { replace_all(letter, [self]) }

// Where the new text ends, once it's in.
pub fn Replacement.new_end(self) -> Int { @span.start + @text.size }

pub fn Replacement.growth(self) -> Int { @text.size - @span.size() }

// The replacements have to be in order, and mustn't overlap.
pub fn replace_all(letter: Str, replacements: [Replacement]) -> Text {
  var text = "", done = 0
  for replacement in replacements {
    text.add(letter[done..replacement.span.start])
    text.add(replacement.text)
    done = replacement.span.end
  }

  text + letter[done..]
}
