// Changes to a letter's text.
import ./spans { Span }

pub data Replacement { span: Span, text: Text }

pub fn Replacement.insertion(at: Int, text: Str) -> Replacement {
  Replacement { span: Span { start: at, end: at }, text }
}

pub fn Replacement.applied_to(self, letter: Str) -> Text {
  claim @fits(letter) and result == letter.bytes[..@span.start] + @text + letter.bytes[@span.end..]

  replace_all(letter, [self])
}

// Where the new text ends, once it's in.
pub fn Replacement.new_end(self) -> Int { @span.start + @text.size }

pub fn Replacement.growth(self) -> Int { @text.size - @span.size() }

// Where a span is after this change. One that the change falls inside grows or shrinks with it.
pub fn Replacement.moved(self, span: Span) -> Span {
  if span.contains(@span) { return Span { ..span, end: span.end + @growth() } }
  if span.start < @span.end { return span }
  Span { start: span.start + @growth(), end: span.end + @growth() }
}

// What a key did to a text. The caret says which of several zeros in a row is the new one.
pub fn difference(before: Str, after: Str, caret: Int) -> Replacement {
  claim result.fits(before)
  claim after == before.bytes[..result.span.start] + result.text + before.bytes[result.span.end..]

  tail = before.common_suffix(after[caret..]).size
  (removed, added) = (before[..before.size - tail], after[..after.size - tail])
  head = removed.common_prefix(added).size
  Replacement { span: Span { start: head, end: removed.size }, text: added[head..] }
}

// The replacements have to be in order, and mustn't overlap.
pub fn replace_all(letter: Str, replacements: [Replacement]) -> Text {
  require every replacement in replacements {
    0 <= replacement.span.start <= replacement.span.end <= letter.size
  }

  claim result == replaced(letter, replacements)

  // Whatever no replacement touches is still there, byte for byte, and in its place.
  claim every span: Span {
    if is_untouched(span, replacements) { survives(span, letter, replacements, result) }
  }

  var text = "", done = 0
  for at, replacement in replacements {
    invariant 0 <= done <= letter.size and done == end_of(replacements[..at])
    invariant every position: Int {
      if position >= done { shift(position, replacements[..at]) == text.size - done }
    }

    invariant every span: Span {
      if span.end <= done and is_untouched(span, replacements[..at]) {
        survives(span, letter, replacements[..at], text)
      }
    }

    text.add(letter[done..replacement.span.start])
    text.add(replacement.text)
    done = replacement.span.end
  }

  text + letter[done..]
}

pub spec fn Replacement.fits(self, letter: [u8]) -> Bool {
  0 <= @span.start <= @span.end <= letter.size
}

// The letter with each replacement's text in place of its span, and nothing else changed.
pub spec fn replaced(letter: [u8], changes: [Replacement]) -> [u8] {
  replaced_so_far(letter, changes) + between(letter, end_of(changes), letter.size)
}

spec fn replaced_so_far(letter: [u8], changes: [Replacement]) -> [u8] {
  last = changes.last() else return []
  earlier = changes[..changes.size - 1]
  replaced_so_far(letter, earlier) + between(letter, end_of(earlier), last.span.start) + last.text
}

spec fn end_of(changes: [Replacement]) -> Int { changes.last()?.span.end else 0 }

pub spec fn between(letter: [u8], start: Int, end: Int) -> [u8] {
  if 0 <= start <= end <= letter.size { letter[start..end] } else { [] }
}

pub spec fn is_untouched(span: Span, changes: [Replacement]) -> Bool {
  every change in changes {
    change.span.end <= span.start or span.end <= change.span.start
  }
}

// Whether this stretch of the letter is in `after` too, moved only by the changes before it.
pub spec fn survives(span: Span, letter: [u8], changes: [Replacement], after: [u8]) -> Bool {
  not (0 <= span.start < span.end <= letter.size)
    or appears_at(after, letter[span.start..span.end], span.start + shift(span.start, changes))
}

spec fn shift(position: Int, changes: [Replacement]) -> Int {
  changes.sum(change => if change.span.end <= position {
    change.text.size - (change.span.end - change.span.start)
  } else {
    0
  })
}
