// Rewrites a whole letter in one style, without changing what it says.
import ./entries { Entry }
import ./mentions { Mention }
import ./money { Paise, Scale, Style }
import ./reading { Reading }
import ./replacements { Replacement, replace_all }
import ./spans { Span }
import ./writing { write }

pub type Piece = words(Text) | value(Paise) | dispute(Paise, Paise)

// What a letter says, whatever its style: the value of each clear amount, every other byte, and
// which pairs disagree.
pub fn substance(letter: Str) -> List<Piece> {
  reading = Reading(letter)
  var pieces = List<Piece>(), done = 0
  for mention in in_order(reading, _ => true) {
    :sure(value) = mention.meaning else continue
    pieces.push(:words(letter[done..mention.span.start]))
    pieces.push(:value(value))
    done = mention.span.end
  }

  pieces.push(:words(letter[done..]))
  for entry in reading.entries {
    if entry.verdict() is :disputed(one, other) { pieces.push(:dispute(one, other)) }
  }

  pieces
}

// New words can run into their neighbors, as "twenty million and five million" would into the
// single amount "two crore and fifty lakh". So the result is read again, and any such amount stays
// as it was.
pub fn restyle(letter: Str, style: Style) -> Text {
  claim substance(result) == substance(letter)

  meant = substance(letter)
  wanted = rewrites(Reading(letter), style)
  whole = replace_all(letter, wanted)
  if substance(whole) == meant { return whole }

  // Reading a paragraph again is quick, but a label can tie its amount to the paragraph before.
  by_paragraph = replace_all(letter, harmless(letter, paragraphs(letter), wanted))
  if substance(by_paragraph) == meant { return by_paragraph }
  careful = replace_all(letter, harmless(letter, [Span { start: 0, end: letter.size }], wanted))
  if substance(careful) == meant { careful } else { letter }
}

fn paragraphs(letter: Str) -> List<Span> {
  var spans = List<Span>(), start = 0
  for paragraph in letter.split_text("\n\n") {
    spans.push(Span { start, end: start + paragraph.size })
    start += paragraph.size + "\n\n".size
  }

  spans
}

// Tries the rewrites one by one, and keeps those after which their part still says the same.
fn harmless(letter: Str, parts: [Span], wanted: [Replacement]) -> List<Replacement> {
  var kept = List<Replacement>()
  for part in reverse parts {
    var text = Text(part.of_text(letter))
    meant = substance(text)
    for change in reverse wanted {
      if not part.contains(change.span) { continue }
      span = Span { start: change.span.start - part.start, end: change.span.end - part.start }
      attempt = Replacement { ..change, span }.applied_to(text)
      if substance(attempt) == meant {
        text = attempt
        kept.push(change)
      }
    }
  }

  kept.reversed()
}

// A replacement for each number that isn't in this style yet.
pub fn rewrites(reading: Reading, style: Style) -> List<Replacement> {
  in_order(reading, entry => not gives_both_styles(entry))
    .filter_map(mention => rewrite(mention, style))
}

fn rewrite(mention: Mention, style: Style) -> Replacement? {
  :sure(value) = mention.meaning else return none

  // A large amount that shows neither style is lacking its commas. Digits with no currency could be
  // a reference after all, so they don't get any.
  is_bare = mention.shape.form == :figures and not mention.shape.names_currency()
  is_in_style = if mention.style is some(own) {
    own == style
  } else {
    is_bare or value < Scale.lakh.paise()
  }

  if is_in_style {
    none
  } else {
    Replacement { span: mention.span, text: write(value, mention.shape, style) }
  }
}

// "₹2.5 crore (₹25 million)" already serves both readers.
fn gives_both_styles(entry: Entry) -> Bool {
  entry.second is some(second)
    and second.shape.form == entry.first.shape.form
    and second.style != entry.first.style
}

fn in_order(reading: Reading, includes: fn(Entry) -> Bool) -> List<Mention> {
  amounts = reading.entries.filter(entry => includes(entry)).flat_map(entry => entry.halves())
  (amounts + reading.counts).sorted_by(mention => mention.span.start)
}
