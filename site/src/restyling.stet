// Rewrites a whole letter in one style, without changing what it says.
import ./entries { Entry }
import ./mentions { Mention }
import ./money { Paise, Scale, Style }
import ./reading { Reading }
import ./replacements { Replacement, replace_all }
import ./writing { write }

pub type Piece = words(Text) | value(Paise)

// What a letter says, whatever its style: the value of each clear amount, and every other byte.
pub fn substance(letter: Str) -> List<Piece> {
  var pieces = List<Piece>(), done = 0
  for mention in in_order(Reading(letter), _ => true) {
    :sure(value) = mention.meaning else continue
    pieces.push(:words(letter[done..mention.span.start]))
    pieces.push(:value(value))
    done = mention.span.end
  }

  pieces + [:words(letter[done..])]
}

// New words can run into their neighbors, as "twenty million and five million" would into the
// single amount "two crore and fifty lakh". So the result is read again, and any such amount stays
// as it was.
pub fn restyle(letter: Str, style: Style) -> Text {
  claim substance(result) == substance(letter)

  meant = substance(letter)
  whole = replace_all(letter, rewrites(Reading(letter), style))
  if substance(whole) == meant { return whole }
  careful =
    letter.split_text("\n\n").map(paragraph => restyle_one_by_one(paragraph, style)).join("\n\n")
  if substance(careful) == meant { careful } else { letter }
}

fn restyle_one_by_one(paragraph: Str, style: Style) -> Text {
  meant = substance(paragraph)
  var text = Text(paragraph)
  for rewrite in reverse rewrites(Reading(paragraph), style) {
    attempt = rewrite.applied_to(text)
    if substance(attempt) == meant { text = attempt }
  }

  text
}

// A replacement for each number that isn't in this style yet.
pub fn rewrites(reading: Reading, style: Style) -> List<Replacement> {
  in_order(reading, entry => not gives_both_styles(entry))
    .filter_map(mention => rewrite(mention, style))
}

fn rewrite(mention: Mention, style: Style) -> Replacement? {
  :sure(value) = mention.meaning else return none

  // A large amount that shows neither style is lacking its commas. Digits with no currency could be
  // a reference after all, so they don't get any.
  is_bare = mention.shape.form == :figures and not mention.shape.names_currency()
  is_in_style = if mention.style is some(own) {
    own == style
  } else {
    is_bare or value < Scale.lakh.paise()
  }

  if is_in_style {
    none
  } else {
    Replacement { span: mention.span, text: write(value, mention.shape, style) }
  }
}

// "₹2.5 crore (₹25 million)" already serves both readers.
fn gives_both_styles(entry: Entry) -> Bool {
  entry.second is some(second)
    and second.shape.form == entry.first.shape.form
    and second.style != entry.first.style
}

fn in_order(reading: Reading, includes: fn(Entry) -> Bool) -> List<Mention> {
  amounts = reading.entries.filter(entry => includes(entry)).flat_map(entry => entry.halves())
  (amounts + reading.counts).sorted_by(mention => mention.span.start)
}
