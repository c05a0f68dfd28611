// Rewrites a whole letter in one style, without changing what it says.
import ./entries { Entry }
import ./mentions { Form, Mention }
import ./money { Paise, Scale, Style }
import ./reading { Reading, asides_survive, is_clear_of }
import ./replacements { Replacement, replace_all, replaced }
import ./schedules { Row, Schedule }
import ./spans { Span }
import ./writing { as_scale_word, is_word_for, says, write }

pub type Piece =
  | words(Text)
  | value(Paise)
  // A heading's scale, which is in the values below it.
  | scale
  | dispute(Paise, Paise)
  | schedule(List<RowTerms>)

// All that a total's check goes by.
pub data RowTerms { value: Paise?, is_subtracted: Bool, is_total: Bool }

// What a letter says, whatever its style: the value of each clear amount, every other byte, which
// pairs disagree, and the rows of each schedule.
pub fn substance(letter: Str) -> List<Piece> {
  reading = Reading(letter)
  var styled = List<(Span, Piece)>()
  for mention in in_order(reading, (_, _) => true) {
    if mention.meaning is :sure(value) { styled.push((mention.span, :value(value))) }
  }

  for schedule in reading.schedules {
    if schedule.heading is some(heading) and not schedule.holds.any(hold => hold.is_obstacle()) {
      styled.push((heading.word.span, :scale))
    }
  }

  var pieces = List<Piece>(), done = 0
  for (span, piece) in styled.sorted_by(each => each.0.start) {
    pieces.push(:words(letter[done..span.start]))
    pieces.push(piece)
    done = span.end
  }

  pieces.push(:words(letter[done..]))
  for entry in reading.entries {
    if entry.verdict() is :disputed(one, other) { pieces.push(:dispute(one, other)) }
  }

  for schedule in reading.schedules { pieces.push(:schedule(schedule.rows.map(terms_of))) }

  pieces
}

fn terms_of(row: Row) -> RowTerms {
  RowTerms { value: row.value(), is_subtracted: row.is_subtracted, is_total: row.is_total }
}

// New words can run into their neighbors, as "twenty million and five million" would into the
// single amount "two crore and fifty lakh". So the result is read again, and any such amount stays
// as it was.
pub fn restyle(letter: Str, style: Style) -> Text {
  claim substance(result) == substance(letter)

  // Every number is rewritten, unless the letter would then read differently.
  spec in_full = replace_all(letter, rewrites(Reading(letter), style))
  claim if substance(in_full) == substance(letter) { result == in_full }

  // Only clear amounts and counts change, each to text in which a plain reader finds its value,
  // and the scales of their headings.
  claim any changes: List<Replacement> { is_restyling(letter, changes, result, style) }

  meant = substance(letter)
  reading = Reading(letter)
  wanted = rewrites(reading, style)
  whole = rewritten(letter, wanted, style)
  if substance(whole) == meant { return whole }

  // Reading a paragraph again is quick, but a label can tie its amount to the paragraph before.
  wholes = reading.scaled_headings().map(heading => heading.reach)
  by_paragraph =
    rewritten(letter, harmless(letter, paragraphs(letter, wholes), wholes, wanted), style)
  if substance(by_paragraph) == meant { return by_paragraph }
  careful = rewritten(
    letter,
    harmless(letter, [Span { start: 0, end: letter.size }], wholes, wanted),
    style,
  )
  prove is_restyling(letter, [], letter, style)
  if substance(careful) == meant { careful } else { letter }
}

fn rewritten(letter: Str, changes: [Replacement], style: Style) -> Text {
  proved require every change in changes { is_rewrite(change, Reading(letter), style) }
  claim result == replace_all(letter, changes)
  claim is_restyling(letter, changes, result, style)

  replace_all(letter, changes)
}

spec fn is_restyling(letter: Str, changes: [Replacement], after: [u8], style: Style) -> Bool {
  after == replaced(letter, changes)
    and asides_survive(letter, changes, after)
    and every change in changes { is_rewrite(change, Reading(letter), style) }
}

spec fn is_rewrite(change: Replacement, reading: Reading, style: Style) -> Bool {
  is_number = any mention: Mention {
    lists(reading, mention)
      and restates(change, mention, style)
      and not is_already_in(mention, style)
  }

  is_scale = any schedule in reading.schedules { renames(change, schedule, style) }
  is_clear_of(change.span, reading.asides)
    and not is_held(change.span, reading, style)
    and (is_number or is_scale)
}

// The new word is for the same scale that the heading's figures are rewritten in, and no number
// that could be under it is left in the old one.
spec fn renames(change: Replacement, schedule: Schedule, style: Style) -> Bool {
  schedule.heading is some(heading)
    and change.span == heading.word.span
    and is_word_for(change.text, heading.word.scale.restyled(style))
    and schedule.holds.is_empty()
}

// Such a number is never rewritten, whatever its decimals. Under a lakh, both styles are the same.
spec fn is_already_in(mention: Mention, style: Style) -> Bool {
  is_small = mention.shape.scale is none and mention.meaning is :sure(value) and value < 1_00_000_00
  mention.style == style or mention.style is none and is_small
}

spec fn is_held(span: Span, reading: Reading, style: Style) -> Bool {
  any hold in reading.holds() {
    needs_new_scale = hold.scale.style is some(own) and own != style
    hold.reach.overlaps(span) and (hold.cause is not :stray(_) or needs_new_scale)
  }
}

spec fn lists(reading: Reading, mention: Mention) -> Bool {
  reading.counts.has(mention) or any entry in reading.entries { entry.has(mention) }
}

spec fn restates(change: Replacement, mention: Mention, style: Style) -> Bool {
  change.span == mention.span
    and mention.meaning is :sure(value)
    and says(change.text, value, mention.shape.restyled(style), style)
}

// A blank line inside one of `wholes` doesn't end a paragraph.
fn paragraphs(letter: Str, wholes: [Span]) -> List<Span> {
  var spans = List<Span>(), start = 0, next = 0
  for paragraph in letter.split_text("\n\n") {
    end = next + paragraph.size
    next = end + "\n\n".size
    if wholes.any(whole => whole.start < end < whole.end) { continue }
    spans.push(Span { start, end })
    start = next
  }

  spans
}

// Keeps the rewrites after which their part still says the same. Few fail, so they're tried in
// batches, from the end, and a batch that fails is halved. Those in one of `wholes`, which are a
// heading and its rows, are kept or left together.
fn harmless(
  letter: Str,
  parts: [Span],
  wholes: [Span],
  wanted: [Replacement],
) -> List<Replacement> {
  claim every change in result { wanted.has(change) }

  var kept = List<Replacement>()
  for part in reverse parts {
    var text = Text(part.of_text(letter))
    meant = substance(text)
    var untried = wanted.filter(change => part.contains(change.span))
    var size = untried.size
    while not untried.is_empty() {
      invariant every change in kept { wanted.has(change) }
      invariant every change in untried { wanted.has(change) }

      start = batch_start(untried, max(0, untried.size - size), wholes)
      attempt = replace_all(text, untried[start..].map(change => within(part, change)))
      if substance(attempt) == meant {
        text = attempt
        kept.append(untried[start..].reversed())
        untried.truncate(start)
        size *= 2
      } else if min(size, untried.size - start) > 1 {
        size = min(size, untried.size - start) / 2
      } else {
        untried.truncate(start)
      }
    }
  }

  kept.reversed()
}

fn batch_start(changes: [Replacement], at: Int, wholes: [Span]) -> Int {
  proved require 0 <= at < changes.size
  claim 0 <= result <= changes.size

  whole = wholes.first_where(span => span.contains(changes[at].span)) else return at
  changes.partition_point(change => change.span.start < whole.start)
}

// The same change, counted from the start of its part.
fn within(part: Span, change: Replacement) -> Replacement {
  span = Span { start: change.span.start - part.start, end: change.span.end - part.start }
  Replacement { ..change, span }
}

// A replacement for each number and heading that isn't in this style yet.
pub fn rewrites(reading: Reading, style: Style) -> List<Replacement> {
  claim every change in result { is_rewrite(change, reading, style) }
  claim misses_none(result, reading, style)

  held = reading.held_in(style)
  words = reading.schedules
    .filter_map(schedule => heading_rewrite(schedule, style))
    .filter(change => not held.any(stretch => stretch.overlaps(change.span)))
    .filter(change => not reading.asides.any(aside => aside.span.overlaps(change.span)))
  (number_rewrites(reading, style) + words).sorted_by(change => change.span.start)
}

fn heading_rewrite(schedule: Schedule, style: Style) -> Replacement? {
  claim if result is some(change) { renames(change, schedule, style) }

  word = (try schedule.heading).word
  scale = word.scale.restyled(style)
  if not schedule.holds.is_empty() or scale == word.scale { return none }
  Replacement { span: word.span, text: as_scale_word(scale, word.casing, word.is_plural) }
}

pub fn number_rewrites(reading: Reading, style: Style) -> List<Replacement> {
  claim every change in result { is_rewrite(change, reading, style) }
  claim misses_none(result, reading, style)

  held = reading.held_in(style)
  in_order(reading, (entry, form) => not is_in_both_styles(entry, form))
    .filter(mention => not held.any(stretch => stretch.overlaps(mention.span)))
    .filter_map(mention => rewrite(mention, style))
}

// Where the numbers are that the switch would rewrite, if nothing held it back.
pub fn out_of_style(reading: Reading, style: Style) -> List<Span> {
  in_order(reading, (entry, form) => not is_in_both_styles(entry, form))
    .filter_map(mention => rewrite(mention, style)?.span)
}

// No number that shows the other style is missed, but for one amount's short forms in two styles,
// and those in a schedule that has to stay as written.
spec fn misses_none(changes: [Replacement], reading: Reading, style: Style) -> Bool {
  (every count in reading.counts {
    is_covered(count, changes, style) or is_held(count.span, reading, style)
  })
    and every entry in reading.entries {
      every form in entry.forms {
        is_covered(form, changes, style)
          or is_held(form.span, reading, style)
          or any other in entry.forms {
            (form.shape.form, other.shape.form) == (Form.short_form, Form.short_form)
              and form.style != other.style
          }
      }
    }
}

spec fn is_covered(mention: Mention, changes: [Replacement], style: Style) -> Bool {
  not is_out_of_style(mention, style) or any change in changes { change.span == mention.span }
}

spec fn is_out_of_style(mention: Mention, style: Style) -> Bool {
  mention.meaning is :sure(_) and mention.style is some(own) and own != style
}

fn rewrite(mention: Mention, style: Style) -> Replacement? {
  claim if result is some(change) {
    restates(change, mention, style) and not is_already_in(mention, style)
  } else {
    not is_out_of_style(mention, style)
  }

  :sure(value) = mention.meaning else return none

  // A large amount that shows neither style is lacking its commas. Digits with no currency could be
  // a reference after all, so they don't get any, and nor does "INR20270108".
  is_like_a_code = mention.shape.lead is "INR" | "RS" and mention.shape.tail.is_empty()
  is_bare =
    mention.shape.form == :figures and (not mention.shape.names_currency() or is_like_a_code)
  is_in_style = if mention.style is some(own) {
    own == style
  } else if mention.shape.scale?.style is not none {
    // Its commas are of one style, and its heading of the other.
    false
  } else {
    is_bare or value < Scale.lakh.paise()
  }

  if is_in_style {
    none
  } else {
    Replacement { span: mention.span, text: write(value, mention.shape.restyled(style), style) }
  }
}

// "₹2.5 crore (₹25 million)" already serves both readers.
fn is_in_both_styles(entry: Entry, form: Mention) -> Bool {
  form.shape.form == :short_form
    and entry.forms.any(other => other.shape.form == :short_form and other.style != form.style)
}

fn in_order(reading: Reading, includes: fn(Entry, Mention) -> Bool) -> List<Mention> {
  claim every mention in result {
    lists(reading, mention) and is_clear_of(mention.span, reading.asides)
  }

  claim every count in reading.counts { result.has(count) }
  claim every entry in reading.entries {
    every form in entry.forms { result.has(form) or not includes(entry, form) }
  }

  var numbers = reading.counts
  for entry in reading.entries {
    numbers.append(entry.forms.filter(form => includes(entry, form)))
  }

  numbers.sorted_by(mention => mention.span.start)
}
