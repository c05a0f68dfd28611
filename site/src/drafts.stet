// A letter as it's being typed. While one half of a pair is edited, the other half follows it.
import ./mentions { Mention }
import ./money { Paise, Style }
import ./numerals { grouped }
import ./plain_reading { has_commas_of }
import ./reading { Reading, is_clear_of }
import ./replacements { Replacement, between, difference }
import ./spans { Span }
import ./writing { says, write }

// Half-typed words can't be read, so the pair has to be remembered from one key to the next.
type Link {
  edited: Span,
  partner: Span,
  // The partner before the editing began. It goes back to this whenever the edited half has no
  // value, or else deleting "Twelve Lakh" a letter at a time would leave a figure of ₹12.
  original: Mention,
  original_text: Text,
  style: Style?,
  // Commas that someone types are theirs, so they're checked and not silently moved.
  has_typed_comma: Bool = false,
}

pub type Draft {
  pub readonly text: Text,
  pub readonly caret: Int,
  // What has been typed since the caret last jumped.
  fresh: Span? = none,
  // Whether those keys have deleted from an amount that had a question.
  is_mending: Bool = false,
  link: Link? = none,
}
  // The halves never touch, so what follows can't overwrite what's being typed.
  claim if @link is some(link) {
    link.edited.start <= link.edited.end < link.partner.start <= link.partner.end
      or link.partner.start <= link.partner.end < link.edited.start <= link.edited.end
  }

// What the browser says of one change. `text` is the whole letter, and `kind` is its inputType.
pub data Input { text: Str, caret: Int, kind: Str, added: Str, is_composing: Bool }

// A phone's keyboard reports a paste from its own clipboard as typing, but of several words at
// once.
pub fn Input.is_key(self) -> Bool {
  not @kind.starts_with("insertFrom") and @added.words().list().size <= 1
}

pub fn Draft.new(text: Str, caret: Int = 0) -> Draft {
  claim result.text == text and not result.is_following()

  Draft { text, caret }
}

pub spec fn Draft.is_following(self) -> Bool { @link is not none }

spec fn Draft.other_half(self) -> [u8] {
  link = @link else return []
  between(@text, link.partner.start, link.partner.end)
}

// The half that's being kept in step, if any.
pub fn Draft.follower(self) -> Span? {
  link = try @link
  if link.partner.of_text(@text) == link.original_text { none } else { link.partner }
}

// Whether this key carries on from the last one.
pub fn Draft.is_continued_by(self, text: Str, caret: Int) -> Bool {
  @fresh is not none and difference(@text, text, caret).span.touches(@caret)
}

pub fn Draft.take_input(edit self, input: Input, style: Style) {
  // What's pasted or dropped goes in as it is, to be asked about, and no half follows it later.
  claim if input.kind is "insertFromPaste" | "insertFromDrop" {
    @text == input.text and not @is_following()
  }

  if not input.is_key() {
    self = Draft(input.text, input.caret)
    return
  }

  @take_key(input.text, input.caret, style)

  // Changing the text under a phone's keyboard would break its word, so the pair waits for its end.
  if not input.is_composing { @follow(style) }
}

// Takes in the text after one key. Call `follow` next, once any input method has finished its word.
pub fn Draft.take_key(edit self, text: Str, caret: Int, style: Style) {
  // The letter is as it was typed, except that the commas of one amount may have moved.
  claim has_only_commas_moved(text, @text)

  // What `follow` will replace is still the other half, as it was written or as it last followed.
  claim if @link is some(link) {
    @other_half() == link.original_text
      or (old self).is_following() and @other_half() == (old self).other_half()
  }

  change = difference(@text, text, caret)
  fresh = if @is_continued_by(text, caret) { @fresh } else { none }
  changes_digits = (change.text + change.span.of_text(@text)).bytes.any(byte => byte.is_digit())
  @link = @link_for(change.span, fresh)
  @is_mending = fresh is not none and @is_mending or @link is none and @is_questioned(change.span)
  start = min(fresh?.start else change.span.start, change.span.start)
  @fresh = Span { start, end: change.span.end }
  @apply(change)
  @caret = caret
  if edit @link is some(link) and change.text.has(',') { link.has_typed_comma = true }
  if changes_digits { @regroup(style) }
}

pub fn Draft.follow(edit self, style: Style) {
  claim if not (old self).is_following() { @text == old @text }

  // Only the other half changes, and not if it's now a reference, a date or another currency.
  claim if old @link is some(link) {
    if is_clear_of(link.partner, Reading(old @text).asides) {
      edited = (old self).edited_mention(link, Reading(old @text))
      any half: Text {
        is_spliced(old @text, link.partner, half, @text)
          and @other_half() == half
          and follows(half, edited?.value(), link, style)
      }
    } else {
      @text == old @text
    }
  }

  link = @link else return
  reading = Reading(@text)

  // The keys may have made it something else, as "USD" after a figure does to its words.
  if reading.asides.any(aside => aside.kind != :count and aside.span.overlaps(link.partner)) {
    return
  }

  text = match @edited_mention(link, reading)?.value() {
    some(value) if value != link.original.value() =>
      write(value, link.original.shape, link.style else style)
    else => link.original_text
  }

  @apply(Replacement { span: link.partner, text })
}

// The other half says the edited one's new value. If there's none, it's as it was to begin with.
spec fn follows(half: [u8], edited: Paise?, link: Link, style: Style) -> Bool {
  if edited is some(value) and link.original.value() != value {
    says(half, value, link.original.shape, link.style else style)
  } else {
    half == link.original_text
  }
}

spec fn is_spliced(before: [u8], span: Span, text: [u8], after: [u8]) -> Bool {
  0 <= span.start <= span.end <= before.size
    and after == before[..span.start] + text + before[span.end..]
}

spec fn has_only_commas_moved(typed: Str, after: [u8]) -> Bool {
  after == typed or any change: Replacement {
    is_spliced(typed, change.span, change.text, after)
      and is_clear_of(change.span, Reading(typed).asides)
      and is_regrouping(between(typed, change.span.start, change.span.end), change.text)
  }
}

spec fn is_regrouping(before: [u8], after: [u8]) -> Bool {
  after.filter(byte => byte != ',') == before.filter(byte => byte != ',')
    and any style: Style { has_commas_of(after, style) }
}

spec fn Link.joins_a_pair_in(self, letter: Str) -> Bool {
  @original_text == between(letter, @partner.start, @partner.end)
    and @original.span == @partner
    and (@edited.end < @partner.start or @partner.end < @edited.start)
    and any entry in Reading(letter).entries {
      entry.verdict() is :agreed(_)
        and entry.others is [second]
        and (entry.first == @original and second.span == @edited
          or second == @original and entry.first.span == @edited)
    }
}

fn Draft.link_for(self, changed: Span, fresh: Span?) -> Link? {
  // Following only starts with a key in one half of a pair that agrees.
  claim if result is some(link) {
    link.edited.contains(changed) and (result == @link or link.joins_a_pair_in(@text))
  }

  current = if @link is some(link) and link.edited.contains(changed) { @link } else { none }
  if current is not none and fresh is not none { return current }
  link = @new_link(changed) else {
    // After the caret jumps, an old link lasts only to let a half-typed amount be finished.
    return if @edited_mention(try current, Reading(@text))?.value() is none {
      current
    } else {
      none
    }
  }

  // A half that's being filled in or mended may agree in passing, as "(₹500" does on its way to
  // "(₹5000)". That mustn't overwrite the half that was meant.
  is_unfinished = fresh is some(typed) and (@is_mending or typed.overlaps(link.edited))
  if is_unfinished { none } else { link }
}

fn Draft.is_questioned(self, removed: Span) -> Bool {
  removed.size() > 0
    and Reading(@text).entries
      .any(entry => entry.value() is none and entry.span().overlaps(removed))
}

fn Draft.new_link(self, changed: Span) -> Link? {
  claim if result is some(link) {
    link.edited.contains(changed) and link.joins_a_pair_in(@text)
  }

  for entry in Reading(@text).entries {
    [second] = entry.others else continue
    (edited, partner) = if second.span.contains(changed) {
      (second, entry.first)
    } else {
      (entry.first, second)
    }

    // With nothing between the halves, a key at their border would belong to both.
    is_apart = entry.first.span.end < second.span.start
    if is_apart and edited.span.contains(changed) and entry.verdict() is :agreed(_) {
      return Link {
        edited: edited.span,
        partner: partner.span,
        original: partner,
        original_text: partner.span.of_text(@text),
        style: partner.style else edited.style,
      }
    }
  }

  none
}

// This is none if the edited half has been cut in two, or has given way to some other amount.
fn Draft.edited_mention(self, link: Link, reading: Reading) -> Mention? {
  claim if result is some(found) {
    found.span.overlaps(link.edited) and is_clear_of(found.span, reading.asides)
  }

  numbers = numbers_in(reading, link.edited)
  mention = try numbers.first()
  is_cut = max(mention.span.end, @caret) < link.edited.end
  is_displaced = if link.edited.start < link.partner.start {
    numbers.size > 1
  } else {
    mention.span.start > link.edited.start
      and not reading.entries.any(entry => entry.others.has(mention))
  }

  if is_cut or is_displaced { none } else { mention }
}

fn numbers_in(reading: Reading, span: Span) -> List<Mention> {
  claim every number in result {
    number.span.overlaps(span) and is_clear_of(number.span, reading.asides)
  }

  amounts =
    reading.entries.flat_map(entry => entry.forms()).filter(half => half.span.overlaps(span))
  if amounts.is_empty() {
    reading.maybes.filter(number => number.span.overlaps(span))
  } else {
    amounts
  }
}

// Moves the edited figure's commas as its digits come and go.
fn Draft.regroup(edit self, style: Style) {
  claim has_only_commas_moved(old @text, @text)
  claim @other_half() == (old self).other_half()
    and @link?.original_text == (old @link)?.original_text

  link = @link else return
  figure = @edited_mention(link, Reading(@text)) else return
  if figure.shape.form != :figures or figure.value() is none or link.has_typed_comma { return }
  span = whole_rupees(figure, @text)
  if not span.touches(@caret) or not link.edited.contains(span) { return }

  // Digits typed in front of a figure that has no currency may be the start of something else.
  is_in_front = @fresh?.start == span.start and @text.get(@caret) is some('0'..='9')
  if is_in_front and figure.shape.lead.is_empty() { return }

  (text, caret) = regrouped(span.of_text(@text), @caret - span.start, link.style else style)
  @apply(Replacement { span, text })
  @caret = span.start + caret
}

const digits_and_commas = ascii_set("0123456789,")

fn whole_rupees(figure: Mention, letter: Str) -> Span {
  start = figure.span.start + figure.shape.lead.size
  Span { start, end: min(letter.bytes.skip(start, digits_and_commas), figure.span.end) }
}

// The caret stays after the same digit.
fn regrouped(figure: Str, caret: Int, style: Style) -> (Text, Int) {
  proved require every byte in figure.bytes { byte < 128 }
  claim is_regrouping(figure, result.0)

  bytes = grouped(figure.bytes.filter(byte => byte != ','), style)
  text = bytes.utf8_lossy()
  var digits_left = figure.bytes[..caret].count(byte => byte != ','), at = 0
  while digits_left > 0 {
    if text[at] != ',' { digits_left -= 1 }
    at += 1
  }

  (text, at)
}

fn Draft.apply(edit self, change: Replacement) {
  proved require if @link is some(link) {
    change.span == link.partner or link.edited.contains(change.span)
  }

  claim is_spliced(old @text, change.span, change.text, @text)

  // The link keeps hold of the other half, whichever half has changed.
  claim (@link is none) == (old @link is none)
  claim if old @link is some(was) and @link is some(now) {
    now.original == was.original
      and now.original_text == was.original_text
      and @other_half()
        == (if change.span == was.partner { change.text.bytes } else { (old self).other_half() })
  }

  @text = change.applied_to(@text)
  if @caret >= change.span.end { @caret += change.growth() }
  @fresh = @fresh.map(span => change.moved(span))
  if edit @link is some(link) {
    link.edited = change.moved(link.edited)
    link.partner = change.moved(link.partner)
  }
}
