// A letter as it's being typed. While one form of an amount is edited, its other forms follow it.
import ./entries { Entry }
import ./mentions { Mention }
import ./money { Paise, Scale, Style }
import ./numerals { grouped }
import ./plain_reading { has_commas_of }
import ./reading { Reading, is_clear_of }
import ./replacements { Replacement, between, difference }
import ./spans { Span }
import ./writing { says, write }

// Half-typed words can't be read, so the amount has to be remembered from one key to the next.
type Link {
  edited: Span,
  // The scale that its heading gave the edited form when the editing began.
  scale: Scale?,
  partners: List<Partner>,
  // Commas that someone types are theirs, so they're checked and not silently moved.
  has_typed_comma: Bool = false,
}

type Partner {
  span: Span,
  // The partner before the editing began. It goes back to this whenever the edited form has no
  // value, or else deleting "Twelve Lakh" a letter at a time would leave a figure of ₹12.
  original: Mention,
  original_text: Text,
  style: Style?,
}

pub type Draft {
  pub readonly text: Text,
  pub readonly caret: Int,
  // What has been typed since the caret last jumped.
  fresh: Span? = none,
  // Whether those keys have deleted from an amount that had a question.
  is_mending: Bool = false,
  link: Link? = none,
}
  claim if @link is some(link) { link.has_forms_apart() }

// The forms never touch, so what follows can't overwrite what's being typed.
spec fn Link.has_forms_apart(self) -> Bool {
  @edited.start <= @edited.end and every later, partner in @partners {
    partner.span.start <= partner.span.end
      and (@edited.end < partner.span.start or partner.span.end < @edited.start)
      and every earlier in 0..later { @partners[earlier].span.end < partner.span.start }
  }
}

// What the browser says of one change. `text` is the whole letter, and `kind` is its inputType.
pub data Input { text: Str, caret: Int, kind: Str, added: Str, is_composing: Bool }

// A phone's keyboard reports a paste from its own clipboard as typing, but of several words at
// once.
pub fn Input.is_key(self) -> Bool {
  not @kind.starts_with("insertFrom") and @added.words().list().size <= 1
}

pub fn Draft.new(text: Str, caret: Int = 0) -> Draft {
  claim result.text == text and not result.is_following()

  Draft { text, caret }
}

pub spec fn Draft.is_following(self) -> Bool { @link is not none }

spec fn Draft.text_of(self, partner: Partner) -> [u8] {
  between(@text, partner.span.start, partner.span.end)
}

// Whether the same forms are being kept in step, and none has changed but the one at `changed`.
spec fn Draft.has_partners_of(self, before: Draft, changed: Span?) -> Bool {
  now = @link else return before.link is none
  was = before.link else return false
  now.partners.size == was.partners.size and every at, partner in was.partners {
    now.partners[at] == Partner { ..partner, span: now.partners[at].span }
      and (changed == partner.span or @text_of(now.partners[at]) == before.text_of(partner))
  }
}

// Whether this is a form that has changed to keep in step.
pub fn Draft.has_followed(self, span: Span) -> Bool {
  link = @link else return false
  link.partners.any(
    partner => partner.span == span and span.of_text(@text) != partner.original_text
  )
}

// Whether this key carries on from the last one.
pub fn Draft.is_continued_by(self, text: Str, caret: Int) -> Bool {
  @fresh is not none and difference(@text, text, caret).span.touches(@caret)
}

pub fn Draft.take_input(edit self, input: Input, style: Style) {
  // What's pasted or dropped goes in as it is, to be asked about, and no form follows it later.
  claim if input.kind is "insertFromPaste" | "insertFromDrop" {
    @text == input.text and not @is_following()
  }

  if not input.is_key() {
    self = Draft(input.text, input.caret)
    return
  }

  @take_key(input.text, input.caret, style)

  // Changing the text under a phone's keyboard would break its word, so the pair waits for its end.
  if not input.is_composing { @follow(style) }
}

// Takes in the text after one key. Call `follow` next, once any input method has finished its word.
pub fn Draft.take_key(edit self, text: Str, caret: Int, style: Style) {
  // The letter is as it was typed, except that the commas of one amount may have moved.
  claim has_only_commas_moved(text, @text)

  // What `follow` will replace is still the other forms, as they were written or last followed.
  claim if @link is some(link) {
    @has_partners_of(old self, changed: none)
      or every partner in link.partners { @text_of(partner) == partner.original_text }
  }

  change = difference(@text, text, caret)
  fresh = if @is_continued_by(text, caret) { @fresh } else { none }
  changes_digits = (change.text + change.span.of_text(@text)).bytes.any(byte => byte.is_digit())
  @link = @link_for(change.span, fresh)
  @is_mending = fresh is not none and @is_mending or @link is none and @is_questioned(change.span)
  start = min(fresh?.start else change.span.start, change.span.start)
  @fresh = Span { start, end: change.span.end }
  @apply(change)
  @caret = caret
  if edit @link is some(link) and change.text.has(',') { link.has_typed_comma = true }
  if changes_digits { @regroup(style) }
}

pub fn Draft.follow(edit self, style: Style) {
  claim if not (old self).is_following() { @text == old @text }

  // Only the other forms change.
  claim if old @link is some(was) {
    @link is some(now) and any changes: List<Replacement> {
      (old self).would_catch_up(was, changes, style)
        and @text == spliced(old @text, changes)
        and now.partners.size == changes.size
        and every at, change in changes { @text_of(now.partners[at]) == change.text }
    }
  }

  link = @link else return
  changes = @catch_up(link, style)
  for at in reverse 0..changes.size {
    invariant @text == spliced(old @text, changes[at..])
    invariant @link is some(now)
      and now.partners.size == changes.size
      and every each, change in changes {
        if each < at {
          now.partners[each].span == change.span
        } else {
          @text_of(now.partners[each]) == change.text
        }
      }

    @apply(changes[at])
  }
}

// What each partner should now say.
fn Draft.catch_up(self, link: Link, style: Style) -> List<Replacement> {
  claim @would_catch_up(link, result, style)

  reading = Reading(@text)
  edited = @edited_mention(link, reading)?.value()
  link.partners.map(partner => {
    // The keys may have made it something else, as "USD" after a figure does to its words.
    is_set_aside =
      reading.asides.any(aside => aside.kind != :count and aside.span.overlaps(partner.span))
    text = match edited {
      _ if is_set_aside => Text(partner.span.of_text(@text))
      some(value) if value != partner.original.value() =>
        write(value, partner.original.shape, partner.style else style)
      else => partner.original_text
    }

    Replacement { span: partner.span, text }
  })
}

// Each partner follows, unless it's now a reference, a date or another currency.
spec fn Draft.would_catch_up(self, link: Link, changes: [Replacement], style: Style) -> Bool {
  edited = @edited_mention(link, Reading(@text))
  changes.size == link.partners.size and every at, partner in link.partners {
    changes[at].span == partner.span
      and if is_clear_of(partner.span, Reading(@text).asides) {
        follows(changes[at].text, edited?.value(), partner, style)
      } else {
        changes[at].text == @text_of(partner)
      }
  }
}

// A partner says the edited form's new value. If there's none, it's as it was to begin with.
spec fn follows(text: [u8], edited: Paise?, partner: Partner, style: Style) -> Bool {
  if edited is some(value) and partner.original.value() != value {
    says(text, value, partner.original.shape, partner.style else style)
  } else {
    text == partner.original_text
  }
}

// The letter with these changes made in it, from the last to the first.
spec fn spliced(letter: [u8], changes: [Replacement]) -> [u8] {
  change = changes.first() else return letter
  rest = spliced(letter, changes[1..])
  between(rest, 0, change.span.start) + change.text + between(rest, change.span.end, rest.size)
}

spec fn is_spliced(before: [u8], span: Span, text: [u8], after: [u8]) -> Bool {
  0 <= span.start <= span.end <= before.size
    and after == before[..span.start] + text + before[span.end..]
}

spec fn has_only_commas_moved(typed: Str, after: [u8]) -> Bool {
  after == typed or any change: Replacement {
    is_spliced(typed, change.span, change.text, after)
      and is_clear_of(change.span, Reading(typed).asides)
      and is_regrouping(between(typed, change.span.start, change.span.end), change.text)
  }
}

spec fn is_regrouping(before: [u8], after: [u8]) -> Bool {
  after.filter(byte => byte != ',') == before.filter(byte => byte != ',')
    and any style: Style { has_commas_of(after, style) }
}

spec fn Link.joins_an_amount_in(self, letter: Str) -> Bool {
  @has_forms_apart() and any entry in Reading(letter).entries {
    entry.verdict() is :agreed(_)
      and any at in 0..entry.forms.size { @is_made_from(entry, at, letter) }
  }
}

// The form at `at` is the edited one, and all of the others are its partners.
spec fn Link.is_made_from(self, entry: Entry, at: Int, letter: Str) -> Bool {
  @edited == entry.forms[at].span
    and @partners.size == entry.forms.size - 1
    and every index, partner in @partners {
      partner.original == entry.forms[if index < at { index } else { index + 1 }]
        and partner.span == partner.original.span
        and partner.original_text == between(letter, partner.span.start, partner.span.end)
    }
}

fn Draft.link_for(self, changed: Span, fresh: Span?) -> Link? {
  // Following only starts with a key in one form of an amount whose forms agree.
  claim if result is some(link) {
    link.edited.contains(changed) and (result == @link or link.joins_an_amount_in(@text))
  }

  current = if @link is some(link) and link.edited.contains(changed) { @link } else { none }
  if current is not none and fresh is not none { return current }
  link = @new_link(changed) else {
    // After the caret jumps, an old link lasts only to let a half-typed amount be finished.
    return if @edited_mention(try current, Reading(@text))?.value() is none {
      current
    } else {
      none
    }
  }

  // A form that's being filled in or mended may agree in passing, as "(₹500" does on its way to
  // "(₹5000)". That mustn't overwrite the form that was meant.
  is_unfinished = fresh is some(typed) and (@is_mending or typed.overlaps(link.edited))
  if is_unfinished { none } else { link }
}

fn Draft.is_questioned(self, removed: Span) -> Bool {
  removed.size() > 0
    and Reading(@text).entries
      .any(entry => entry.value() is none and entry.span().overlaps(removed))
}

fn Draft.new_link(self, changed: Span) -> Link? {
  claim if result is some(link) {
    link.edited.contains(changed) and link.joins_an_amount_in(@text)
  }

  for entry in Reading(@text).entries {
    if entry.verdict() is not :agreed(_) { continue }
    at = entry.forms.find_where(form => form.span.contains(changed)) else continue
    if have_gaps(entry.forms) { return Link(entry, at, @text) }
  }

  none
}

// With nothing between two forms, a key at their border would belong to both.
fn have_gaps(forms: [Mention]) -> Bool {
  every later, form in forms {
    every earlier in 0..later { forms[earlier].span.end < form.span.start }
  }
}

fn Link.new(entry: Entry, at: Int, letter: Str) -> Link {
  proved require 0 <= at < entry.forms.size and entry.has_forms_in_order()
  proved require have_gaps(entry.forms)
  claim result.is_made_from(entry, at, letter) and result.has_forms_apart()

  edited = entry.forms[at]
  partners = List.filled_by(entry.forms.size - 1, index => {
    form = entry.forms[if index < at { index } else { index + 1 }]
    Partner {
      span: form.span,
      original: form,
      original_text: form.span.of_text(letter),
      style: form.style else edited.style,
    }
  })

  Link { edited: edited.span, scale: edited.shape.scale, partners }
}

// This is none if the edited form has been cut in two, has given way to some other amount, or is a
// figure that has left its heading's scale.
fn Draft.edited_mention(self, link: Link, reading: Reading) -> Mention? {
  claim if result is some(found) {
    found.span.overlaps(link.edited) and is_clear_of(found.span, reading.asides)
  }

  numbers = numbers_in(reading, link.edited)
  mention = try numbers.first()
  is_cut = max(mention.span.end, @caret) < link.edited.end
  is_displaced = link.partners.any(partner => if link.edited.start < partner.span.start {
    numbers.size > 1
  } else {
    mention.span.start > link.edited.start
      and not reading.entries.any(entry => entry.forms[1..].has(mention))
  })

  is_rescaled = mention.shape.form == :figures and mention.shape.scale != link.scale
  if is_cut or is_displaced or is_rescaled { none } else { mention }
}

fn numbers_in(reading: Reading, span: Span) -> List<Mention> {
  claim every number in result {
    number.span.overlaps(span) and is_clear_of(number.span, reading.asides)
  }

  amounts = reading.entries.flat_map(entry => entry.forms).filter(form => form.span.overlaps(span))
  if amounts.is_empty() {
    reading.maybes.filter(number => number.span.overlaps(span))
  } else {
    amounts
  }
}

// Moves the edited figure's commas as its digits come and go.
fn Draft.regroup(edit self, style: Style) {
  claim has_only_commas_moved(old @text, @text)
  claim @has_partners_of(old self, changed: none)

  link = @link else return
  figure = @edited_mention(link, Reading(@text)) else return
  if figure.shape.form != :figures or figure.value() is none or link.has_typed_comma { return }
  span = whole_rupees(figure, @text)
  if not span.touches(@caret) or not link.edited.contains(span) { return }

  // Digits typed in front of a figure that has no currency may be the start of something else.
  is_in_front = @fresh?.start == span.start and @text.get(@caret) is some('0'..='9')
  if is_in_front and figure.shape.lead.is_empty() { return }

  own_style = link.partners.first()?.style else style
  (text, caret) = regrouped(span.of_text(@text), @caret - span.start, own_style)
  @apply(Replacement { span, text })
  @caret = span.start + caret
}

const digits_and_commas = ascii_set("0123456789,")

fn whole_rupees(figure: Mention, letter: Str) -> Span {
  start = figure.span.start + figure.shape.lead.size
  Span { start, end: min(letter.bytes.skip(start, digits_and_commas), figure.span.end) }
}

// The caret stays after the same digit.
fn regrouped(figure: Str, caret: Int, style: Style) -> (Text, Int) {
  proved require every byte in figure.bytes { byte < 128 }
  claim is_regrouping(figure, result.0)

  bytes = grouped(figure.bytes.filter(byte => byte != ','), style)
  text = bytes.utf8_lossy()
  var digits_left = figure.bytes[..caret].count(byte => byte != ','), at = 0
  while digits_left > 0 {
    if text[at] != ',' { digits_left -= 1 }
    at += 1
  }

  (text, at)
}

fn Draft.apply(edit self, change: Replacement) {
  proved require if @link is some(link) {
    link.edited.contains(change.span) or link.partners.any(partner => partner.span == change.span)
  }

  claim is_spliced(old @text, change.span, change.text, @text)

  // The link keeps hold of the other forms, whichever form has changed.
  claim @has_partners_of(old self, changed: change.span)
  claim if old @link is some(was) and @link is some(now) {
    every at, partner in was.partners {
      (partner.span != change.span or @text_of(now.partners[at]) == change.text)
        and (partner.span.end >= change.span.start or now.partners[at].span == partner.span)
    }
  }

  @text = change.applied_to(@text)
  if @caret >= change.span.end { @caret += change.growth() }
  @fresh = @fresh.map(span => change.moved(span))
  if edit @link is some(link) {
    link.edited = change.moved(link.edited)
    link.partners =
      link.partners.map(partner => Partner { ..partner, span: change.moved(partner.span) })
  }
}
