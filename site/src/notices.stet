// What the page says about the parts of a letter that the switch has left.
import ./holds { Hold }
import ./money { Style }
import ./reading { Reading }
import ./restyling { number_rewrites, out_of_style }
import ./spans { Span }

pub fn notices_after_restyling(letter: Str, reading: Reading, style: Style) -> List<Text> {
  left = number_rewrites(reading, style)
  var notices = List<Text>()

  // A schedule's obstacles share one warning. It also gets one if it failed the switch's check.
  for schedule in reading.schedules {
    heading = schedule.heading else continue
    obstacles = schedule.holds.filter(hold => hold.is_obstacle())
    is_left = left.any(change => heading.reach.contains(change.span))
    if not obstacles.any(hold => hold.applies_in(style)) and not is_left { continue }
    notice = notice_under(heading.span, obstacles, letter)
    if not notices.has(notice) { notices.push(notice) }
  }

  // Any other hold has its own warning, unless it kept nothing from changing.
  unstyled = out_of_style(reading, style)
  for hold in reading.holds() {
    if hold.is_obstacle() { continue }
    is_felt = hold.is_rupees and hold.scale.restyled(style) != hold.scale
      or unstyled.any(span => hold.reach.overlaps(span))
    notice = notice_of(hold, letter)
    if is_felt and not notices.has(notice) { notices.push(notice) }
  }

  // A currency isn't the cure under a heading, where it would take away the scale.
  headings = reading.scaled_headings()
  if left.first_where(change => not headings.any(heading => heading.reach.contains(change.span)))
      is some(change) {
    notices.push(
      "“{change.span.of_text(letter)}” wasn't restyled, since it would then read differently. "
        + "Put “₹” or “Rupees” before it and its neighbors."
    )
  }

  notices
}

fn notice_of(hold: Hold, letter: Str) -> Text {
  if hold.cause != :either_side { return notice_under(hold.source, [hold], letter) }
  "The figures around “{hold.source.of_text(letter)}” weren't restyled, since {reason(hold, letter)}."
}

fn notice_under(heading: Span, holds: [Hold], letter: Str) -> Text {
  reasons = holds.map(hold => reason(hold, letter)).join(". ")
  why = if holds.is_empty() { "it would then read differently" } else { reasons[..] }
  "The schedule under “{heading.of_text(letter)}” wasn't restyled, since {why}."
}

fn reason(hold: Hold, letter: Str) -> Text {
  (number, doubt) = match hold.cause {
    :columns => return "a row has more than one number"
    :open_question => return "one of its figures has an open question"
    :second_scale => return "a scale is named in another place too"
    :stray(number) => (number, "could be in {hold.scale.name} too, but wouldn't be converted")
    :year(number) => (number, "could be a year. If it's an amount, give it a comma")
    :below_total(number) => (number, "is below its last total, and may not be in that scale")
    :date_or_reference(number) =>
      (number, "could be part of a date or a reference. If it's an amount, give it decimals")
    :either_side => {
      return "its scale could belong to either side. "
        + "Put it directly above its own rows, with a blank line before it"
    }
  }

  "“{number.of_text(letter)}” {doubt}"
}
