// What the page says about the parts of a letter that the switch has left.
import ./holds { Hold }
import ./money { Style }
import ./reading { Reading }
import ./restyling { number_rewrites, out_of_style }
import ./scaled_headings { ScaledHeading }

pub fn notices_after_restyling(letter: Str, reading: Reading, style: Style) -> List<Text> {
  left = number_rewrites(reading, style)
  headings = reading.scaled_headings()
  var notices = List<Text>()
  for heading in headings {
    is_left = left.any(change => heading.reach.contains(change.span))
    if not heading.is_held(style) and not is_left { continue }
    reason = reason_for_leaving(heading, letter)
    notice = "The schedule under “{heading.span.of_text(letter)}” wasn't restyled, since {reason}."
    if not notices.has(notice) { notices.push(notice) }
  }

  // A hold that kept nothing from changing isn't worth a warning.
  unstyled = out_of_style(reading, style)
  for hold in reading.holds() {
    is_felt = (hold.style else style) != style or unstyled.any(span => hold.reach.overlaps(span))
    notice = notice_of(hold, letter)
    if is_felt and not notices.has(notice) { notices.push(notice) }
  }

  // A currency isn't the cure under a heading, where it would take away the scale.
  if left.first_where(change => not headings.any(heading => heading.reach.contains(change.span)))
      is some(change) {
    notices.push(
      "“{change.span.of_text(letter)}” wasn't restyled, since it would then read differently. "
        + "Put “₹” or “Rupees” before it and its neighbors."
    )
  }

  notices
}

fn reason_for_leaving(heading: ScaledHeading, letter: Str) -> Text {
  (obstacle, scale) = (heading.obstacle?.reason, heading.word.scale.name)
  stray = heading.stray else return obstacle else "it would then read differently"
  risk = "“{stray.of_text(letter)}” could be in {scale} too, but wouldn't be converted"
  if obstacle is some(reason) { "{reason}. {risk}" } else { risk }
}

fn notice_of(hold: Hold, letter: Str) -> Text {
  source = hold.source.of_text(letter)
  (number, doubt) = match hold.cause {
    :year(number) => (number, "could be a year. If it's an amount, give it a comma")
    :below_total(number) => (number, "is below its last total, and may not be in that scale")
    :date_or_reference(number) =>
      (number, "could be part of a date or a reference. If it's an amount, give it decimals")
    :either_side => {
      return "The figures around “{source}” weren't restyled, since its scale could belong to either "
        + "side. Put it directly above its own rows, with a blank line before it."
    }
  }

  "The schedule under “{source}” wasn't restyled, since “{number.of_text(letter)}” {doubt}."
}
