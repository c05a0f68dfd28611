// What the page says about the parts of a letter that the switch has left.
import ./money { Style }
import ./reading { Reading }
import ./restyling { number_rewrites }

pub fn notices_after_restyling(letter: Str, reading: Reading, style: Style) -> List<Text> {
  left = number_rewrites(reading, style)
  headings = reading.scaled_headings()
  var notices = List<Text>()
  for heading in headings {
    is_left = left.any(change => heading.reach.contains(change.span))
    if heading.obstacle is none and not is_left { continue }
    reason = heading.obstacle?.reason else "it would then read differently"
    notice = "The schedule under “{heading.span.of_text(letter)}” wasn't restyled, since {reason}."
    if not notices.has(notice) { notices.push(notice) }
  }

  // A currency isn't the cure under a heading, where it would take away the scale.
  if left.first_where(change => not headings.any(heading => heading.reach.contains(change.span)))
      is some(change) {
    notices.push(
      "“{change.span.of_text(letter)}” wasn't restyled, since it would then read differently. "
        + "Put “₹” or “Rupees” before it and its neighbors."
    )
  }

  notices
}

// This goes by the letter as it was, since only a heading that has changed needs a warning.
pub fn notice_of_strays(before: Str, reading: Reading, style: Style) -> Text? {
  for heading in reading.scaled_headings() {
    scale = heading.word.scale
    stray = heading.stray else continue
    if heading.obstacle is none and scale.restyled(style) != scale {
      return "“{stray.of_text(before)}” isn't in the schedule under “{heading.span.of_text(before)}”, "
        + "so it wasn't converted. Check whether it, or any figure after it, was in {scale.name}."
    }
  }

  none
}
