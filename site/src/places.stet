// Cuts an amount's digits into the groups that each style has a name for.
import ./money { Paise, Scale, Style, paise_per_rupee }

// `separator` is the comma or point that follows the digits.
pub data Place { digits: Text, name: Text, separator: Text }

pub fn places_of(value: Paise, style: Style) -> List<Place> {
  var places = List<Place>(), rest = "{value / paise_per_rupee}"
  for scale in reverse Scale.all {
    size = rest.size - "{scale.rupees - 1}".size
    if size > 0 and (scale.style else style) == style {
      places.push(Place { digits: rest[..size], name: scale.name, separator: "," })
      rest = Text(rest[size..])
    }
  }

  paise = value % paise_per_rupee
  places.push(Place { digits: rest, name: "rupees", separator: if paise > 0 { "." } else { "" } })
  if paise > 0 {
    places.push(Place { digits: paise.zero_pad(2), name: "paise", separator: "" })
  }

  places
}
