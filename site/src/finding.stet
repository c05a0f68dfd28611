// Goes through a letter and picks out every number that isn't a date or a reference.
import ./mentions { Mention }
import ./subjects { Subject, subject_of }
import ./tokens { Tokens }
import ./wordings { Wording, wording_at }

pub data Found { wording: Wording, mention: Mention, subject: Subject }

pub fn find_numbers(tokens: Tokens) -> List<Found> {
  var numbers = List<Found>(), at = 0
  while at < tokens.all.size {
    wording = wording_at(tokens, at) else {
      at += 1
      continue
    }

    mention = Mention(tokens, wording)
    var found = Found { wording, mention, subject: subject_of(tokens, wording, mention) }
    if numbers.last() is some(previous) and spells_out_foreign(tokens, previous, found) {
      found.subject = :foreign
    }

    numbers.push(found)
    at = wording.to
  }

  numbers
}

// The words in "USD 2,000,000 (Two Million Only)" are dollars too.
fn spells_out_foreign(tokens: Tokens, previous: Found, found: Found) -> Bool {
  is_bracketed =
    found.wording.from == previous.wording.to + 1 and tokens.lower(previous.wording.to) == "("
  previous.subject == :foreign
    and is_bracketed
    and not found.mention.shape.names_currency()
    and found.mention.shape.form == :words
    and found.mention.style != :indian
}
