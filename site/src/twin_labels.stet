// Labels that are the same but for "words" and "figures", as on two lines of a form.
import ./finding { Found }
import ./labels { form_label_before, is_within_reach }
import ./line_numbers { twin_label_start }
import ./tokens { Tokens }

// `name` is the "net amount" of "Net amount in words", and `ending` is the position of its "in".
data Label { name: Text, ending: Int }

// The positions of each two numbers that have such labels, taken in twos from the top.
pub fn find_twins(tokens: Tokens, numbers: [Found]) -> List<(Int, Int)> {
  var twins = List<(Int, Int)>(), after_amount = 0
  var waiting: (Int, Label)? = none
  for at, found in numbers {
    ending = form_label_before(tokens, found.wording.from)
    if ending is some(place) {
      label = label_ending_at(tokens, place, after_amount)
      if waiting is some((above, its_label))
          and label is some(own)
          and are_twins(tokens, its_label, numbers[above].wording.to, own) {
        twins.push((above, at))
        waiting = none
      } else {
        waiting = label.map(own => (at, own))
      }
    }

    if ending is not none or found.subject is :rupees | :foreign { after_amount = found.wording.to }
  }

  twins
}

fn are_twins(tokens: Tokens, above: Label, after_its_amount: Int, below: Label) -> Bool {
  above.name == below.name
    and tokens.lower(above.ending + 1) != tokens.lower(below.ending + 1)
    and is_within_reach(tokens, after_its_amount, below.ending)
}

// This is none for the bare label of "₹500, in words", which only restates what's before it.
fn label_ending_at(tokens: Tokens, ending: Int, after_amount: Int) -> Label? {
  var start = ending
  while start > after_amount
      and not tokens.starts_line(start)
      and not ends_earlier_sentence(tokens, start - 1) {
    start -= 1
  }

  var words = List<Text>()
  for at in twin_label_start(tokens, start)..ending {
    if tokens.kind(at) != :symbol { words.push(tokens.as_written(at).lower_ascii()) }
  }

  if words.is_empty() and not tokens.starts_line(start) { return none }
  Label { name: words.join(" "), ending }
}

// The point of "no." or "Rs." doesn't end anything.
fn ends_earlier_sentence(tokens: Tokens, at: Int) -> Bool {
  tokens.lower(at) == ";"
    or tokens.lower(at) == "." and tokens.kind(at - 1) == :word and tokens.lower(at - 1).size > 4
}
