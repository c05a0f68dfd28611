// Cuts a letter into the stretches that are drawn behind its text.
import ./entries { Entry }
import ./reading { Reading }
import ./spans { Span }

pub type Tone = agreed | alone | disputed | doubtful | aside

pub data Stretch { span: Span, tone: Tone? }

pub fn tone_of(entry: Entry) -> Tone {
  match entry.verdict() {
    :agreed(_) => :agreed
    :alone(_) => :alone
    :disputed(_, _) => :disputed
    :doubtful(_) => :doubtful
  }
}

pub fn stretches(letter: Str, reading: Reading) -> List<Stretch> {
  wrong = reading.totals().filter(total => total.is_wrong())
  amounts = reading.entries.flat_map(entry => {
    tone = if wrong.any(total => total.is_of(entry)) { Tone.disputed } else { tone_of(entry) }
    entry.forms.map(form => Stretch { span: form.span, tone })
  })

  asides = reading.asides.map(aside => Stretch { span: aside.span, tone: :aside })
  var all = List<Stretch>(), done = 0
  for mark in (amounts + asides).sorted_by(mark => mark.span.start) {
    all.push(Stretch { span: Span { start: done, end: mark.span.start }, tone: none })
    all.push(mark)
    done = mark.span.end
  }

  all + [Stretch { span: Span { start: done, end: letter.size }, tone: none }]
}
