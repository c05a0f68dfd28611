// One place where a letter gives an amount, and the manner in which it's written there.
import ./money { Paise, Scale, Style }
import ./numerals { has_sound_commas, is_grouped }
import ./phrases { Flaw }
import ./spans { Span }
import ./tokens { Token, Tokens }
import ./vocabulary { scale_abbreviated }
import ./wordings { Wording }

pub table Form | noun: Str {
  figures      | "figure"
  short_form   | "short form"
  words        | "words"
}

pub type Casing = lower | sentence | title | upper

// All that's needed to write another value in the same manner.
pub data Shape {
  form: Form,
  // What comes before the number, such as "Rs. ".
  lead: Text = "",
  // What comes between the rupees and the paise, such as " rupees".
  unit: Text = "",
  // What closes the amount, such as " Only" or "/-".
  tail: Text = "",
  casing: Casing = :lower,
  has_hyphens: Bool = true,
  shows_zero_paise: Bool = false,
  // "Paise Fifty" in place of "Fifty Paise".
  is_paise_first: Bool = false,
  // What a figure counts in, if its heading says so, as "(Rs. in lakh)" does.
  scale: Scale? = none,
}

// Something that only the writer can clear up.
pub type Doubt =
  | flaw(Flaw)
  | commas(Paise)
  | crore_or_credit
  // Something that isn't part of it comes between it and its "Only", and may be more of its value.
  | unread
  // The scale may also belong after the first `low_size` bytes, as in "₹2 to 3 lakh crore".
  | range(low_size: Int, scale: Text)

pub type Meaning = sure(Paise) | unsure(Doubt)

// `style` is none if the amount shows neither, as with ₹5,000.
pub data Mention { span: Span, meaning: Meaning, shape: Shape, style: Style? }

pub fn Mention.new(tokens: Tokens, wording: Wording, scale: Scale? = none) -> Mention {
  meaning = meaning_of(tokens, wording, scale)
  span = tokens.span(wording.from, wording.to)
  Mention {
    span,
    meaning,
    shape: Shape { ..shape_of(tokens, wording), scale },
    style: style_of(tokens, wording, meaning, scale?.style),
  }
}

// With misplaced commas, this is what the digits alone say.
pub fn Mention.value(self) -> Paise? {
  match @meaning {
    :sure(value) | :unsure(:commas(value)) => value
    :unsure(_) => none
  }
}

// Any doubt that it has already goes ahead of this one.
pub fn Mention.doubt_as_unread(edit self) {
  if @meaning is :sure(_) { @meaning = :unsure(:unread) }
}

// Whether there are words among these forms, and they all clearly agree with the figure.
pub fn have_words_for(forms: [Mention], figure: Mention) -> Bool {
  words = forms.filter(form => form.shape.form == :words)
  figure.meaning is :sure(_)
    and not words.is_empty()
    and words.all(form => form.meaning == figure.meaning)
}

pub fn Shape.names_currency(self) -> Bool { not @lead.is_empty() or not @unit.is_empty() }

pub fn Shape.restyled(self, style: Style) -> Shape {
  Shape { ..self, scale: @scale.map(scale => scale.restyled(style)) }
}

fn meaning_of(tokens: Tokens, wording: Wording, scale: Scale?) -> Meaning {
  var phrase = copy wording.phrase
  if scale is some(unit) { phrase.rupees.push(:scale(unit)) }
  value = phrase.value() catch flaw { return :unsure(:flaw(flaw)) }
  is_sound = tokens.all[wording.from..wording.to].all(
    token => token.kind != :numeral or has_sound_commas(token.lower)
  )
  if is_sound { :sure(value) } else { :unsure(:commas(value)) }
}

fn style_of(tokens: Tokens, wording: Wording, meaning: Meaning, of_heading: Style?) -> Style? {
  scales =
    wording.phrase.rupees.filter_map(term => if term is :scale(scale) { some(scale) } else { none })
  is_large = meaning is :sure(value) and value >= Scale.lakh.paise()
  fitting = Style.all.filter(style => {
    commas_fit = tokens.all[wording.number..wording.unit].all(
      token => token.kind != :numeral or is_grouped(token.lower, style)
    )
    words_fit =
      scales.all(scale => (scale.style else style) == style) and (of_heading else style) == style

    // "Five hundred thousand" has no word of the million style, but belongs to it all the same.
    lacks_lakh = style == :indian and is_large and scales == [:thousand]
    commas_fit and words_fit and not lacks_lakh
  })

  if fitting is [only] { only } else { none }
}

fn shape_of(tokens: Tokens, wording: Wording) -> Shape {
  lead = tokens.text[tokens.token(wording.from).span.start..tokens.token(wording.number).span.start]

  // "Fifty paise" will need a word for its rupees if it ever gets any.
  needs_unit = wording.phrase.rupees.is_empty() and lead.is_empty()

  // Words that have broken off are still words, though digits come after the break.
  is_broken = wording.phrase.rupees.has(:unknown) and tokens.kind(wording.number) is :number(_)
  Shape {
    form: if is_broken { :words } else { form_of(tokens.all[wording.number..wording.unit]) },
    lead,
    unit: if needs_unit {
      " rupees"
    } else {
      with_blank_before(tokens, wording.unit, wording.unit_end)
    },
    tail: with_blank_before(tokens, wording.tail, wording.to),
    casing: casing_of(tokens, wording),
    has_hyphens: not any at in wording.number + 1..wording.tail {
      tokens.kind(at - 1) is :number(_) and tokens.kind(at) is :number(_)
    },
    shows_zero_paise: tokens.lower(wording.number).has('.'),
    is_paise_first: any at in wording.number..wording.tail - 1 { tokens.kind(at) == :paise },
  }
}

fn with_blank_before(tokens: Tokens, from: Int, to: Int) -> Str {
  tokens.text[tokens.token(from - 1).span.end..tokens.token(to - 1).span.end]
}

fn form_of(parts: [Token]) -> Form {
  if not parts.any(token => token.kind == :numeral) { return :words }
  has_words = parts.any(token => token.kind is :number(_) | :hundred | :scale(_) | :misspelt)
  if has_words { :short_form } else { :figures }
}

fn casing_of(tokens: Tokens, wording: Wording) -> Casing {
  var words = List<Str>()
  for at in wording.number..wording.tail {
    is_number_word = tokens.kind(at) is :number(_) | :hundred | :scale(_)
    if is_number_word and scale_abbreviated(tokens.lower(at)) is none {
      words.push(tokens.as_written(at))
    }
  }

  capitals = words.count(word => word[0] is 'A'..='Z')
  if capitals == 0 { return :lower }
  if words.all(word => word == word.upper_ascii()) { return :upper }
  if capitals == 1 and words.size > 1 { :sentence } else { :title }
}
