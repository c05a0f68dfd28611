// Every amount, written in any form and either style, is a phrase with exactly that value.
import ./money { Paise, Scale, Style, too_many_paise }
import ./numerals { Numeral }
import ./phrases { Tally, Term, tallied, times }
import ./plain_reading { Sum, sum_of }
import ./spelling {
  are_words_of, number_in, in_crores, in_figures, in_millions, in_short, in_words, whole_crores,
  with_count, with_group, with_lakhs,
}

pub proof fn figures_keep_the_value(value: Paise, shows_zero_paise: Bool) {
  claim in_figures(value, shows_zero_paise).value() == value
}

pub proof fn short_forms_keep_the_value(value: Paise, style: Style) {
  claim in_short(value, style).value() == value

  if in_short(value, style).rupees is [:digits(count), :scale(scale)] {
    prove times(count, scale.paise()) == value
  }
}

pub proof fn words_keep_the_value(value: Paise, style: Style) {
  claim in_words(value, style).value() == value

  crores_add_up(value / 100)
  millions_add_up(value / 100)
  count_adds_up([], value % 100)
}

// A plain reader gets the same from those words, and knows them all in that style.
pub proof fn words_read_plainly(value: Paise, style: Style) {
  claim if in_words(value, style) returns phrase {
    spell(phrase.rupees, value / 100, style) and spell(phrase.paise, value % 100, style)
  }

  crores_add_up(value / 100)
  millions_add_up(value / 100)
  count_adds_up([], value % 100)
  if in_words(value, style) returns phrase {
    readers_agree(phrase.rupees, style)
    readers_agree(phrase.paise, style)
  }
}

pub spec fn spell(terms: [Term], count: Int, style: Style) -> Bool {
  sum = sum_of(terms.map(number_in))
  are_words_of(terms, style) and sum.scaled + sum.rest == count
}

// Whichever of a style's words the page's reader accepts, it adds them up as a plain reader does.
proof fn readers_agree(terms: [Term], style: Style) {
  require are_words_of(terms, style)
  claim is_in_step(tallied(terms), sum_of(terms.map(number_in)))

  if terms.size > 0 { readers_agree(terms[..terms.size - 1], style) }
}

spec fn is_in_step(tally: Tally, sum: Sum) -> Bool {
  if tally.stage is :failed(_) { return true }
  most = match tally.stage {
    :empty => 0
    :hundreds => 9900
    :tens => 9990
    else => 9999
  }

  tally.closed == 100 * sum.scaled
    and tally.count.whole == sum.rest
    and tally.count.places == 0
    and sum.rest <= most
    and tally.ceiling == (if sum.scale == 0 { too_many_paise } else { 100 * sum.scale })
    and (sum.scale != 0 or sum.scaled == 0)
    and (sum.scale <= 100_000 or not tally.can_multiply)
}

// The terms are at the start of a phrase, or have just ended with a scale.
spec fn is_at_rest(terms: [Term]) -> Bool {
  tallied(terms).stage == :empty and tallied(terms).count == Numeral { whole: 0 }
}

spec fn is_counting(terms: [Term], count: Int) -> Bool {
  tally = tallied(terms)
  tally.stage is not :failed(_)
    and (tally.stage == :empty) == (count == 0)
    and tally.count.whole == count
    and tally.count.places == 0
    and tally.count.fraction == 0
}

proof fn count_adds_up(terms: List<Term>, count: Int) {
  require is_at_rest(terms) and 0 <= count < 1000
  claim if with_count(terms, count) returns longer {
    is_counting(longer, count)
      and tallied(longer).closed == tallied(terms).closed
      and tallied(longer).ceiling == tallied(terms).ceiling
      and tallied(longer).can_multiply == tallied(terms).can_multiply
  }
}

proof fn group_adds_up(terms: List<Term>, count: Int, scale: Scale) {
  require is_at_rest(terms) and 0 <= count < 1000
  require (count + 1) * scale.paise() <= tallied(terms).ceiling
  require tallied(terms).closed + count * scale.paise() < too_many_paise
  claim if with_group(terms, count, scale) returns longer {
    is_at_rest(longer)
      and tallied(longer).closed == tallied(terms).closed + count * scale.paise()
      and tallied(longer).ceiling >= scale.paise()
      and (tallied(longer).can_multiply == tallied(terms).can_multiply
        or scale is not :thousand | :lakh)
  }

  count_adds_up(terms, count)
}

proof fn lakhs_add_up(terms: List<Term>, count: Int) {
  require is_at_rest(terms) and 0 <= count < 100_000_000
  require (count / 100_000 + 1) * 10_000_000 <= tallied(terms).ceiling
  require tallied(terms).closed + count * 100 < too_many_paise
  claim if with_lakhs(terms, count) returns longer {
    is_counting(longer, count % 1000)
      and tallied(longer).closed == tallied(terms).closed + count / 1000 * 100_000
      and tallied(longer).ceiling >= 100_000
      and tallied(longer).can_multiply == tallied(terms).can_multiply
  }

  group_adds_up(terms, count / 100_000, :lakh)
  if with_group(terms, count / 100_000, :lakh) returns lakhs {
    // The thousands fit under the ceiling that the lakhs left.
    group_adds_up(lakhs, count / 1000 % 100, :thousand)
    if with_group(lakhs, count / 1000 % 100, :thousand) returns thousands {
      count_adds_up(thousands, count % 1000)
    }
  }
}

spec fn comes_to(terms: [Term], rupees: Int) -> Bool {
  is_counting(terms, rupees % 1000)
    and tallied(terms).closed == rupees / 1000 * 100_000
    and tallied(terms).ceiling >= 100_000
}

proof fn crores_add_up(rupees: Int) {
  require 0 <= rupees * 100 < too_many_paise
  claim if in_crores(rupees) returns terms { comes_to(terms, rupees) }

  lakhs_add_up([], rupees / 10_000_000)
  if whole_crores(rupees / 10_000_000) returns crores {
    prove is_at_rest(crores) and tallied(crores).closed == rupees / 10_000_000 * 1_000_000_000
    lakhs_add_up(crores, rupees % 10_000_000)
  }
}

proof fn millions_add_up(rupees: Int) {
  require 0 <= rupees * 100 < too_many_paise
  claim if in_millions(rupees) returns terms { comes_to(terms, rupees) }

  group_adds_up([], rupees / 1_000_000_000_000, :trillion)
  if with_group([], rupees / 1_000_000_000_000, :trillion) returns trillions {
    group_adds_up(trillions, rupees / 1_000_000_000 % 1000, :billion)
    if with_group(trillions, rupees / 1_000_000_000 % 1000, :billion) returns billions {
      // Each group fits under the ceiling that the one before it left.
      group_adds_up(billions, rupees / 1_000_000 % 1000, :million)
      if with_group(billions, rupees / 1_000_000 % 1000, :million) returns millions {
        group_adds_up(millions, rupees / 1000 % 1000, :thousand)
        if with_group(millions, rupees / 1000 % 1000, :thousand) returns thousands {
          count_adds_up(thousands, rupees % 1000)
        }
      }
    }
  }
}
