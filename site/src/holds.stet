// Whether the switch leaves a schedule as it's written, in which style, and why.
import ./blocks { Block }
import ./finding { Found }
import ./money { Scale, Style }
import ./notes { note_below }
import ./passes { Pass }
import ./scaled_headings { ScaledHeading }
import ./schedules { Row }
import ./spans { Span }
import ./strays { first_stray }
import ./tokens { Tokens }
import ./unsettled_rows { first_unsettled }

// A span is the number that the page quotes.
pub type Cause =
  // A row has more than one number.
  | columns
  // One of its figures has a question.
  | open_question
  // A scale is named in a row, or beside the heading.
  | second_scale
  // A number below the heading could be in its scale, but wouldn't change with it.
  | stray(Span)
  // A row's number may not be an amount in that scale.
  | year(Span)
  | below_total(Span)
  | date_or_reference(Span)
  // A scale that's named below it may be for this schedule, or for the next.
  | either_side

// Nothing within `reach` is restyled. `source` is the heading or note that names the scale.
pub data Hold { reach: Span, source: Span, scale: Scale, is_rupees: Bool, cause: Cause }

// A stray does harm only if the scale changes. Every other cause holds in both styles.
pub fn Hold.applies_in(self, style: Style) -> Bool {
  @cause is not :stray(_) or @scale.restyled(style) != @scale
}

// Whether the heading couldn't be converted together with all of its numbers. With the other
// causes it could, but the text can't settle whether it should be.
pub fn Hold.is_obstacle(self) -> Bool {
  @cause is :columns | :open_question | :second_scale | :stray(_)
}

// The holds on the first of these blocks, whose heading and rows these are.
pub fn find_holds(pass: Pass, blocks: [Block], heading: ScaledHeading?, rows: [Row]) -> List<Hold> {
  claim every hold in result { hold.fits(heading) }

  var holds = List<Hold>()
  if heading is some(own) {
    holds = causes_under(pass, blocks, own, rows).map(cause => Hold {
      reach: own.reach,
      source: own.span,
      scale: own.word.scale,
      is_rupees: own.is_rupees,
      cause,
    })
  }

  if note_below(pass, blocks, rows) is some(hold) { holds.push(hold) }
  holds
}

// An obstacle takes in its heading's whole schedule, and goes by that heading's scale.
pub spec fn Hold.fits(self, heading: ScaledHeading?) -> Bool {
  not @is_obstacle() or heading is some(own) and @reach == own.reach and @scale == own.word.scale
}

fn causes_under(pass: Pass, blocks: [Block], heading: ScaledHeading, rows: [Row]) -> List<Cause> {
  var causes = List<Cause>()
  if obstacle_under(pass, blocks[0], heading) is some(cause) { causes.push(cause) }
  if not heading.is_rupees { return causes }
  if first_stray(pass, heading.to, blocks) is some(number) { causes.push(:stray(number)) }
  if first_unsettled(pass, rows) is some(cause) { causes.push(cause) }
  causes
}

fn obstacle_under(pass: Pass, block: Block, heading: ScaledHeading) -> Cause? {
  own = block.numbers_in(pass)
  if own.any(found => found.subject == :column) { return :columns }
  if not heading.covers_an_amount { return none }
  if own.any(found => could_be_in_scale(found) and found.mention.meaning is :unsure(_)) {
    return :open_question
  }

  if names_another_scale(pass, block, heading) { :second_scale } else { none }
}

// The "5.00" of "5.00 Cr" is in the heading's scale if the answer is "credit".
fn could_be_in_scale(found: Found) -> Bool {
  shape = found.mention.shape
  found.subject == :rupees and shape.form != :words and not shape.names_currency()
}

// A row of "Total (in lakh) 5.00" would be wrong under a new heading.
fn names_another_scale(pass: Pass, block: Block, heading: ScaledHeading) -> Bool {
  (tokens, top, last) = (pass.tokens, block.above[0], block.lines[block.lines.size - 1].line)
  numbers = pass.numbers[top.numbers.start..last.numbers.end]
  in_numbers = numbers.sum(found => count_scales(tokens, found.wording.from, found.wording.to))
  in_heading = count_scales(tokens, heading.from, heading.to)
  count_scales(tokens, top.from, last.to) > in_numbers + in_heading
}

fn count_scales(tokens: Tokens, from: Int, to: Int) -> Int {
  tokens.all[from..to].count(token => token.kind is :scale(_))
}
