// The second end of "USD 2 million to 3 million" is dollars too.
import ./brackets { opening_of }
import ./currencies { currency_start }
import ./finding { Found }
import ./tokens { Tokens }

pub fn ends_a_foreign_range(tokens: Tokens, earlier: [Found], high: Found) -> Bool {
  if not could_be_second_end(tokens, high) { return false }
  joint = high.wording.from - 1
  after_low = if tokens.lower(joint - 1) == "up" { joint - 1 } else { joint }

  // A remark and a currency may follow the first end, as in "2 million dollars (net) to 3 million".
  end = currency_start(tokens, opening_of(tokens, after_low - 1) else after_low)
  low = earlier.last_where(found => found.wording.from < end) else return false
  if low.subject != :foreign or low.wording.to < end { return false }
  match tokens.lower(joint) {
    "to" | "upto" => tokens.gap(joint) != :paragraph
    "and" => tokens.lower(currency_start(tokens, low.wording.from) - 1) == "between"
    // A dash may also begin an item of a list, or fill an empty column.
    else => tokens.is_near(joint) and not is_conversion(low, joint, high)
  }
}

// The "3 lakh" of "to 3 lakh merchants" and the "two" of "to two suppliers" count those who are
// paid.
fn could_be_second_end(tokens: Tokens, found: Found) -> Bool {
  (from, to) = (found.wording.from, found.wording.to)
  has_joint = tokens.lower(from - 1) is "to" | "upto" | "and" or tokens.is_dash(from - 1)
  if not has_joint or tokens.gap(from) == :paragraph { return false }
  not found.mention.shape.names_currency()
    and (found.subject == :rupees or not tokens.is_near_noun(to))
}

// "2 million US dollars - 16.6 crore" closes its first sum, and then gives it in rupees.
fn is_conversion(low: Found, dash: Int, high: Found) -> Bool {
  low.wording.to < dash and low.mention.style == :international and high.mention.style == :indian
}
