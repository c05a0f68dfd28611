// The positions of the brackets that match the first token and the last.
fn ends(text: Str, within: Extent) -> (Int?, Int?) {
  tokens = Tokens(text)
  (closing_of(tokens, 0, within), opening_of(tokens, tokens.all.size - 1, within))
}

test "brackets match in both directions, past those inside them" (within: Extent) {
  expect ends(each("(a (b) c)", "[a (b) c]", "(a [b] c]"), within) == (some(6), some(0))
  expect ends("(((())))", within) == (some(7), some(0))
}

test "they don't if they're unclosed, too deep or parted by a blank line" (within: Extent) {
  expect ends(each("(a (b", "a) b)", "((((()))))", "(a\n\nb)", ""), within) == (none, none)
}

test "only a bracket that may wrap reaches the next line" {
  expect ends("(a\nb)", :line) == (none, none)
  expect ends("(a\nb)", :paragraph) == (some(3), some(0))
}
