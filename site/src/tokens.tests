import ./meanings { tokens_of }

fn pieces(text: Str) -> List<Text> { Tokens(text).all.map(token => token.lower) }

expect pieces("Rs.12,50,000.50/-, paid.") == ["rs", ".", "12,50,000.50", "/", "-", ",", "paid", "."]

test "gaps tell spaces, columns, lines and paragraphs apart" {
  gaps = Tokens("a b\tc\nd\n\ne.").all.map(token => token.gap)
  expect gaps == [:glued, :space, :wide, :line, :paragraph, :glued]
}

test "tokens hold all of a text but its blanks, in order" (text: Text) {
  joined = Tokens(text).all.map(token => Text(token.span.of_text(text))).join("")
  expect joined.char_list() == text.char_list().filter(char => not is_blank(char))
}

test "a noun is any word but a linking word or a part of an amount, and is near only in its column" {
  tokens = tokens_of("5 cheques of lakh\tdrafts\nfees")
  expect [1, 2, 3, 4, 5].filter(at => tokens.is_noun(at)) == [1, 4, 5]
  expect [1, 2, 3, 4, 5].filter(at => tokens.is_near_noun(at)) == [1]
  expect [1, 2, 3, 4, 5].filter(at => tokens.is_near_word(at)) == [1, 2]
}
