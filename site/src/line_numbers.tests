// What's left of a line, as a row's label and as a twin label.
fn labels(line: Str) -> (Text, Text) {
  tokens = Tokens(line)
  (row, twin) = (row_label_start(tokens, 0, tokens.all.size), twin_label_start(tokens, 0))
  (Text(line[tokens.token(row).span.start..]), Text(line[tokens.token(twin).span.start..]))
}

test "a short number or a letter with its mark is no part of either label" {
  expect labels("{each("7.", "12)", "(7)", "(b)", "B.", "iv.")} Net") == ("Net", "Net")
}

test "any other number or bullet is stepped over only in a row" {
  line = "{each("101.", "7", "7.1", "a:", "-", "- 7.")} Net"
  expect labels(line) == ("Net", line)
}

expect labels("2026. Net") == ("2026. Net", "2026. Net")
