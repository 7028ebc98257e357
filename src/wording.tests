expect split(" Hem\u{a0}2\t cm. ") == ["Hem", "2", "cm."]

test "the words are those that the unicode library finds" (first: Text, second: Text) {
  text = "{first}{each("", " ", "\u{b}", "\u{85}", "\u{200b}", "\u{3000}")}{second}"
  expect split(text) == unicode.words(text)
}
