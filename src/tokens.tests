expect keys("").is_empty()
expect keys("  Draw\ta\u{a0}CARD.") == ["draw", "a", "card", "."]
expect keys("pay&discard->draw→heal") == ["pay", "and", "discard", "→", "draw", "→", "heal"]
expect keys("It’s a +1/+1 half-elf ⚡") == ["it", "is", "a", "+1/+1", "half-elf", "⚡"]
expect keys("E\u{301}PÉE") == keys("épée")

test "a span counts bytes from the start of the caller's text" {
  spans = split("épée, it", 10).map(token => (token.span.start, token.span.end))
  expect spans == [(10, 16), (16, 17), (18, 20)]
}

test "every character but a space is in a token" (text: Str) {
  tokens = split(text)
  for (at, character) in unicode.char_indices(text) {
    expect tokens.any(token => token.span.start <= at < token.span.end) == not character.is_space()
  }
}
