// Finds the nouns in an event's words, such as the "enemy" of "attacks an enemy".

part of parser

fn Parser.add_event(edit self, words: Str) {
  for counted in take event_nouns(@vocabulary, words) { @add_count(counted) }
}

// An event's words are free text, so those that don't belong to a noun are passed over.
pub fn event_nouns(vocabulary: Vocabulary, words: Str) -> List<Counted> {
  var parser = Parser { vocabulary, input: Cursor(words, Span { start: 0, end: words.size }) }
  var counts = List<Counted>(), last_end = 0
  while vocabulary.has_noun(parser.input.upcoming()) {
    start = parser.input.position
    counts.push(parser.event_noun(last_end) catch _ {
      parser.input.move_to(start + 1)
      continue
    })

    last_end = parser.input.position
  }

  counts
}

// Reads "two or more enemies" as a condition would. With no number, "enemy" is one thing and
// "enemies" is several. The noun before this one ended at the position `last_end`.
fn Parser.event_noun(edit self, last_end: Size) -> Counted {
  start = @input.position
  written = @comparison() catch _ { none }
  _ = @input.eat_any(["of your", "of the", "of their"])  // "One of your allies" is one thing.
  _ = @input.eat("other")
  (phrase, noun) = @noun_phrase()
  implied: Bound = :at_least(Amount { count: if phrase.can_be_singular { 1 } else { 2 } })
  bound = if written is some((comparison, number)) {
    bound_for(comparison, number) else implied
  } else {
    implied
  }

  // In "attacks another big enemy", a word that the game doesn't list stands between the two.
  is_other = @input.keys_from(last_end).any(key => key is "other" | "another")
  Counted(noun, @nouns_since(start), is_other, bound, is_in_event: true)
}
