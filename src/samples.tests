// What the tests of several modules share.

import ./cursor { Unreadable }
import ./parser
import ./vocabulary { Vocabulary }
import ./writer { write }

pub const skirmish_json: Str = embed "../examples/skirmish.json"

pub fn skirmish() -> Vocabulary { Vocabulary.from_json(skirmish_json) }

// Returns why the text can't be read.
pub fn refusal(text: Str) -> Text {
  _ = parser.parse(skirmish(), text) catch Unreadable(e) { return e.message }
  "accepted"
}

// Returns the words that the text is refused at.
pub fn refused_words(text: Str) -> Text {
  _ = parser.parse(skirmish(), text) catch Unreadable(e) { return text[e.span.start..e.span.end] }
  "accepted"
}

// Returns the full wording and the compact wording.
pub fn wordings(text: Str) -> (Text, Text) {
  game = skirmish()
  card = parser.parse(game, text)
  (write(game, card, :full), write(game, card, :compact))
}
