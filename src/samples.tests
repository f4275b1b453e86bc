// What the tests of several modules share.

import json
import ./cursor { Unreadable }
import ./parser
import ./terms { Event, Place, Terms }
import ./vocabulary { Vocabulary }
import ./writer { write }

pub const skirmish_json: Str = embed "../examples/skirmish.json"

pub fn skirmish() -> Vocabulary { Vocabulary.from_json(skirmish_json) }

pub const top_card = "the top card of your deck"

// The sample game, with terms that have a noun inside them.
pub fn campaign_terms() -> Terms {
  var game = copy skirmish().terms
  subjects: List<Text> = ["this", "ally"]
  game.events.append([
    Event { name: "attacks an enemy", label: "Strike", subjects },
    Event { name: "attacks an opponent", subjects },
    Event { name: "deals damage", subjects },
  ])

  game.places.push(Place { name: top_card })
  for edit verb in game.verbs {
    if verb.name is "discard" | "return" { verb.objects.push(top_card) }
  }

  game
}

pub fn campaign() -> Vocabulary { Vocabulary.from_json(json.encode(campaign_terms())) }

// Returns why the text can't be read.
pub fn refusal(text: Str, game: Vocabulary = skirmish()) -> Text {
  _ = parser.parse(game, text) catch Unreadable(e) { return e.message }
  "accepted"
}

// Returns the words that the text is refused at.
pub fn refused_words(text: Str, game: Vocabulary = skirmish()) -> Text {
  _ = parser.parse(game, text) catch Unreadable(e) { return text[e.span.start..e.span.end] }
  "accepted"
}

// Returns the full wording and the compact wording.
pub fn wordings(text: Str, game: Vocabulary = skirmish()) -> (Text, Text) {
  card = parser.parse(game, text)
  (write(game, card, :full), write(game, card, :compact))
}
