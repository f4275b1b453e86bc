// What the tests of several modules share.

import json
import ./cursor { Unreadable }
import ./parser { Ambiguous, Reading }
import ./record { Ability, Clause, Reference, Target }
import ./terms { Event, Place, Preposition, Terms }
import ./vocabulary { Vocabulary }
import ./writer { write }

pub const skirmish_json: Str = embed "../examples/skirmish.json"

pub fn skirmish() -> Vocabulary { Vocabulary.from_json(skirmish_json) }

// Returns the sample game with a change to its terms.
pub fn skirmish_with(change: fn(edit Terms)) -> Vocabulary { varied(skirmish(), change) }

pub fn varied(game: Vocabulary, change: fn(edit Terms)) -> Vocabulary {
  var changed = copy game.terms
  change(edit changed)
  Vocabulary.from_json(json.encode(changed))
}

// Lets "discard" and "return" take a new place.
pub fn add_card_place(edit game: Terms, place: Place) {
  game.places.push(place)
  for edit verb in game.verbs {
    if verb.name is "discard" | "return" { verb.objects.push(place.name) }
  }
}

pub const top_card = "the top card of your deck"

// The sample game, with terms that have a noun inside them.
pub fn campaign() -> Vocabulary {
  skirmish_with(game => {
    subjects: List<Text> = ["this", "ally"]
    game.events.append([
      Event { name: "attacks an enemy", label: "Strike", subjects },
      Event { name: "attacks an opponent", subjects },
      Event { name: "deals damage", subjects },
    ])

    add_card_place(edit game, Place { name: top_card })
  })
}

// A verb's middle target can point back at its first, in "return an ally from that ally to hand".
pub fn game_returning_from_allies() -> Vocabulary {
  skirmish_with(game => {
    edit from = preposition_of_return(edit game, "from")
    from.objects = ["ally"]
  })
}

// "Return an ally" is a whole action, which "to hand" may follow.
pub fn game_with_optional_destination() -> Vocabulary {
  skirmish_with(game => {
    edit to = preposition_of_return(edit game, "to")
    to.objects = ["your hand"]
    to.is_optional = true
  })
}

fn preposition_of_return(edit game: Terms, name: Str) -> edit Preposition {
  edit verb = game.verbs.first_where(verb => verb.name == "return") else panic("no such verb")
  verb.prepositions.first_where(each => each.name == name) else panic("no such preposition")
}

// Returns why the text can't be read.
pub fn refusal(text: Str, game: Vocabulary = skirmish()) -> Text {
  _ = parser.parse(game, text) catch Unreadable(e) { return e.message }
  "accepted"
}

// Returns the words that the text is refused at.
pub fn refused_words(text: Str, game: Vocabulary = skirmish()) -> Text {
  _ = parser.parse(game, text) catch Unreadable(e) { return text[e.span.start..e.span.end] }
  "accepted"
}

// Returns the full wording and the compact wording.
pub fn wordings(text: Str, game: Vocabulary = skirmish()) -> (Text, Text) {
  card = parser.parse(game, text)
  (write(game, card, :full), write(game, card, :compact))
}

pub fn ability(text: Str) -> Ability { parser.parse(skirmish(), text).abilities[0] }

// Returns the first ability's clauses.
pub fn clauses(text: Str, game: Vocabulary = skirmish()) -> List<Clause> {
  parser.parse(game, text).abilities[0].clauses
}

// Returns the last target of the first ability's last effect, which may be in a branch.
pub fn last_target(text: Str, game: Vocabulary = skirmish()) -> Target {
  clause = clauses(text, game).last() else panic("an ability has a clause")
  last_option = clause.choice?.options.last()
  effects = clause.otherwise?.effects else last_option?.effects else clause.effects
  action = effects.last() else panic("a clause has an effect")
  action.complements.last()?.target else action.object else panic("the effect has a target")
}

pub fn earlier(id: Int) -> Target { :earlier(Reference { id }) }

// Lists the verbs of each clause's costs and effects.
pub fn outline(text: Str) -> List<Text> {
  clauses(text).map(clause => {
    costs = clause.costs.map(cost => cost.verb).join(" ")
    effects = clause.effects.map(effect => effect.verb).join(" ")
    "{if clause.is_optional { "may " } else { "" }}[{costs}] {effects}"
  })
}

pub fn readings(text: Str, game: Vocabulary = skirmish()) -> List<Reading> {
  _ = parser.parse(game, text) catch Ambiguous(e) { return e.readings }
  []
}

pub fn phrases(text: Str) -> List<Text> { readings(text).map(reading => reading.phrase) }
