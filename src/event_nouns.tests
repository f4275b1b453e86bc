// A noun in an event, such as the "enemy" of "attacks an enemy", is like what a condition counts.

import ./cursor { Unreadable }
import ./parser { parse }
import ./random_cards { random_card }
import ./record
import ./samples { campaign, refusal, refused_words, varied, wordings }
import ./terms { Event }
import ./vocabulary { Vocabulary }
import ./writer { Style, write }

test "it isn't given to another target, or to this card, past what an event names" {
  text = each(
    "When this attacks an enemy, destroy it.",
    "Strike: Destroy it.",
    "When an ally attacks an enemy, exhaust it.",
    "When this attacks an opponent, deal 1 damage to it.",
    "Destroy it when this attacks an enemy.",
  )
  expect refused_words(text, campaign()) == "it"
}

test "house wording doesn't say it where that could be what an event names" {
  text = "When an ally attacks an enemy, exhaust that ally."
  expect wordings(text, campaign()) == (text, text)
}

test "it passes what an event names if its verb can't take that" {
  expect wordings("When this deals damage, heal it", campaign()).0
    == "When this deals damage, heal this."
  expect wordings("When this attacks an enemy, draw a card, then discard it", campaign()).1
    == "Strike: Draw 1 card; discard it."
}

test "what an event names takes no position" {
  start = "When this attacks an enemy, exhaust an enemy, then destroy the"
  expect wordings("{start} first enemy", campaign()).1 == "Strike: Exhaust 1 foe; destroy that foe."
  expect refusal("{start} second enemy", campaign())
    == `"the second enemy" has no earlier target that it could mean`
}

test "it could mean a mass noun that an event names" {
  expect refusal("When this deals damage, deal it to an enemy", campaign())
    .starts_with(`"it" could mean the damage that the event names`)
}

// The game has the event "meets" and these words, and "control" takes every noun.
fn game_meeting(things: Str) -> Vocabulary {
  varied(campaign(), game => {
    game.relations[0].objects = game.nouns.map(noun => noun.name)
    game.events.push(Event { name: "meets {things}", subjects: ["this", "ally", "opponent"] })
  })
}

// Returns the last sentence's effects, or none if the text is refused as unreadable.
fn effects(game: Vocabulary, text: Str) -> List<record.Action>? {
  card = parse(game, text) catch Unreadable(_) { return none }
  card.abilities[0].clauses.last()?.effects
}

test "what an event names is like the same words in a count, wherever the trigger is" {
  (things, counted) = each(
    ("an ally", "an ally"),
    ("the ally", "an ally"),
    ("each other ally", "an ally"),
    ("a big friendly unit at night", "a friendly unit"),
    ("one or more other wounded allies", "one or more allies"),
    ("one of your allies", "an ally"),
    ("fewer than two allies", "fewer than two allies"),
    ("more than one ally", "more than one ally"),
    ("allies", "two allies"),
    ("up to 3 enemy units", "3 enemy units"),
    ("no other allies", "no allies"),
    ("an opponent", "an opponent"),
    ("3 coins", "3 coins"),
    ("no items and a unit", "no items and you control a unit"),
    ("a foe with an ally", "a foe and you control an ally"),
  )
  game = game_meeting(things)
  phrases: List<Text> = [
    "it", "them", "that ally", "that enemy", "that unit", "those units", "that opponent",
    "the first ally", "the second ally",
  ]
  for subject in ["an ally", "a friendly unit", "an opponent"] {
    for start in ["heal", "attack", "swap an enemy with", "swap two units with"] {
      for phrase in phrases {
        effect = "{start} {phrase}"
        with_count = "When {subject} attacks, if you control {counted}, {effect}"
        expected = effects(game, with_count) catch parser.Ambiguous(_) { continue }
        text = "When {subject} meets {things}, {effect}"
        expect (text, effects(game, text)) == (text, expected)

        // A position would be counted differently, and "other" has a rule of its own.
        if phrase.starts_with("the ") or things.contains("other") { continue }
        inverted = "{effect} when {subject} meets {things}"
        expect (inverted, effects(game, inverted)) == (inverted, expected)
      }
    }
  }
}

test "a refusal says what the event names, and how to reword the text" {
  expect refusal("Strike: Destroy it", campaign())
    == `"it" could mean the enemy that the event names, which isn't a target, so say which target `
      + `is meant`
  expect refusal("When this attacks an opponent, deal 1 damage to it", campaign())
    .ends_with(`so choose a target, or write "this" if this card is meant`)
  expect refusal("When an ally meets an ally, heal that ally", game_meeting("an ally"))
    .ends_with(`so write "the first ally" if "an ally" is meant`)
}

test "any record is still written after an event that has a noun" (seed: u32) {
  game = game_meeting(["an ally", "two friendly units", "no items", "a unit"][seed % 4])
  var eventful = copy game.terms
  eventful.events.retain(event => event.name.contains(" "))
  for round in 0..10 {
    card = random_card(eventful, Int(seed) * 10 + round)
    for style in Style.all { expect parse(game, write(game, card, style)) == card }
  }
}
