// A place that counts as a noun, such as "the top card of your deck", can't be pointed back at.

import json
import ./cursor
import ./parser { Ambiguous, parse }
import ./samples {
  add_card_place, campaign, readings, refused_words, skirmish_with, top_card, varied, wordings,
}
import ./terms
import ./vocabulary { Vocabulary }

test "nothing points back at a place that counts as a card, as that would be printed as the next card" {
  words = each("it", "that card", "the first card")
  expect refused_words("Discard {top_card}, then return {words} to your hand", campaign()) == words
}

test "a reading doesn't advise naming the top card again" {
  found = readings("Discard {top_card}, then draw a card, then discard it", campaign())
  expect found.map(reading => reading.text.count(top_card)) == [1, 1]
  expect found.map(reading => reading.phrase) == ["the first card", "the second card"]
  expect parse(campaign(), "Discard this and {top_card}, then discard it") fails Ambiguous {
    message: `"it" could mean "this" (write "this") or "the top card of your deck" (a place that can't be pointed back at)`,
    ..,
  }
}

test "the top card may be named twice, and other places may be pointed back at" {
  twice = "Discard {top_card}, then return {top_card} to your hand."
  expect wordings(twice, campaign()).0 == twice
  expect wordings("Search your deck, then shuffle it", campaign()).0
    == "Search your deck, then shuffle your deck."
}

// Only its synonym says that "the top" is a card.
fn game_with_top() -> Vocabulary {
  skirmish_with(game => {
    add_card_place(edit game, terms.Place { name: "the top", synonyms: ["the top card"] })
    game.adjectives[1].describes.append(["the top", "card"])
    game.events[0].subjects.push("the top")
  })
}

test "a place's reading keeps it, if the text hasn't called that place by a noun" {
  text = "Discard the top, then draw a card, then discard it"
  expect readings(text, game_with_top()).map(reading => reading.phrase) == ["it", "that card"]
  expect parse(game_with_top(), text) fails Ambiguous {
    message: `"it" could mean "the top" (a place that can't be pointed back at) or "a card" (write "that card")`,
    ..,
  }
}

test "a plural goes by the words that a place is named again with, until it gets a new one" {
  (start, is_clear) = each(
    ("When the top card enters, discard the top.", true),
    ("When the top card enters, discard the top card.", false),
    ("When the top enters, discard the top card.", false),
    ("When the top card enters, discard the top. Pass if the top is exhausted.", false),
    ("When the top enters, discard the top. Discard the top card to pass.", false),
  )
  expect refused_words("{start} Draw two cards, then discard those cards", game_with_top())
    == if is_clear { "accepted" } else { "those cards" }
}

test "a plural doesn't cover a place by an adjective that it had before it was named again" {
  start = "If the top card is exhausted, discard the top card and two exhausted cards, then discard"
  expect refused_words("{start} those exhausted cards", game_with_top()) == "accepted"
  expect refused_words("{start} those cards", game_with_top()) == "those cards"
}

// Any one of a place's spellings may be the one that says that it's a card.
test "no accepted text or reading takes more cards off the deck than the designer named" {
  (name, short, synonym) = each(
    ("the top card", "top", "the deck's top"),
    ("the top", "top card", "the deck's top"),
    ("the top", "top", "the top card"),
  )
  game = varied(campaign(), edited => {
    add_card_place(edit edited, terms.Place { name, short, synonyms: [synonym] })
    edited.adjectives[1].describes.append([name, "card"])
    edited.events[0].subjects.push(name)
  })

  place = each(name, short, synonym)
  start = each(
    "Discard {place}.",
    "When {place} enters,",
    "Pass if {place} is tapped.",
    "Discard {place} or pass. Draw a card.",
    "Discard this, a card and {place}.",
    "Draw two cards. Discard {place}. If you have a card,",
  )
  for words in ["it", "that card", "the card", "the first card", "the second single card"] {
    for text in ["{start} discard {words}", "{start} pass. Pass if {words} is tapped"] {
      found = readings(text, game) catch cursor.Unreadable(_) { continue }
      var cards = List<Text>()
      for tried in [text] + found.map(reading => reading.text) {
        card = json.encode(parse(game, tried) catch _ { continue })
        expect (tried, card.count("\"{name}\"")) == (tried, 1)
        expect not cards.has(card)
        cards.push(card)
      }
    }
  }
}
