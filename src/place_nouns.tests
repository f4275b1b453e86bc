// A place that counts as a noun, such as "the top card of your deck", can't be pointed back at.

import json
import ./cursor
import ./parser { Ambiguous, parse }
import ./samples { add_card_place, campaign, readings, refused_words, top_card, varied, wordings }
import ./terms

test "nothing points back at a place that counts as a card, as that would be printed as the next card" {
  words = each("it", "that card", "the first card")
  expect refused_words("Discard {top_card}, then return {words} to your hand", campaign()) == words
}

test "a reading doesn't advise naming the top card again" {
  found = readings("Discard {top_card}, then draw a card, then discard it", campaign())
  expect found.map(reading => reading.text.count(top_card)) == [1, 1]
  expect found.map(reading => reading.phrase) == ["the first card", "the second card"]
  expect parse(campaign(), "Discard this and {top_card}, then discard it") fails Ambiguous {
    message: `"it" could mean "this" (write "this") or "the top card of your deck" (a place that can't be pointed back at)`,
    ..,
  }
}

test "the top card may be named twice, and other places may be pointed back at" {
  twice = "Discard {top_card}, then return {top_card} to your hand."
  expect wordings(twice, campaign()).0 == twice
  expect wordings("Search your deck, then shuffle it", campaign()).0
    == "Search your deck, then shuffle your deck."
}

// Any one of a place's spellings may be the one that says that it's a card.
test "no accepted text or reading takes more cards off the deck than the designer named" {
  (name, short, synonym) = each(
    ("the top card", "top", "the deck's top"),
    ("the top", "top card", "the deck's top"),
    ("the top", "top", "the top card"),
  )
  game = varied(campaign(), edited => {
    add_card_place(edit edited, terms.Place { name, short, synonyms: [synonym] })
    edited.adjectives[1].describes.append([name, "card"])
    edited.events[0].subjects.push(name)
  })

  place = each(name, short, synonym)
  start = each(
    "Discard {place}.",
    "When {place} enters,",
    "Pass if {place} is tapped.",
    "Discard {place} or pass. Draw a card.",
    "Discard this, a card and {place}.",
    "Draw two cards. Discard {place}. If you have a card,",
  )
  for words in ["it", "that card", "the card", "the first card", "the second single card"] {
    for text in ["{start} discard {words}", "{start} pass. Pass if {words} is tapped"] {
      found = readings(text, game) catch cursor.Unreadable(_) { continue }
      var cards = List<Text>()
      for tried in [text] + found.map(reading => reading.text) {
        card = json.encode(parse(game, tried) catch _ { continue })
        expect (tried, card.count("\"{name}\"")) == (tried, 1)
        expect not cards.has(card)
        cards.push(card)
      }
    }
  }
}
