// A noun in an event, such as the "enemy" of "attacks an enemy", is like what a condition counts.

import ./samples { campaign, refused_words, wordings }

test "it isn't given to another target, or to this card, past what an event names" {
  text = each(
    "When this attacks an enemy, destroy it.",
    "Strike: Destroy it.",
    "When an ally attacks an enemy, exhaust it.",
    "When this attacks an opponent, deal 1 damage to it.",
    "Destroy it when this attacks an enemy.",
  )
  expect refused_words(text, campaign()) == "it"
}

test "house wording doesn't say it where that could be what an event names" {
  text = "When an ally attacks an enemy, exhaust that ally."
  expect wordings(text, campaign()) == (text, text)
}

test "it passes what an event names if its verb can't take that" {
  expect wordings("When this deals damage, heal it", campaign()).0
    == "When this deals damage, heal this."
  expect wordings("When this attacks an enemy, draw a card, then discard it", campaign()).1
    == "Strike: Draw 1 card; discard it."
}
