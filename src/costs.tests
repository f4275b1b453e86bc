// What a cost covers, and how it may end: with "to", an arrow, a colon or "If you do,".

import ./cursor { Unreadable }
import ./parser { parse }
import ./phrasings { phrase_card, phrase_with_colon }
import ./random_cards { random_card }
import ./samples { ability, outline, refusal, refused_words, skirmish, wordings }
import ./tokens { Span }

test "phrasings of one cost have one record" {
  expect outline(
    each(
      "You may pay 1 gold and discard a card to move an ally, then pass.",
      "You may pay 1 gold, discard a card: Move an ally and pass.",
      "You may pay 1 gold, and discard a card. If you do, move an ally and then pass.",
      "May pay 1 gold & discard 1 card -> move 1 ally; pass.",
    )
  ) == ["may [pay discard] move pass"]
}

test "a cost or you may covers only its own sentence" {
  expect outline("Pay 1 gold to draw a card. Then pass.") == ["[pay] draw", "[] pass"]
  expect outline("Pass, then pay 1 gold to draw a card") == ["[] pass", "[pay] draw"]
  expect outline("Pass, then you may draw a card") == ["[] pass", "may [] draw"]
  expect outline("Pass. Draw a card. Then, heal this.") == ["[] pass draw heal"]
  expect outline("Deal 1 damage to this to draw a card") == ["[deal] draw"]
}

test "a cost whose scope is in doubt is refused" {
  expect refusal("You may pass, then pay 1 gold to draw a card")
    .starts_with(`"pay 1 gold to draw a card" needs a sentence of its own`)
  expect refusal("Pay 1 gold, then discard a card: Pass")
    .starts_with(`"discard a card: Pass" may or may not have more costs before it`)
  expect refusal("Exhaust this: Draw a card. Gain 1 gold.")
    .starts_with(`"Gain 1 gold" may or may not be paid for by the cost before the colon`)
}

test "a cost with a colon isn't taken into the ability before it" {
  swallowed = "When this enters, draw a card. Exhaust this: Gain 1 gold."
  expect parse(skirmish(), swallowed) fails Unreadable { span: Span { start: 31, end: 56 }, .. }

  expect refusal("{each("Draw a card", "Exhaust this: Pass")}. Pay 1 gold: Heal an ally.")
    == `"Pay 1 gold: Heal an ally" may or may not be an ability of its own, so put it on a new line, `
      + `or write its cost with "to"`

  expect parse(skirmish(), "When this enters, draw a card.\nExhaust this: Gain 1 gold.").abilities
    == [ability("When this enters, draw a card"), ability("Exhaust this to gain 1 gold")]
  expect parse(skirmish(), "When this enters, exhaust this: Gain 1 gold.").abilities
    == [ability("When this enters, exhaust this to gain 1 gold")]
}

test "a cost's colon is told from the colon of choose one" {
  expect refusal("Choose one: Draw a card; or pass. Exhaust this: Gain 1 gold")
    .starts_with(`"Exhaust this: Gain 1 gold" may or may not be an ability of its own`)
  expect wordings("Exhaust this: Choose one: Draw a card; or gain 1 gold").1
    == "Exhaust this → draw 1 card or gain 1 gold."
}

// A player takes a colon to begin an ability, which no earlier sentence or its trigger is part of.
test "a cost with a colon is refused in every sentence but the first of its line" (seed: u32) {
  game = skirmish()
  for round in Int(seed) * 10..Int(seed) * 10 + 10 {
    ability = random_card(game.terms, round).abilities[0]
    for at, clause in ability.clauses {
      if at == 0 or clause.costs.is_empty() { continue }
      (text, span) = phrase_with_colon(game.terms, ability, at, round)
      expect parse(game, text) fails Unreadable { span, .. }
    }
  }
}

test "if you do needs its comma, as what follows may only repeat the cost" {
  text = each(
    "You may discard a card. If you do discard a card, draw two cards",
    "You may pay 1 gold. If you do draw a card",
  )
  expect refused_words(text) == "do"
  expect refusal(text).ends_with(`just "If you do," and its comma, and don't repeat the cost`)
  expect wordings("You may discard a card. If you do, draw two cards").0
    == "You may discard a card to draw two cards."
}

test "if you do needs a cost before it" {
  expect refusal("If you do, draw a card").starts_with(`"do" can only follow a cost`)
}

// Until the comma, a designer may still be saying what the player did or didn't do.
test "nothing between if you do, or don't, and its comma is taken for an effect" (seed: u32) {
  game = skirmish()
  for round in Int(seed) * 10..Int(seed) * 10 + 10 {
    pieces = phrase_card(game.terms, random_card(game.terms, round), round)
    for at, piece in pieces {
      if not piece.lower_ascii().contains("if you do") { continue }

      before = "{pieces[..at].join(" ")} {piece.trim_suffix(",")}"
      for repeated in ["", "pass,", "discard a card,", "pay 1 gold and exhaust this, then"] {
        text = "{before} {repeated} {pieces[at + 1..].join(" ")}"
        expect parse(game, text) fails Unreadable { span, .. }
          and text[span.start..span.end].lower_ascii().starts_with("do")
          and before.size - piece.size < span.start < before.size
      }
    }
  }
}
