// Where a trigger may stand, where it ends, and what it covers.

import json
import ./cursor { Unreadable }
import ./parser { parse }
import ./phrasings { is_lone_effect, phrase_card }
import ./random_cards { random_card }
import ./record { Ability, Card, Clause, Named }
import ./samples { ability, refusal, skirmish }
import ./terms { Verb }
import ./tokens { Span }
import ./vocabulary { Vocabulary }

test "phrasings of one trigger have one record" {
  expect ability(
    each(
      "When this enters, draw a card.",
      "Whenever this unit comes into play you draw a card",
      "Each time this card enters play: draw a card",
      "Enter: Draw 1 card.",
    )
  )
    == Ability {
      trigger: :event(record.Occurrence { name: "enters", subject: :this }),
      clauses: [Clause { effects: [ability("draw a card").clauses[0].effects[0]] }],
    }
}

test "a phase is a trigger" {
  expect ability(each("At the beginning of your turn, pass.", "Dawn: Pass.")).trigger
    == :phase(Named { name: "the start of your turn" })
}

test "an event happens to one thing that the vocabulary allows" {
  expect refusal("When two allies enters, pass")
    == `"two allies" has to be one thing, to set off a trigger`
  expect refusal("When an item attacks, pass").starts_with(`"an item" can't go with "attacks"`)
  expect refusal("When this sneezes, pass") == `expected an event, but found "sneezes"`
  expect refusal("At noon, pass") == `expected a phase, but found "noon"`
}

test "a trigger can follow a single effect" {
  expect ability("You may heal it when an ally enters.")
    == ability("When an ally enters, you may heal it.")
  expect refusal("Pay 1 gold to heal it when an ally enters.")
    .starts_with(`"when an ally enters" could cover all`)
  expect ability("Draw a card at the start of your turn") == ability("Dawn: Draw a card.")
  expect refusal("Pass, then draw a card when this enters")
    .starts_with(`"when this enters" could cover all`)
  expect refusal("Draw a card when this enters. Pass.")
    == `expected the end of the ability, but found "Pass"`
}

test "a trigger at the end doesn't take in a cost that a mark has closed" {
  text = each(
    "Exhaust this: Draw a card at the end of the round",
    "Pay 1 gold. If you do, draw a card at the start of your turn",
    "Exhaust this → draw a card when an ally enters",
  )
  expect refusal(text).contains("could cover all of this sentence or just its end")
}

test "a trigger at the end doesn't put off a cost or a condition" {
  sentence = each(
    "Pay 1 gold to draw a card",
    "If you control an ally, draw a card",
    "Draw a card unless this is wounded",
  )
  trigger = each("at the end of the round", "when this enters")
  expect refusal("{sentence} {trigger}").starts_with("\"{trigger}\" could cover all")
}

// House wording puts the trigger first, where it covers everything. That only keeps the meaning if
// the text had nothing that could happen sooner.
test "a trigger at the end is only accepted if it has to cover all of the text" (seed: u32) {
  game = skirmish()
  for round in Int(seed) * 100..Int(seed) * 100 + 100 {
    ability = random_card(game.terms, round).abilities[0]
    if ability.trigger is not none { continue }

    pieces = phrase_card(game.terms, Card { abilities: [ability] }, round)
    sentences = pieces[..pieces.size - 1].join(" ")
    body = sentences.trim_suffix(".")
    for trigger in ["at the end of the round", "when this enters"] {
      text = "{body} {trigger}"
      span = Span { start: body.size + 1, end: text.size }
      if is_lone_effect(ability) {
        expect (text, parse(game, text)) == (text, parse(game, "{trigger}, {body}"))
      } else if not body.contains(".") {
        expect parse(game, text) fails Unreadable { span, .. }
      } else {
        expect parse(game, text) fails Unreadable { .. }
      }
    }
  }
}

test "words before a trigger are refused first" {
  expect refusal("Flying when this enters, draw a card") == `expected a verb, but found "Flying"`
}

test "an ability has one trigger" {
  expect refusal("{each("", "Dawn: ")}Pass. When this enters, pass.")
    == `expected a new line before another ability, but found "When"`
}

test "an at inside a term doesn't begin a trigger" {
  game = Vocabulary.from_json("""
    \{"nouns": [\{"name": "card"}], "places": [\{"name": "the night market"}],
     "verbs": [\{"name": "look at", "objects": ["the night market"]}],
     "phases": [\{"name": "the night"}]}
    """)
  expect parse(game, "Look at the night market").abilities[0].trigger is none
}

test "a trigger needs its comma if it could end in two places" {
  game = Vocabulary.from_json("""
    \{"verbs": [\{"name": "pass"}],
     "events": [\{"name": "attacks", "subjects": ["this"]},
                \{"name": "attacks you", "subjects": ["this"]}]}
    """)
  expect parse(game, "When this attacks you may pass") fails Unreadable {
    message: `"attacks you" may or may not be all part of the trigger, so put a comma where that ends`,
    ..,
  }
}

test "text without its trigger's comma is accepted if just one place for that comma reads well" {
  tail = each("you", "you may", "may", "if this is hurt", "pass to", "alone", "by night")
  names: List<Text> = ["dusk", "dusk {tail}"]
  game = Vocabulary.from_json(json.encode(terms.Terms {
    adjectives: [terms.Adjective { name: "hurt", describes: ["this"] }],
    verbs: [Verb { name: "pass" }],
    events: names.map(name => terms.Event { name, subjects: ["this"] }),
    phases: names.map(name => terms.Phase { name }),
  }))

  words = "{each("when this", "at")} {names[1]} pass".words().list()
  var readings = List<Card>()
  for at in 1..words.size {
    readings.push(parse(game, "{words[..at].join(" ")}, {words[at..].join(" ")}") catch _ {
      continue
    })
  }

  if readings is [only] {
    expect parse(game, words.join(" ")) == only
  } else {
    expect parse(game, words.join(" ")) fails Unreadable { .. }
  }
}
