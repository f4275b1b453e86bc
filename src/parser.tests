import json
import ./samples { refusal, refused_words, skirmish, wordings }

fn ability(text: Str) -> Ability { parse(skirmish(), text).abilities[0] }

fn action(text: Str) -> Action { ability(text).clauses[0].effects[0] }

test "an action has a verb, an object and complements" {
  damage = record.Selection { id: 1, quantity: :exactly(Amount { count: 3 }), noun: "damage" }
  enemies = record.Selection {
    id: 2,
    quantity: :up_to(Amount { count: 2 }),
    is_other: true,
    adjectives: ["adjacent", "wounded"],
    noun: "enemy",
  }

  expect action("Inflict 3 dmg on up to two other damaged adjacent foes") == Action {
    verb: "deal",
    object: :chosen(damage),
    complements: [record.Complement { preposition: "to", target: :chosen(enemies) }],
  }

  expect action("pass") == Action { verb: "pass" }
  expect action("return this card to hand") == Action {
    verb: "return",
    object: :this,
    complements: [
      record.Complement { preposition: "to", target: :place(Named { name: "your hand" }) },
    ],
  }
}

test "phrasings of one action have one record" {
  expect action(each("patch up one friendly unit", "MEND 1 ally", "heal target ally"))
    == action("heal an ally")
  expect action(each("heal all allies", "heal every ally")) == action("heal each ally")
  expect action(each("heal one other ally", "heal another target ally"))
    == action("heal another ally")
  expect action("get a coin") == action("gain 1 gold")
}

test "target is refused after each, every or all, as it may mean only the chosen ones" {
  text = each(
    "Choose up to two enemies. Deal 2 damage to each target enemy",
    "Exhaust two target enemies, then destroy all target enemies",
    "Heal every other target ally",
  )
  expect refused_words(text) == "target" and refusal(text).ends_with("or else leave the word out")
  expect wordings("Exhaust two target enemies").0 == "Exhaust two enemies."
}

test "an action that the vocabulary doesn't allow is refused" {
  expect refusal("Juggle an ally") == `expected a verb, but found "Juggle"`
  expect refusal("heal a dragon") == `expected a noun, but found "dragon"`
  expect refusal("draw an Enemy") == `"an Enemy" can't go with "draw", which takes: card`
  expect refusal("deal 2 damage") == `expected "to" and a target, but the ability ends there`
  expect refusal("swap an ally to an enemy") == `expected "with" and a target, but found "to"`
}

test "a doubtful number is refused" {
  expect refusal("draw 2 card") == `"2 card" mixes singular and plural`
  expect refusal("draw a cards") == `"a cards" mixes singular and plural`
  expect refusal("draw up to 0 cards") == `"up to 0" selects nothing`
  expect refusal("draw 99999999999999999999 cards")
    == `expected a target, but found "99999999999999999999"`
}

// Lists the verbs of each clause's costs and effects.
fn outline(text: Str) -> List<Text> {
  ability(text).clauses.map(clause => {
    costs = clause.costs.map(cost => cost.verb).join(" ")
    effects = clause.effects.map(effect => effect.verb).join(" ")
    "{if clause.is_optional { "may " } else { "" }}[{costs}] {effects}"
  })
}

test "each line is an ability" {
  line_break = each("\n", "\r\n\r\n", "\r", "\u{2029}")
  expect parse(skirmish(), "Draw a card.{line_break}Heal an ally{line_break}").abilities
    == [ability("draw a card"), ability("heal an ally")]
  expect parse(skirmish(), " ") == Card {}
}

test "phrasings of one trigger have one record" {
  expect ability(
    each(
      "When this enters, draw a card.",
      "Whenever this unit comes into play you draw a card",
      "Each time this card enters play: draw a card",
      "Enter: Draw 1 card.",
    )
  )
    == Ability {
      trigger: :event(record.Occurrence { name: "enters", subject: :this }),
      clauses: [Clause { effects: [action("draw a card")] }],
    }
}

test "a phase is a trigger" {
  expect ability(each("At the beginning of your turn, pass.", "Dawn: Pass.")).trigger
    == :phase(Named { name: "the start of your turn" })
}

test "an event happens to one thing that the vocabulary allows" {
  expect refusal("When two allies enters, pass")
    == `"two allies" has to be one thing, to set off a trigger`
  expect refusal("When an item attacks, pass").starts_with(`"an item" can't go with "attacks"`)
  expect refusal("When this sneezes, pass") == `expected an event, but found "sneezes"`
  expect refusal("At noon, pass") == `expected a phase, but found "noon"`
}

test "phrasings of one cost have one record" {
  expect outline(
    each(
      "You may pay 1 gold and discard a card to move an ally, then pass.",
      "You may pay 1 gold, discard a card: Move an ally and pass.",
      "You may pay 1 gold, and discard a card. If you do, move an ally and then pass.",
      "May pay 1 gold & discard 1 card -> move 1 ally; pass.",
    )
  ) == ["may [pay discard] move pass"]
}

test "a cost or you may covers only its own sentence" {
  expect outline("Pay 1 gold to draw a card. Then pass.") == ["[pay] draw", "[] pass"]
  expect outline("Pass, then pay 1 gold to draw a card") == ["[] pass", "[pay] draw"]
  expect outline("Pass, then you may draw a card") == ["[] pass", "may [] draw"]
  expect outline("Pass. Draw a card. Then, heal this.") == ["[] pass draw heal"]
  expect outline("Deal 1 damage to this to draw a card") == ["[deal] draw"]
}

test "a cost whose scope is in doubt is refused" {
  expect refusal("You may pass, then pay 1 gold to draw a card")
    .starts_with(`"pay 1 gold to draw a card" needs a sentence of its own`)
  expect refusal("Pay 1 gold, then discard a card: Pass")
    .starts_with(`"discard a card: Pass" may or may not have more costs before it`)
  expect refusal("Exhaust this: Draw a card. Gain 1 gold.")
    .starts_with(`"Gain 1 gold" may or may not be paid for by the cost before the colon`)
}

test "a cost with a colon isn't taken into the ability before it" {
  swallowed = "When this enters, draw a card. Exhaust this: Gain 1 gold."
  expect parse(skirmish(), swallowed) fails cursor.Unreadable {
    span: Span { start: 31, end: 56 },
    ..,
  }

  expect refusal("{each("Draw a card", "Exhaust this: Pass")}. Pay 1 gold: Heal an ally.")
    == `"Pay 1 gold: Heal an ally" may or may not be an ability of its own, so put it on a new line, `
      + `or write its cost with "to"`

  expect parse(skirmish(), "When this enters, draw a card.\nExhaust this: Gain 1 gold.").abilities
    == [ability("When this enters, draw a card"), ability("Exhaust this to gain 1 gold")]
  expect parse(skirmish(), "When this enters, exhaust this: Gain 1 gold.").abilities
    == [ability("When this enters, exhaust this to gain 1 gold")]
}

test "nothing is skipped" {
  expect refusal("Draw a card twice") == `expected the end of the sentence, but found "twice"`
  expect refusal("Draw a card, then") == "expected a verb, but the ability ends there"
  expect refusal("When this enters.") == `expected a verb, but found "."`
  expect refusal("Deal 1 damage to draw a card") == `expected "to" and a target, but found "to"`
  expect parse(skirmish(), "Pass.\nPass. Flying") fails cursor.Unreadable {
    span: tokens.Span { start: 12, end: 18 },
    ..,
  }
}

fn conditions(text: Str) -> List<Condition> { ability("{text}, pass").clauses[0].conditions }

fn allies(bound: Bound) -> Condition {
  :count(record.Tally { relation: "control", bound, noun: "ally" })
}

test "phrasings of one minimum have one record" {
  expect conditions(
    each(
      "If you control two or more allies",
      "If you control two allies",
      "If you control 2+ allies",
      "If you control at least 2 allies",
      "If you control more than one ally",
      "Unless you control fewer than two allies",
      "Unless you control at most one ally",
    )
  ) == [allies(:at_least(Amount { count: 2 }))]
}

test "phrasings of one maximum have one record" {
  expect conditions(
    each(
      "If you control two or fewer allies",
      "If you control no more than two allies",
      "If you control less than 3 allies",
      "Unless you control three allies",
      "Unless you control more than two allies",
    )
  ) == [allies(:at_most(Amount { count: 2 }))]

  expect conditions(
    each("If you control no allies", "If you control 0 allies", "Unless you control an ally")
  ) == [allies(:no)]
}

test "a condition can ask about a target's state" {
  unhurt: Condition =
    :state(record.State { subject: :this, adjective: "wounded", is_negated: true })
  expect conditions(
    each("If this isn't damaged", "Unless this is wounded", "Enter: If it's not wounded")
  ) == [unhurt]
  expect conditions("If this is not wounded and you control no allies") == [unhurt, allies(:no)]
  expect conditions("If this is wounded") == conditions("Unless this isn't wounded")
}

test "unless isn't put before a condition on a group" {
  expect refusal("Choose two allies. Destroy them unless they are wounded")
    == `"they are wounded" is about a group, so after "unless" it could mean all of them or any. `
      + `Use "if", with or without "not", which asks about every one`
}

test "a group can follow if, and one thing or a count can follow unless" {
  on_group = ability("Choose two allies. Destroy them if they are not wounded")
  on_one = ability("Choose an ally. Destroy it unless it is wounded")
  subject: Target = :earlier(record.Reference { id: 1 })
  expect each(on_group, on_one).clauses[1].conditions
    == [:state(record.State { subject, adjective: "wounded", is_negated: true })]
  expect ability("Draw a card unless you control two allies").clauses[0].conditions
    == [allies(:at_most(Amount { count: 1 }))]
}

test "a condition can follow a single action, and covers only its own sentence" {
  expect ability("You may draw a card if you have 3 gold. Pass.")
    == ability("If you have 3 gold, then you may draw a card. Pass.")
  expect outline("If you have 3 gold, draw a card, then heal this. Pass.")
    == ["[] draw heal", "[] pass"]
  expect outline("Move an ally, then if it is wounded, heal it") == ["[] move", "[] heal"]
}

test "a condition whose scope is in doubt is refused" {
  start = each("Pass and draw a card", "Pass, then draw a card", "Pay 1 gold to draw a card")
  expect refusal("{start} if this is wounded").starts_with(`"if" could cover all of this sentence`)
  expect refusal("Draw a card if this is wounded, then pass")
    == `expected the end of the sentence, but found ","`
  expect refusal("Unless this is wounded and this is exhausted, pass")
    == `expected a verb, but found "and"`
}

test "a condition that tests nothing is refused" {
  amount = each("0 or more", "fewer than 0", "more than 9223372036854775807")
  expect refusal("If you have {amount} gold, pass").ends_with("always holds, or never does")
}

test "a trigger can follow a single effect" {
  expect ability("You may heal it when an ally enters.")
    == ability("When an ally enters, you may heal it.")
  expect refusal("Pay 1 gold to heal it when an ally enters.")
    .starts_with(`"when an ally enters" could cover all`)
  expect ability("Draw a card at the start of your turn") == ability("Dawn: Draw a card.")
  expect refusal("Pass, then draw a card when this enters")
    .starts_with(`"when this enters" could cover all`)
  expect refusal("Draw a card when this enters. Pass.")
    == `expected the end of the ability, but found "Pass"`
}

test "a trigger at the end doesn't take in a cost that a mark has closed" {
  text = each(
    "Exhaust this: Draw a card at the end of the round",
    "Pay 1 gold. If you do, draw a card at the start of your turn",
    "Exhaust this → draw a card when an ally enters",
  )
  expect refusal(text).contains("could cover all of this sentence or just its end")
}

test "a trigger at the end doesn't put off a cost or a condition" {
  sentence = each(
    "Pay 1 gold to draw a card",
    "If you control an ally, draw a card",
    "Draw a card unless this is wounded",
  )
  trigger = each("at the end of the round", "when this enters")
  expect refusal("{sentence} {trigger}").starts_with("\"{trigger}\" could cover all")
}

test "words before a trigger are refused first" {
  expect refusal("Flying when this enters, draw a card") == `expected a verb, but found "Flying"`
}

test "an ability has one trigger" {
  expect refusal("{each("", "Dawn: ")}Pass. When this enters, pass.")
    == `expected a new line before another ability, but found "When"`
}

test "an at inside a term doesn't begin a trigger" {
  game = Vocabulary.from_json("""
    \{"nouns": [\{"name": "card"}], "places": [\{"name": "the night market"}],
     "verbs": [\{"name": "look at", "objects": ["the night market"]}],
     "phases": [\{"name": "the night"}]}
    """)
  expect parse(game, "Look at the night market").abilities[0].trigger is none
}

test "a verb without prepositions can have several objects" {
  expect ability("Exhaust this and 2 items to choose an ally, an enemy, and a unit")
    == ability("Exhaust this and exhaust 2 items to choose an ally; choose an enemy; choose a unit")
  expect outline("Search your deck and discards") == ["[] search search"]
  expect refusal("Deal 2 damage to an ally and an enemy") == `expected a verb, but found "an"`
}

test "a comma may set off a condition or a trigger" {
  ending = each("if this is wounded", "when this enters", "at the end of the round")
  expect ability("Draw a card, {ending}") == ability("Draw a card {ending}")
  expect conditions("If this is wounded, and you have 2 gold").size == 2
}

test "a trigger needs its comma if it could end in two places" {
  game = Vocabulary.from_json("""
    \{"verbs": [\{"name": "pass"}],
     "events": [\{"name": "attacks", "subjects": ["this"]},
                \{"name": "attacks you", "subjects": ["this"]}]}
    """)
  expect parse(game, "When this attacks you may pass") fails cursor.Unreadable {
    message: `"attacks you" may or may not be all part of the trigger, so put a comma where that ends`,
    ..,
  }
}

test "text without its trigger's comma is accepted if just one place for that comma reads well" {
  tail = each("you", "you may", "may", "if this is hurt", "pass to", "alone", "by night")
  names: List<Text> = ["dusk", "dusk {tail}"]
  game = Vocabulary.from_json(json.encode(terms.Terms {
    adjectives: [terms.Adjective { name: "hurt", describes: ["this"] }],
    verbs: [Verb { name: "pass" }],
    events: names.map(name => terms.Event { name, subjects: ["this"] }),
    phases: names.map(name => terms.Phase { name }),
  }))

  words = "{each("when this", "at")} {names[1]} pass".words().list()
  var readings = List<Card>()
  for at in 1..words.size {
    readings.push(parse(game, "{words[..at].join(" ")}, {words[at..].join(" ")}") catch _ {
      continue
    })
  }

  if readings is [only] {
    expect parse(game, words.join(" ")) == only
  } else {
    expect parse(game, words.join(" ")) fails cursor.Unreadable { .. }
  }
}
