import ./samples { refusal, skirmish }

fn ability(text: Str) -> Ability { parse(skirmish(), text).abilities[0] }

fn action(text: Str) -> Action { ability(text).clauses[0].effects[0] }

test "an action has a verb, an object and complements" {
  damage = record.Selection { id: 1, quantity: :exactly(Amount { count: 3 }), noun: "damage" }
  enemies = record.Selection {
    id: 2,
    quantity: :up_to(Amount { count: 2 }),
    is_other: true,
    adjectives: ["adjacent", "wounded"],
    noun: "enemy",
  }

  expect action("Inflict 3 dmg on up to two other damaged adjacent foes") == Action {
    verb: "deal",
    object: :chosen(damage),
    complements: [Complement { preposition: "to", target: :chosen(enemies) }],
  }

  expect action("pass") == Action { verb: "pass" }
  expect action("return this card to hand") == Action {
    verb: "return",
    object: :this,
    complements: [Complement { preposition: "to", target: :place(Named { name: "your hand" }) }],
  }
}

test "phrasings of one action have one record" {
  expect action(each("patch up one friendly unit", "MEND 1 ally", "heal target ally"))
    == action("heal an ally")
  expect action(each("heal all allies", "heal every ally")) == action("heal each ally")
  expect action(each("heal one other ally", "heal another target ally"))
    == action("heal another ally")
  expect action("get a coin") == action("gain 1 gold")
}

test "an action that the vocabulary doesn't allow is refused" {
  expect refusal("Juggle an ally") == `expected a verb, but found "Juggle"`
  expect refusal("heal a dragon") == `expected a noun, but found "dragon"`
  expect refusal("draw an Enemy") == `"an Enemy" can't go with "draw", which takes: card`
  expect refusal("deal 2 damage") == `expected "to" and a target, but the ability ends there`
  expect refusal("swap an ally to an enemy") == `expected "with" and a target, but found "to"`
}

test "a doubtful number is refused" {
  expect refusal("draw 2 card") == `"2 card" mixes singular and plural`
  expect refusal("draw a cards") == `"a cards" mixes singular and plural`
  expect refusal("draw up to 0 cards") == `"up to 0" selects nothing`
  expect refusal("draw 99999999999999999999 cards")
    == `expected a target, but found "99999999999999999999"`
}

// Lists the verbs of each clause's costs and effects.
fn outline(text: Str) -> List<Text> {
  ability(text).clauses.map(clause => {
    costs = clause.costs.map(cost => cost.verb).join(" ")
    effects = clause.effects.map(effect => effect.verb).join(" ")
    "{if clause.is_optional { "may " } else { "" }}[{costs}] {effects}"
  })
}

test "each line is an ability" {
  line_break = each("\n", "\r\n\r\n", "\r", "\u{2029}")
  expect parse(skirmish(), "Draw a card.{line_break}Heal an ally{line_break}").abilities
    == [ability("draw a card"), ability("heal an ally")]
  expect parse(skirmish(), " ") == Card {}
}

test "phrasings of one trigger have one record" {
  expect ability(
    each(
      "When this enters, draw a card.",
      "Whenever this unit comes into play you draw a card",
      "Each time this card enters play: draw a card",
      "Enter: Draw 1 card.",
    )
  )
    == Ability {
      trigger: :event(record.Occurrence { name: "enters", subject: :this }),
      clauses: [Clause { effects: [action("draw a card")] }],
    }
}

test "a phase is a trigger" {
  expect ability(each("At the beginning of your turn, pass.", "Dawn: Pass.")).trigger
    == :phase(Named { name: "the start of your turn" })
}

test "an event happens to one thing that the vocabulary allows" {
  expect refusal("When two allies enters, pass")
    == `"two allies" has to be one thing, to set off a trigger`
  expect refusal("When an item attacks, pass").starts_with(`"an item" can't go with "attacks"`)
  expect refusal("When this sneezes, pass") == `expected an event, but found "sneezes"`
  expect refusal("At noon, pass") == `expected a phase, but found "noon"`
}

test "phrasings of one cost have one record" {
  expect outline(
    each(
      "You may pay 1 gold and discard a card to move an ally, then pass.",
      "You may pay 1 gold, discard a card: Move an ally and pass.",
      "You may pay 1 gold, and discard a card. If you do, move an ally and then pass.",
      "May pay 1 gold & discard 1 card -> move 1 ally; pass.",
    )
  ) == ["may [pay discard] move pass"]
}

test "a cost or a choice covers only its own sentence" {
  expect outline("Pay 1 gold to draw a card. Then pass.") == ["[pay] draw", "[] pass"]
  expect outline("Pass, then pay 1 gold to draw a card") == ["[] pass", "[pay] draw"]
  expect outline("Pass, then you may draw a card") == ["[] pass", "may [] draw"]
  expect outline("Pass. Draw a card. Then, heal this.") == ["[] pass draw heal"]
  expect outline("Deal 1 damage to this to draw a card") == ["[deal] draw"]
}

test "a cost whose reach is in doubt is refused" {
  expect refusal("You may pass, then pay 1 gold to draw a card")
    .starts_with(`"pay 1 gold to draw a card" needs a sentence of its own`)
  expect refusal("Exhaust this: Draw a card. Gain 1 gold.")
    .starts_with(`"Gain 1 gold" may or may not be paid for by the cost before the colon`)
}

test "nothing is skipped" {
  expect refusal("Draw a card twice") == `expected the end of the sentence, but found "twice"`
  expect refusal("Draw a card, then") == "expected a verb, but the ability ends there"
  expect refusal("When this enters.") == `expected a verb, but found "."`
  expect refusal("Deal 1 damage to draw a card") == `expected "to" and a target, but found "to"`
  expect parse(skirmish(), "Pass.\nPass. Flying") fails cursor.Unreadable {
    span: tokens.Span { start: 12, end: 18 },
    ..,
  }
}
