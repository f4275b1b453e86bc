import ./samples { ability, outline, refusal, skirmish }

fn action(text: Str) -> Action { ability(text).clauses[0].effects[0] }

test "an action has a verb, an object and complements" {
  damage = record.Selection { id: 1, quantity: :exactly(Amount { count: 3 }), noun: "damage" }
  enemies = record.Selection {
    id: 2,
    quantity: :up_to(Amount { count: 2 }),
    is_other: true,
    adjectives: ["adjacent", "wounded"],
    noun: "enemy",
  }

  expect action("Inflict 3 dmg on up to two other damaged adjacent foes") == Action {
    verb: "deal",
    object: :chosen(damage),
    complements: [record.Complement { preposition: "to", target: :chosen(enemies) }],
  }

  expect action("pass") == Action { verb: "pass" }
  expect action("return this card to hand") == Action {
    verb: "return",
    object: :this,
    complements: [
      record.Complement { preposition: "to", target: :place(Named { name: "your hand" }) },
    ],
  }
}

test "phrasings of one action have one record" {
  expect action(each("patch up one friendly unit", "MEND 1 ally", "heal target ally"))
    == action("heal an ally")
  expect action(each("heal all allies", "heal every ally")) == action("heal each ally")
  expect action(each("heal one other ally", "heal another target ally"))
    == action("heal another ally")
  expect action("get a coin") == action("gain 1 gold")
}

test "an action that the vocabulary doesn't allow is refused" {
  expect refusal("Juggle an ally") == `expected a verb, but found "Juggle"`
  expect refusal("heal a dragon") == `expected a noun, but found "dragon"`
  expect refusal("draw an Enemy") == `"an Enemy" can't go with "draw", which takes: card`
  expect refusal("deal 2 damage") == `expected "to" and a target, but the ability ends there`
  expect refusal("swap an ally to an enemy") == `expected "with" and a target, but found "to"`
}

test "a doubtful number is refused" {
  expect refusal("draw 2 card") == `"2 card" mixes singular and plural`
  expect refusal("draw a cards") == `"a cards" mixes singular and plural`
  expect refusal("draw up to 0 cards") == `"up to 0" selects nothing`
  expect refusal("draw 99999999999999999999 cards")
    == `expected a target, but found "99999999999999999999"`
}

test "each line is an ability" {
  line_break = each("\n", "\r\n\r\n", "\r", "\u{2029}")
  expect parse(skirmish(), "Draw a card.{line_break}Heal an ally{line_break}").abilities
    == [ability("draw a card"), ability("heal an ally")]
  expect parse(skirmish(), " ") == Card {}
}

test "nothing is skipped" {
  expect refusal("Draw a card twice") == `expected the end of the sentence, but found "twice"`
  expect refusal("Draw a card, then") == "expected a verb, but the ability ends there"
  expect refusal("When this enters.") == `expected a verb, but found "."`
  expect refusal("Deal 1 damage to draw a card") == `expected "to" and a target, but found "to"`
  expect parse(skirmish(), "Pass.\nPass. Flying") fails cursor.Unreadable {
    span: tokens.Span { start: 12, end: 18 },
    ..,
  }
}

test "a verb without prepositions can have several objects" {
  expect ability("Exhaust this and 2 items to choose an ally, an enemy, and a unit")
    == ability("Exhaust this and exhaust 2 items to choose an ally; choose an enemy; choose a unit")
  expect outline("Search your deck and discards") == ["[] search search"]
  expect refusal("Deal 2 damage to an ally and an enemy") == `expected a verb, but found "an"`
}
