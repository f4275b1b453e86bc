import json
import ./samples { skirmish }

fn action(text: Str) -> Action {
  game = skirmish()
  var parser = Parser {
    vocabulary: game,
    input: Cursor(text, tokens.Span { start: 0, end: text.size }),
  }

  parser.action()
}

fn refusal(text: Str) -> Text {
  _ = action(text) catch cursor.Unreadable(e) { return e.message }
  "accepted"
}

test "an action has a verb, an object and complements" {
  expect json.equals(
    json.encode(action("Inflict 2 dmg on up to two other damaged adjacent foes")),
    """
      \{"verb": "deal",
       "object": \{"type": "chosen", "id": 1, "quantity": \{"type": "exactly", "count": 2},
         "is_other": false, "adjectives": [], "noun": "damage"},
       "complements": [\{"preposition": "to", "target":
         \{"type": "chosen", "id": 2, "quantity": \{"type": "up_to", "count": 2},
          "is_other": true, "adjectives": ["adjacent", "wounded"], "noun": "enemy"}}]}
      """,
  )
  expect action("pass") == Action { verb: "pass" }
  expect action("return this card to hand") == Action {
    verb: "return",
    object: :this,
    complements: [Complement { preposition: "to", target: :place(Named { name: "your hand" }) }],
  }
}

test "phrasings of one action have one record" {
  expect action(each("patch up one friendly unit", "MEND 1 ally", "heal target ally"))
    == action("heal an ally")
  expect action(each("heal all allies", "heal every ally")) == action("heal each ally")
  expect action(each("heal one other ally", "heal another target ally"))
    == action("heal another ally")
  expect action("get a coin") == action("gain 1 gold")
}

test "an action that the vocabulary doesn't allow is refused" {
  expect refusal("Juggle an ally") == `expected a verb, but found "Juggle"`
  expect refusal("heal a dragon") == `expected a noun, but found "dragon"`
  expect refusal("draw an Enemy") == `"an Enemy" can't go with "draw", which takes: card`
  expect refusal("deal 2 damage") == `expected "to", but the ability ends there`
  expect refusal("swap an ally to an enemy") == `expected "with", but found "to"`
}

test "a doubtful number is refused" {
  expect refusal("draw 2 card") == `"2 card" mixes singular and plural`
  expect refusal("draw a cards") == `"a cards" mixes singular and plural`
  expect refusal("draw up to 0 cards") == `"up to 0" selects nothing`
  expect refusal("draw 99999999999999999999 cards")
    == `expected a target, but found "99999999999999999999"`
}
