// "Another ally" sets aside the ally before it, or else this card, so the order of the two matters.

import ./parser { parse }
import ./samples { campaign, refusal, refused_words, varied, wordings }
import ./terms { Event }

test "a condition or a trigger isn't moved in front of an effect if that changes what other means" {
  (effect, ending) = each(
    ("Destroy an ally", "unless you control another ally"),
    ("Destroy another ally", "if you control a wounded ally"),
    ("Heal another ally", "when an ally enters"),
  )
  expect refused_words("{effect} {ending}") == ending
  expect refusal("{effect} {ending}").ends_with("or choose the target in an earlier sentence")
}

test "other is accepted if its noun is only on one side, or nothing is moved" {
  (text, full) = each(
    (
      "Destroy this unless you control another ally",
      "If you control no other allies, destroy this.",
    ),
    (
      "Destroy an enemy unless you control another ally",
      "If you control no other allies, destroy an enemy.",
    ),
    (
      "Destroy an ally if it is wounded and you control another ally",
      "Destroy an ally if that ally is wounded and you control another ally.",
    ),
    ("When an ally enters, heal another ally", "When an ally enters, heal another ally."),
  )
  expect wordings(text).0 == full
}

test "a friendly unit shares a noun with another unit, though an ally doesn't" {
  ending = "unless you control another unit"
  expect refused_words("Destroy a friendly unit {ending}") == ending
  expect wordings("Destroy an ally {ending}").0 == "If you control no other units, destroy an ally."
}

// `nouns` has what the words choose or count, each with a "+" if they say "other" of it. A "unit"
// after a slash is a second noun that they call it by.
table Effect   | words: Str                              | nouns: Str {
  this         | "heal this"                             | ""
  ally         | "heal an ally"                          | "ally"
  another_ally | "you may heal another target ally"      | "+ally"
  friendly     | "move up to two wounded friendly units" | "ally/unit"
  other_foes   | "heal each other foe"                   | "+enemy"
  enemy_unit   | "deal 1 damage to another enemy unit"   | "damage +enemy/unit"
  swap         | "swap an enemy with another ally"       | "enemy +ally"
  unit         | "heal a unit"                           | "unit"
  other_units  | "heal all other units"                  | "+unit"
  cards        | "draw two cards"                        | "card"
}

table Ending     | words: Str                                        | nouns: Str {
  state          | "if this is wounded"                              | ""
  ally           | "if you control a wounded ally"                   | "ally"
  no_allies      | "if you control no allies"                        | "ally"
  another_ally   | "unless you control another ally"                 | "+ally"
  other_friendly | "if you control 2+ other friendly units"          | "+ally/unit"
  second_count   | "if you have a card and you control another unit" | "card +unit"
  phase          | "at the end of the round"                         | ""
  this_enters    | "when this enters"                                | ""
  ally_enters    | "when an ally enters"                             | "ally"
  other_enters   | "whenever another enemy unit dies"                | "+enemy/unit"
  strike         | "when this attacks an enemy"                      | "enemy"
  synonym        | "when an ally helps another ally"                 | "ally +ally"
  name           | "when this assists"                               | "+unit"
}

fn sets_aside(one: Str, other: Str) -> Bool {
  (ones, others) =
    (one.trim_prefix("+").split('/').list(), other.trim_prefix("+").split('/').list())
  (one.starts_with("+") or other.starts_with("+")) and (ones.has(others[0]) or others.has(ones[0]))
}

test "no other ever changes places with a thing that it could set aside" {
  game = varied(campaign(), edited => {
    edited.events.append([
      Event { name: "helps", synonyms: ["helps another ally"], subjects: ["ally"] },
      Event { name: "aids each other unit", synonyms: ["assists"], subjects: ["this"] },
    ])
  })

  for effect in Effect.all {
    for ending in Ending.all {
      matters =
        effect.nouns.words().any(one => ending.nouns.words().any(other => sets_aside(one, other)))

      // What an earlier sentence or a trigger at the front says stays where it is.
      is_condition = ending.words.cut(' ').0 is "if" | "unless"
      starts: List<Text> = if is_condition {
        ["", "Heal another ally. ", "When another ally attacks an enemy, "]
      } else {
        [""]
      }

      for start in starts {
        in_front = parse(game, "{start}{ending.words}, {effect.words}")
        for comma in ["", ","] {
          text = "{start}{effect.words}{comma} {ending.words}"
          if matters {
            expect (text, refused_words(text, game)) == (text, ending.words)
          } else {
            expect (text, parse(game, text)) == (text, in_front)
          }
        }
      }
    }
  }
}
