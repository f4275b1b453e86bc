// What a condition asks, with "if" or "unless", and what it covers.

import ./cursor { Unreadable }
import ./parser { parse }
import ./pronoun_model { Phrase, Thing }
import ./record { Amount, Bound, Condition, Target }
import ./samples { ability, outline, earlier, refusal, skirmish_with, top_card }
import ./terms { Adjective }
import ./tokens

fn conditions(text: Str) -> List<Condition> { ability("{text}, pass").clauses[0].conditions }

fn allies(bound: Bound) -> Condition {
  :count(record.Tally { relation: "control", bound, noun: "ally" })
}

test "phrasings of one minimum have one record" {
  expect conditions(
    each(
      "If you control two or more allies",
      "If you control two allies",
      "If you control 2+ allies",
      "If you control at least 2 allies",
      "If you control more than one ally",
      "Unless you control fewer than two allies",
      "Unless you control at most one ally",
    )
  ) == [allies(:at_least(Amount { count: 2 }))]
}

test "phrasings of one maximum have one record" {
  expect conditions(
    each(
      "If you control two or fewer allies",
      "If you control no more than two allies",
      "If you control less than 3 allies",
      "Unless you control three allies",
      "Unless you control more than two allies",
    )
  ) == [allies(:at_most(Amount { count: 2 }))]

  expect conditions(
    each("If you control no allies", "If you control 0 allies", "Unless you control an ally")
  ) == [allies(:no)]
}

test "a condition can ask about a target's state" {
  unhurt: Condition =
    :state(record.State { subject: :this, adjective: "wounded", is_negated: true })
  expect conditions(
    each("If this isn't damaged", "Unless this is wounded", "Enter: If it's not wounded")
  ) == [unhurt]
  expect conditions("If this is not wounded and you control no allies") == [unhurt, allies(:no)]
  expect conditions("If this is wounded") == conditions("Unless this isn't wounded")
}

test "unless isn't put before a condition on a group" {
  expect refusal("Choose two allies. Destroy them unless they are wounded")
    == `"they are wounded" is about a group, so after "unless" it could mean all of them or any. `
      + `Use "if", with or without "not", which asks about every one`
}

test "a group can follow if, and one thing or a count can follow unless" {
  on_group = ability("Choose two allies. Destroy them if they are not wounded")
  on_one = ability("Choose an ally. Destroy it unless it is wounded")
  subject: Target = :earlier(record.Reference { id: 1 })
  expect each(on_group, on_one).clauses[1].conditions
    == [:state(record.State { subject, adjective: "wounded", is_negated: true })]
  expect ability("Draw a card unless you control two allies").clauses[0].conditions
    == [allies(:at_most(Amount { count: 1 }))]
}

// "Unless they are wounded" holds if just one of them is unhurt, but "if they are not wounded"
// needs all of them to be. For anything but a group, the two are the same.
test "unless is the opposite of if, and is refused for a group" {
  things = Thing.all.filter(thing => thing is not :top_card)  // No condition can point at that.
  anything = things.map(thing => Text(thing.kind())).filter(kind => kind != "deck") + ["your deck"]
  game = skirmish_with(edited => {
    edited.adjectives.insert(0, Adjective { name: "cursed", describes: anything })
  })

  (state, opposite) = each(("cursed", "not cursed"), ("not cursed", "cursed"))
  (before, after) = each((". Pass ", ""), (". ", ", pass"), (" ", ""))
  for thing in things {
    var is_tried = false
    for phrase in Phrase.all {
      start = "{thing.verb} {thing.words}{before}"
      subject = "{phrase.words} {if phrase.is_plural { "are" } else { "is" }}"
      with_if = parse(game, "{start}if {subject} {opposite}{after}") catch _ { continue }
      is_tried = true

      opening = "{start}unless "
      condition = "{subject} {state}"
      text = opening + condition + after
      if thing.shape is :many {
        span = tokens.Span { start: opening.size, end: opening.size + condition.size }
        expect parse(game, text) fails Unreadable { span, .. }
      } else {
        expect (text, parse(game, text)) == (text, with_if)
      }
    }

    expect is_tried
  }
}

test "a condition can follow a single action, and covers only its own sentence" {
  expect ability("You may draw a card if you have 3 gold. Pass.")
    == ability("If you have 3 gold, then you may draw a card. Pass.")
  expect outline("If you have 3 gold, draw a card, then heal this. Pass.")
    == ["[] draw heal", "[] pass"]
  expect outline("Move an ally, then if it is wounded, heal it") == ["[] move", "[] heal"]
}

test "a condition whose scope is in doubt is refused" {
  start = each("Pass and draw a card", "Pass, then draw a card", "Pay 1 gold to draw a card")
  expect refusal("{start} if this is wounded").starts_with(`"if" could cover all of this sentence`)
  expect refusal("Draw a card if this is wounded, then pass")
    == `expected the end of the sentence, but found ","`
  expect refusal("Unless this is wounded and this is exhausted, pass")
    == `expected a verb, but found "and"`
}

test "a condition that tests nothing is refused" {
  amount = each("0 or more", "fewer than 0", "more than 9223372036854775807")
  expect refusal("If you have {amount} gold, pass").ends_with("always holds, or never does")
}

test "a comma may set off a condition or a trigger" {
  ending = each("if this is wounded", "when this enters", "at the end of the round")
  expect ability("Draw a card, {ending}") == ability("Draw a card {ending}")
  expect conditions("If this is wounded, and you have 2 gold").size == 2
}
