// What "it", "them" and phrases such as "that ally" mean, by example.

import random
import ./parser { Ambiguous, Reading, parse }
import ./pronoun_model { model_game, random_opening }
import ./random_cards { pick }
import ./record { Card, Target }
import ./samples { earlier, last_target, phrases, readings, refusal, skirmish }
import ./tokens { Span }

test "a pronoun means the one target that its verb can take" {
  expect last_target("When this enters, discard a card to move an ally, then heal it") == earlier(2)
  expect last_target("Draw a card, move an ally, then discard it") == earlier(1)
  expect last_target("When another ally enters, draw a card. Heal it.") == earlier(1)
  expect last_target("Search your deck, then shuffle it")
    == :place(record.Named { name: "your deck" })
}

test "a pronoun agrees with its target" {
  expect last_target("Move two allies and draw two cards, then heal them") == earlier(1)
  expect last_target("Move an ally and move all enemies, then heal it") == earlier(1)
  expect last_target("Choose an enemy and choose an opponent, then attack it") == earlier(1)
  expect last_target("Choose an opponent and choose an ally, then attack them") == earlier(1)
  expect last_target("Gain 2 coins, then pay {each("it", "them", "that gold", "those coins")}")
    == earlier(1)
}

test "a pronoun isn't another target of its own action" {
  expect last_target("Move an ally, then swap an enemy with it") == earlier(1)
}

test "a pronoun isn't a later target of its own verb, or an earlier one in its list" {
  expect refusal("When this attacks, choose an enemy, then swap it with that enemy")
    .starts_with(`"it" would be the same as another target of its verb`)
  expect last_target("Enter: Heal an ally, two enemies and it") == :this
}

// Returns the targets of the last `count` places that the ability has for one.
fn last_targets(card: Card, count: Int) -> List<Target> {
  actions = card.abilities[0].clauses.flat_map(clause => clause.costs + clause.effects)
  targets = actions.flat_map(action => {
    object: List<Target> = if action.object is some(target) { [target] } else { [] }
    object + action.complements.map(complement => complement.target)
  })

  targets.last_items(count).map(target => target.referent())
}

test "it or them is never another target of its verb, wherever it stands among them" (seed: u32) {
  game = model_game()
  others: List<Text> = [
    "this", "an ally", "two enemies", "that ally", "that enemy", "the first unit", "those allies",
  ]
  var rng = random.new(seed)
  for _ in 0..100 {
    is_swap = rng.chance(0.5)
    var words =
      List.filled_by(if is_swap { 2 } else { rng.between(2, 4) }, _ => pick(edit rng, others))
    at = rng.below(words.size)
    words[at] = pick(edit rng, ["it", "them"])

    ending = if is_swap { "swap {words.join(" with ")}" } else { "heal {words.join(" and ")}" }
    text = random_opening(edit rng) + ending
    card = parse(game, text) catch _ { continue }
    targets = last_targets(card, words.size)
    expect (text, targets.count(target => target == targets[at])) == (text, 1)
  }
}

test "a trigger's this is only meant when no target fits" {
  expect last_target(each("When this enters, draw a card, then heal it", "Enter: Heal it")) == :this
  expect phrases("When this enters, exhaust this to move an ally, then ready it")
    == ["this", "that ally"]
  expect last_target("Move this, exhaust this, then heal it") == :this
}

test "it doesn't fall back to a trigger's this past a group or a person" {
  expect refusal("When this enters, choose two enemies, then deal 1 damage to it")
    == `"it" may be a slip, so write "those enemies" if "two enemies" is meant, or else "this"`
  expect refusal("When this enters, choose an opponent, then deal 1 damage to it")
    == `"it" may be a slip, so write "that opponent" if "an opponent" is meant, or else "this"`
  expect refusal("When this attacks, exhaust two enemies. If it is wounded, draw a card")
    .starts_with(`"it" may be a slip`)
}

test "it falls back to a trigger's this past what its verb can't take, or has already" {
  expect last_target("When this attacks, choose an opponent, then heal it") == :this
  expect last_target("When this enters, swap {each("an enemy", "two enemies")} with it") == :this
}

test "a description picks by noun, number, adjective or position" {
  start = "Move a wounded ally, move an ally, move two allies, move an enemy, then heal"
  expect last_target("{start} {each("the first ally", "the 1st ally", "that damaged ally")}")
    == earlier(1)
  expect last_target("{start} the second ally") == earlier(2)
  expect last_target("{start} the first group of allies") == earlier(3)
  expect last_target(
    "Tap an ally to move an enemy and two allies, then heal {each("those", "the")} allies"
  ) == earlier(3)
  expect last_target("{start} {each("that foe", "the enemy")}") == earlier(4)
}

test "a pronoun that could mean two targets is reported with both readings" {
  expect parse(skirmish(), "Pass.\nSwap an ally with a foe, then heal it.") fails Ambiguous {
    span: Span { start: 41, end: 43 },
    message: `"it" could mean "an ally" (write "that ally") or "a foe" (write "that enemy")`,
    readings: [
      Reading {
        target: Span { start: 11, end: 18 },
        phrase: "that ally",
        text: "Pass.\nSwap an ally with a foe, then heal that ally.",
      },
      Reading {
        target: Span { start: 24, end: 29 },
        phrase: "that enemy",
        text: "Pass.\nSwap an ally with a foe, then heal that enemy.",
      },
    ],
  }
}

test "targets with the same noun are told apart by position" {
  expect phrases("When an ally enters, move another ally, then heal {each("it", "that ally")}")
    == ["the first ally", "the second ally"]
  expect phrases("Move two allies and exhaust all allies, then heal them")
    == ["the first group of allies", "the second group of allies"]
}

test "a description finds every target that the text called by its noun" {
  text = each(
    "When a unit attacks, exhaust an enemy unit, then heal that unit",
    "When a unit attacks, exhaust an enemy, ready that enemy unit, then heal the unit",
    "When a unit attacks, exhaust an enemy. If that enemy unit is wounded, heal that unit",
  )
  expect phrases(text) == ["the first unit", "that enemy"]
  expect readings(text).map(reading => last_target(reading.text)) == [earlier(1), earlier(2)]

  expect phrases("When an enemy unit attacks, move a unit, then heal that unit")
    == ["that enemy", "the second unit"]
  expect last_target("Move two friendly units, then heal those units") == earlier(1)
  expect last_target("Move an enemy unit and a unit, then heal the first unit") == earlier(1)
}

test "a description doesn't find a target of another kind that its verb can't take" {
  expect last_target("Move a friendly unit and a unit, then attack that unit") == earlier(2)
}

test "a description doesn't find a target that was only called something else" {
  expect last_target("When a unit attacks, exhaust an enemy, then heal that unit") == earlier(1)
  expect last_target("Move a unit and an enemy unit, then heal that enemy unit") == earlier(2)
  expect last_target("Exhaust this unit to move a unit, then heal that unit") == earlier(1)
}

test "a position isn't counted past a group, unless it says single" {
  expect refusal(
    each(
      "Choose two allies and an ally. Heal the first ally",
      "Choose an ally, each ally and another ally. Heal the second ally",
      "Choose two enemy units and a unit. Heal the first unit",
    )
  ).contains("could mean one of an earlier group")

  start = "Choose an ally, two allies and another ally. Heal"
  expect last_target("{start} the first {each("", "single")} ally") == earlier(1)
  expect last_target("{start} the second single ally") == earlier(3)
  expect phrases("{start} it") == ["the first ally", "the second single ally"]
  expect last_target("Choose two allies and an ally. Heal that ally") == earlier(2)
  expect last_target("Choose two enemies and an ally. Heal the first ally") == earlier(2)
}

test "a trigger at the end of its sentence is counted last" {
  expect last_target("Swap a wounded ally with the first ally when an ally enters") == earlier(2)

  found = readings("Swap a wounded ally with that ally when an ally enters")
  expect found.map(reading => (reading.target.start, reading.phrase, last_target(reading.text)))
    == [(5, "the first ally", earlier(2)), (40, "the second ally", earlier(1))]
}

test "a noun that is its own plural could mean one or several" {
  expect phrases("Gain 1 VP, gain all VP, then gain the VP")
    == ["that victory point", "the first group of victory points"]
}

test "each reading's text means that reading" {
  count = each(2, 3, 23)
  found = readings("Move an ally. ".repeat(count) + "Heal it.")
  expect found.size == count
  for index, reading in found { expect last_target(reading.text) == earlier(index + 1) }
}

test "a pronoun with nothing to mean is refused" {
  text = each(
    "Heal it",
    "Heal it, then move an ally",
    "Draw a card, then heal it",
    "Move an ally.\nHeal it.",
    "Move an ally, then heal them",
    "Move an ally, then heal that enemy",
    "Move an ally, then heal the second ally",
    "Move an ally, then heal the 0th ally",
  )
  expect refusal(text).ends_with("has no earlier target that it could mean")
}

test "an adjective narrows what a pronoun can mean" {
  expect last_target("Exhaust an item and exhaust an ally. If it is wounded, heal it.")
    == earlier(2)
  expect readings("Tap an item and tap an ally. If it’s tapped, pass.").map(reading => reading.text)
    == [
      "Tap an item and tap an ally. If that item is tapped, pass.",
      "Tap an item and tap an ally. If that ally is tapped, pass.",
    ]
}

test "a pronoun isn't given to another target when it could mean what a condition counts" {
  trigger = each("", "When this enters,", "When an enemy enters,")
  expect refusal("{trigger} if you control a wounded ally, heal it")
    .starts_with(`"it" could mean what a condition counts`)
  expect last_target(
    "If you control {each("no allies", "an item", "3+ allies")}, move a unit, then heal it"
  ) == earlier(1)
}

test "a phrase without a position doesn't reach back past a count of its noun" {
  expect refusal("When an ally enters, if you control a wounded ally, heal that ally")
    == `"that ally" could mean what a condition counts, which isn't a target, so write "the first ally" `
      + `if "an ally" is meant`
  expect refusal(
    each(
      "Choose two allies. If you control three or more allies, heal those allies",
      "Choose two allies. If you control an ally, heal those allies",
      "Choose an ally. Pass if you control an ally. Heal the ally",
      "Choose a wounded ally. If you control an exhausted ally, heal the wounded ally",
      "Choose an ally. If you control an ally, heal the first ally, then move that ally",
      "When an ally enters, if you control an ally and that ally is wounded, pass",
      "When a unit attacks, if you control a friendly unit, heal that unit",
      "Gain 2 gold. If you have 5 gold, pay that gold",
      "Gain 1 VP. If you have 5 VP, gain the VP",
    )
  ).contains("could mean what a condition counts")
}

test "what a condition counts takes no position" {
  start = "If you control an ally, choose an ally. If you control an ally, heal"
  expect last_target("{start} the first ally") == earlier(1)
  expect refusal("{start} the second ally").ends_with("has no earlier target that it could mean")
}

test "a count doesn't come after the target of a trigger that is written last" {
  expect refusal("If you control an ally, heal that ally when an ally enters")
    .starts_with(`"when an ally enters" could cover all`)
}

test "them isn't given to one target when it could mean several together" {
  expect refusal(
    each(
      "Move two allies and move an enemy, then heal them",
      "Choose an opponent and choose an enemy, then attack them",
      "Move two allies. Swap an enemy with a unit, then heal them",
      "Move an ally and an enemy, then heal them",
      "Move this and two allies, then heal them",
      "Swap an enemy with two allies, then heal them",
      "Heal an ally and ready two other allies, then move them",
      "Ready this and heal two allies, then move them",
      "Heal an ally. You may pay 1 gold to ready two other allies. Move them",
      "Choose an enemy and choose an opponent, then attack them",
      "Exhaust an ally and ready two enemies to move them",
      "When an ally enters, heal it and ready two enemies, then move them",
      "Exhaust two allies to heal this, then move them",
      "Move two allies. If this is wounded, heal them",
    )
  ).starts_with(`"them" could mean several targets together`)
  expect last_target("Exhaust this to move two allies, then heal them") == earlier(1)
  expect last_target("Move an ally and an enemy, then heal that ally and that enemy") == earlier(2)
}

test "them leaves out what only an earlier trigger, condition or cost named" {
  lead_in = each("When an ally enters,", "When an ally enters, if it is wounded,", "Tap an ally to")
  expect last_target("{lead_in} move two enemies, then heal them") == earlier(2)
  expect last_target("When an ally enters, exhaust two enemies to heal them") == earlier(2)
}

test "a pronoun isn't given to another target when it could mean each one in turn" {
  text = each(
    "When this enters, destroy each enemy if it is wounded",
    "Enter: Deal 1 damage to each enemy. If it is wounded, destroy it.",
    "Choose an ally. Heal every enemy if it is wounded",
    "When an ally enters, heal each ally if that ally is wounded",
  )
  expect refusal(text).contains("could mean each one in turn")
}

test "those allies isn't given to one group when it could take in other allies" {
  text = each(
    "Choose an ally and two other allies. Heal those allies",
    "Move two allies and another ally, then heal the allies",
    "Choose two units and an enemy unit. Heal these units",
  )
  expect refusal(text).contains("could mean several targets together")
}

test "a plural could take in a target that only got its noun or adjective later" {
  text = each(
    "Tap an ally. If it is wounded, move two wounded allies, then heal the wounded allies",
    "Tap two wounded allies and an ally. If that ally is wounded, heal the wounded allies",
    "Tap an enemy. If that enemy unit is wounded, move two units, then heal those units",
  )
  expect refusal(text).contains("could mean several targets together")
}
