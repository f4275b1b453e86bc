import json
import ./samples { skirmish, skirmish_with, wordings }

test "the spec's example" {
  expect wordings("When this enters, discard a card to move an ally, then heal it")
    == (
      "When this enters, discard a card to move an ally, then heal that ally.",
      "Enter: Discard 1 card → move 1 ally; heal it.",
    )
}

test "conditions, you may and costs are in both wordings" {
  expect wordings(
    "Dawn: If you hold 3 coins, may spend two gold and tap this. If you do, get 2 VP. Pass"
  )
    == (
      "At the start of your turn, if you have 3 or more gold, you may pay 2 gold and exhaust this "
        + "to gain two victory points. Pass.",
      "Dawn: If you have 3+ gold, may pay 2 gold & exhaust this → gain 2 VP. Pass.",
    )
  expect wordings("Pass if you have at most 2 cards and you have less than 3 gold")
    == (
      "If you have two or fewer cards and you have 2 or less gold, pass.",
      "If you have 2 or fewer cards and you have 2 or less gold, pass.",
    )
  expect wordings("Pass unless you control another ally").0
    == "If you control no other allies, pass."
}

test "each ability has a line, and only this card's own triggers have labels" {
  expect wordings("when 1 other foe enters play heal all units\n\nwhen this dies return it to hand")
    == (
      "When another enemy enters, heal each unit.\nWhen this is destroyed, return this to your hand.",
      "When another enemy enters, heal each unit.\nWhen this is destroyed, return this to hand.",
    )
  expect wordings("") == ("", "")
}

test "a trigger at the end of a sentence with you may goes first" {
  expect wordings("You may draw a card when this enters").0
    == "When this enters, you may draw a card."
}

test "an article suits the word after it" {
  expect wordings("move 1 unit; move 1 adj unit; move 1 wounded ally; pay all coins").0
    == "Move a unit, then move an adjacent unit, then move a wounded ally, then pay all gold."
}

test "a condition about its own sentence's target stays at the end" {
  expect wordings("Destroy a foe unless it's tapped")
    == ("Destroy an enemy if that enemy is not exhausted.", "Destroy 1 foe if it is not exhausted.")
  expect wordings("Move up to 2 foes. Heal them if they're damaged")
    == (
      "Move up to two enemies. If those enemies are wounded, heal those enemies.",
      "Move up to 2 foes. If they are wounded, heal them.",
    )
}

test "a target is named by position after a count that could be taken for it" {
  expect wordings("When an ally enters, heal that ally if you control a wounded ally")
    == (
      "When an ally enters, if you control a wounded ally, heal the first ally.",
      "When an ally enters, if you control a wounded ally, heal the first ally.",
    )

  group = "Choose two allies. If you control three or more allies, heal the first group of allies."
  expect wordings(group).0 == group
}

test "a target keeps its plain name if no count could be taken for it" {
  text = each(
    "When an ally enters, if you control three or more allies, heal that ally.",
    "When an ally enters, if you control no other allies, heal that ally.",
    "When an ally enters, if you control an item, heal that ally.",
    "If you control an ally, move an ally, then heal that ally.",
  )
  expect wordings(text).0 == text
}

test "compact wording only uses a pronoun that is clear" {
  text = each(
    "Swap 1 ally with 1 foe; heal that foe.",
    "Move 1 ally; draw 1 card; heal that ally.",
    "Move 1 ally; move 1 other ally; heal the second ally.",
    "Move 2 allies; move 3 allies; heal the first group of allies.",
    "Move 2 allies; move 1 ally; move 1 ally; heal the first single ally.",
    "If you control an ally, move 1 foe; heal that foe.",
    "Choose 1 opponent; attack them.",
    "Choose 1 foe; swap it with this.",
    "Choose 1 foe; swap that foe with that foe.",
    "Choose 1 ally; move each foe; heal that ally.",
    "Choose 1 ally; move each ally; heal the first ally.",
    "Heal 1 ally; ready 2 other allies; move the first group of allies.",
    "Ready this; heal 2 allies; move those allies.",
    "If this is wounded, exhaust this → heal 2 allies; move them.",
  )
  expect wordings(text).1 == text
}

test "three coins aren't called that coin" {
  game = skirmish_with(edited => {
    edit gold = edited.nouns.first_where(noun => noun.name == "gold") else panic("no such noun")
    gold.short = gold.synonyms.pop()
  })

  card = parser.parse(game, "Gain 3 gold, draw a card, then pay that gold")
  expect write(game, card, :compact) == "Gain 3 coins; draw 1 card; pay that gold."
}

test "several things are never referred to by a word for one, whatever forms their noun has" {
  noun = terms.Noun {
    name: "gem",
    plural: each(none, "gems"),
    short: each(none, terms.Forms { name: "jwl" }, terms.Forms { name: "jwl", plural: "jwls" }),
  }

  verbs = [terms.Verb { name: "gain", objects: ["gem"] }]
  game = Vocabulary.from_json(json.encode(terms.Terms { nouns: [noun], verbs }))
  things = "{each("3", "up to 2", "all")} {noun.plural else noun.name}"
  reference = "the first group of {noun.plural else noun.name}"
  card = parser.parse(game, "Gain {things} and {things}, then gain {reference}")
  last_word = tokens.keys(write(game, card, each(Style.all)).trim_suffix(".")).last()
  expect not noun.forms().any(form => form.plural is not none and form.name == last_word)
}

// Returns why a card whose only clauses are these can't be written.
fn rejection(clauses: List<Clause>) -> Text {
  card = Card { abilities: [Ability { clauses }] }
  write(skirmish(), card, :full) catch InvalidRecord(e) { e.message }
}

fn healing(object: Target) -> Clause { Clause { effects: [Action { verb: "heal", object }] } }

test "a record that no text could mean is refused" {
  expect rejection([Clause { effects: [Action { verb: "juggle" }] }])
    == `the vocabulary has no verb "juggle"`
  expect rejection([healing(:earlier(record.Reference { id: 1 }))])
    == "no earlier target has the id 1"
  expect rejection([healing(:place(record.Named { name: "your hand" }))])
    .starts_with(`its wording, "Heal your hand.", can't be read back: "your hand" can't go with`)
  expect rejection([]) == `its wording, "", reads back as a different record`
  expect rejection([healing(:this), healing(:this)]).ends_with("reads back as a different record")
}

expect capitalized("élan") == "Élan" and capitalized("ılık") == "ılık"
