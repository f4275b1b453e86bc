import json
import ./cursor
import ./parser { Ambiguous, Reading, parse }
import ./samples {
  add_card_place, campaign, earlier, last_target, refusal, refused_words, skirmish, top_card,
  varied, wordings,
}
import ./tokens { Span }
import ./vocabulary { Vocabulary }

fn readings(text: Str, game: Vocabulary = skirmish()) -> List<Reading> {
  _ = parse(game, text) catch Ambiguous(e) { return e.readings }
  []
}

fn phrases(text: Str) -> List<Text> { readings(text).map(reading => reading.phrase) }

test "a pronoun means the one target that its verb can take" {
  expect last_target("When this enters, discard a card to move an ally, then heal it") == earlier(2)
  expect last_target("Draw a card, move an ally, then discard it") == earlier(1)
  expect last_target("When another ally enters, draw a card. Heal it.") == earlier(1)
  expect last_target("Search your deck, then shuffle it")
    == :place(record.Named { name: "your deck" })
}

test "a pronoun agrees with its target" {
  expect last_target("Move two allies and draw two cards, then heal them") == earlier(1)
  expect last_target("Move an ally and move all enemies, then heal it") == earlier(1)
  expect last_target("Choose an enemy and choose an opponent, then attack it") == earlier(1)
  expect last_target("Choose an opponent and choose an ally, then attack them") == earlier(1)
  expect last_target("Gain 2 coins, then pay {each("it", "them", "that gold", "those coins")}")
    == earlier(1)
}

test "a pronoun isn't another target of its own action" {
  expect last_target("Move an ally, then swap an enemy with it") == earlier(1)
}

test "a pronoun isn't a later target of its own verb, or an earlier one in its list" {
  expect refusal("When this attacks, choose an enemy, then swap it with that enemy")
    .starts_with(`"it" would be the same as another target of its verb`)
  expect last_target("Enter: Heal an ally, two enemies and it") == :this
}

test "a trigger's this is only meant when no target fits" {
  expect last_target(each("When this enters, draw a card, then heal it", "Enter: Heal it")) == :this
  expect phrases("When this enters, exhaust this to move an ally, then ready it")
    == ["this", "that ally"]
  expect last_target("Move this, exhaust this, then heal it") == :this
}

test "it doesn't fall back to a trigger's this past a group or a person" {
  expect refusal("When this enters, choose two enemies, then deal 1 damage to it")
    == `"it" may be a slip, so write "those enemies" if "two enemies" is meant, or else "this"`
  expect refusal("When this enters, choose an opponent, then deal 1 damage to it")
    == `"it" may be a slip, so write "that opponent" if "an opponent" is meant, or else "this"`
  expect refusal("When this attacks, exhaust two enemies. If it is wounded, draw a card")
    .starts_with(`"it" may be a slip`)
}

test "it falls back to a trigger's this past what its verb can't take, or has already" {
  expect last_target("When this attacks, choose an opponent, then heal it") == :this
  expect last_target("When this enters, swap {each("an enemy", "two enemies")} with it") == :this
}

test "a description picks by noun, number, adjective or position" {
  start = "Move a wounded ally, move an ally, move two allies, move an enemy, then heal"
  expect last_target("{start} {each("the first ally", "the 1st ally", "that damaged ally")}")
    == earlier(1)
  expect last_target("{start} the second ally") == earlier(2)
  expect last_target("{start} the first group of allies") == earlier(3)
  expect last_target(
    "Tap an ally to move an enemy and two allies, then heal {each("those", "the")} allies"
  ) == earlier(3)
  expect last_target("{start} {each("that foe", "the enemy")}") == earlier(4)
}

test "a pronoun that could mean two targets is reported with both readings" {
  expect parse(skirmish(), "Pass.\nSwap an ally with a foe, then heal it.") fails Ambiguous {
    span: Span { start: 41, end: 43 },
    message: `"it" could mean "an ally" (write "that ally") or "a foe" (write "that enemy")`,
    readings: [
      Reading {
        target: Span { start: 11, end: 18 },
        phrase: "that ally",
        text: "Pass.\nSwap an ally with a foe, then heal that ally.",
      },
      Reading {
        target: Span { start: 24, end: 29 },
        phrase: "that enemy",
        text: "Pass.\nSwap an ally with a foe, then heal that enemy.",
      },
    ],
  }
}

test "targets with the same noun are told apart by position" {
  expect phrases("When an ally enters, move another ally, then heal {each("it", "that ally")}")
    == ["the first ally", "the second ally"]
  expect phrases("Move two allies and exhaust all allies, then heal them")
    == ["the first group of allies", "the second group of allies"]
}

test "a description finds every target that the text called by its noun" {
  text = each(
    "When a unit attacks, exhaust an enemy unit, then heal that unit",
    "When a unit attacks, exhaust an enemy, ready that enemy unit, then heal the unit",
    "When a unit attacks, exhaust an enemy. If that enemy unit is wounded, heal that unit",
  )
  expect phrases(text) == ["the first unit", "that enemy"]
  expect readings(text).map(reading => last_target(reading.text)) == [earlier(1), earlier(2)]

  expect phrases("When an enemy unit attacks, move a unit, then heal that unit")
    == ["that enemy", "the second unit"]
  expect last_target("Move two friendly units, then heal those units") == earlier(1)
  expect last_target("Move an enemy unit and a unit, then heal the first unit") == earlier(1)
}

test "a description doesn't find a target of another kind that its verb can't take" {
  expect last_target("Move a friendly unit and a unit, then attack that unit") == earlier(2)
}

test "a description doesn't find a target that was only called something else" {
  expect last_target("When a unit attacks, exhaust an enemy, then heal that unit") == earlier(1)
  expect last_target("Move a unit and an enemy unit, then heal that enemy unit") == earlier(2)
  expect last_target("Exhaust this unit to move a unit, then heal that unit") == earlier(1)
}

test "a position isn't counted past a group, unless it says single" {
  expect refusal(
    each(
      "Choose two allies and an ally. Heal the first ally",
      "Choose an ally, each ally and another ally. Heal the second ally",
      "Choose two enemy units and a unit. Heal the first unit",
    )
  ).contains("could mean one of an earlier group")

  start = "Choose an ally, two allies and another ally. Heal"
  expect last_target("{start} the first {each("", "single")} ally") == earlier(1)
  expect last_target("{start} the second single ally") == earlier(3)
  expect phrases("{start} it") == ["the first ally", "the second single ally"]
  expect last_target("Choose two allies and an ally. Heal that ally") == earlier(2)
  expect last_target("Choose two enemies and an ally. Heal the first ally") == earlier(2)
}

test "a trigger at the end of its sentence is counted last" {
  expect last_target("Swap a wounded ally with the first ally when an ally enters") == earlier(2)

  found = readings("Swap a wounded ally with that ally when an ally enters")
  expect found.map(reading => (reading.target.start, reading.phrase, last_target(reading.text)))
    == [(5, "the first ally", earlier(2)), (40, "the second ally", earlier(1))]
}

test "a noun that is its own plural could mean one or several" {
  expect phrases("Gain 1 VP, gain all VP, then gain the VP")
    == ["that victory point", "the first group of victory points"]
}

test "each reading's text means that reading" {
  count = each(2, 3, 23)
  found = readings("Move an ally. ".repeat(count) + "Heal it.")
  expect found.size == count
  for index, reading in found { expect last_target(reading.text) == earlier(index + 1) }
}

test "a pronoun with nothing to mean is refused" {
  text = each(
    "Heal it",
    "Heal it, then move an ally",
    "Draw a card, then heal it",
    "Move an ally.\nHeal it.",
    "Move an ally, then heal them",
    "Move an ally, then heal that enemy",
    "Move an ally, then heal the second ally",
    "Move an ally, then heal the 0th ally",
  )
  expect refusal(text).ends_with("has no earlier target that it could mean")
}

test "an adjective narrows what a pronoun can mean" {
  expect last_target("Exhaust an item and exhaust an ally. If it is wounded, heal it.")
    == earlier(2)
  expect readings("Tap an item and tap an ally. If it’s tapped, pass.").map(reading => reading.text)
    == [
      "Tap an item and tap an ally. If that item is tapped, pass.",
      "Tap an item and tap an ally. If that ally is tapped, pass.",
    ]
}

test "a pronoun isn't given to another target when it could mean what a condition counts" {
  trigger = each("", "When this enters,", "When an enemy enters,")
  expect refusal("{trigger} if you control a wounded ally, heal it")
    .starts_with(`"it" could mean what a condition counts`)
  expect last_target(
    "If you control {each("no allies", "an item", "3+ allies")}, move a unit, then heal it"
  ) == earlier(1)
}

test "a phrase without a position doesn't reach back past a count of its noun" {
  expect refusal("When an ally enters, if you control a wounded ally, heal that ally")
    == `"that ally" could mean what a condition counts, which isn't a target, so write "the first ally" `
      + `if "an ally" is meant`
  expect refusal(
    each(
      "Choose two allies. If you control three or more allies, heal those allies",
      "Choose two allies. If you control an ally, heal those allies",
      "Choose an ally. Pass if you control an ally. Heal the ally",
      "Choose a wounded ally. If you control an exhausted ally, heal the wounded ally",
      "Choose an ally. If you control an ally, heal the first ally, then move that ally",
      "When an ally enters, if you control an ally and that ally is wounded, pass",
      "When a unit attacks, if you control a friendly unit, heal that unit",
      "Gain 2 gold. If you have 5 gold, pay that gold",
      "Gain 1 VP. If you have 5 VP, gain the VP",
    )
  ).contains("could mean what a condition counts")
}

test "what a condition counts takes no position" {
  start = "If you control an ally, choose an ally. If you control an ally, heal"
  expect last_target("{start} the first ally") == earlier(1)
  expect refusal("{start} the second ally").ends_with("has no earlier target that it could mean")
}

test "a count doesn't come after the target of a trigger that is written last" {
  expect refusal("If you control an ally, heal that ally when an ally enters")
    .starts_with(`"when an ally enters" could cover all`)
}

test "them isn't given to one target when it could mean several together" {
  expect refusal(
    each(
      "Move two allies and move an enemy, then heal them",
      "Choose an opponent and choose an enemy, then attack them",
      "Move two allies. Swap an enemy with a unit, then heal them",
      "Move an ally and an enemy, then heal them",
      "Move this and two allies, then heal them",
      "Swap an enemy with two allies, then heal them",
      "Heal an ally and ready two other allies, then move them",
      "Ready this and heal two allies, then move them",
      "Heal an ally. You may pay 1 gold to ready two other allies. Move them",
      "Choose an enemy and choose an opponent, then attack them",
      "Exhaust an ally and ready two enemies to move them",
      "When an ally enters, heal it and ready two enemies, then move them",
      "Exhaust two allies to heal this, then move them",
      "Move two allies. If this is wounded, heal them",
    )
  ).starts_with(`"them" could mean several targets together`)
  expect last_target("Exhaust this to move two allies, then heal them") == earlier(1)
  expect last_target("Move an ally and an enemy, then heal that ally and that enemy") == earlier(2)
}

test "them leaves out what only an earlier trigger, condition or cost named" {
  lead_in = each("When an ally enters,", "When an ally enters, if it is wounded,", "Tap an ally to")
  expect last_target("{lead_in} move two enemies, then heal them") == earlier(2)
  expect last_target("When an ally enters, exhaust two enemies to heal them") == earlier(2)
}

test "a pronoun isn't given to another target when it could mean each one in turn" {
  text = each(
    "When this enters, destroy each enemy if it is wounded",
    "Enter: Deal 1 damage to each enemy. If it is wounded, destroy it.",
    "Choose an ally. Heal every enemy if it is wounded",
    "When an ally enters, heal each ally if that ally is wounded",
  )
  expect refusal(text).contains("could mean each one in turn")
}

test "those allies isn't given to one group when it could take in other allies" {
  text = each(
    "Choose an ally and two other allies. Heal those allies",
    "Move two allies and another ally, then heal the allies",
    "Choose two units and an enemy unit. Heal these units",
  )
  expect refusal(text).contains("could mean several targets together")
}

test "the wounded ally could be one that a condition found wounded" {
  text = "Choose a wounded ally and an ally. If the second ally is wounded, heal the wounded ally"
  expect phrases(text) == ["the first ally", "the second ally"]
}

test "a plural could take in a target that only got its noun or adjective later" {
  text = each(
    "Tap an ally. If it is wounded, move two wounded allies, then heal the wounded allies",
    "Tap two wounded allies and an ally. If that ally is wounded, heal the wounded allies",
    "Tap an enemy. If that enemy unit is wounded, move two units, then heal those units",
  )
  expect refusal(text).contains("could mean several targets together")
}

// Returns whether the text is refused at its last words, because what they fit is out of reach.
fn is_out_of_reach(start: Str, words: Str) -> Bool {
  _ = parse(skirmish(), "{start} {words}") catch cursor.Unreadable(e) {
    return e.span == Span { start: start.size + 1, end: start.size + 1 + words.size }
      and e.message.ends_with("so choose that target in an earlier sentence")
  }

  false
}

test "a target that an option chooses is out of reach everywhere else" {
  (start, words) = each(
    ("When this enters, destroy an enemy or heal", "it"),
    ("Heal an ally or draw a card. Ready", "that ally"),
    ("Heal an ally or ready an ally. Move", "it"),
    ("Heal an ally or draw a card. Move an ally, then ready", "the first ally"),
    ("Pass or heal two allies. If you control an ally, ready", "them"),
  )
  expect is_out_of_reach(start, words)
  expect refused_words("Heal an ally, ready it, or pass") == "it"
  expect refused_words("Heal an ally or pass. If that ally is wounded, pass") == "that ally"
}

test "a target that an otherwise or the sentence before it chooses is out of reach everywhere else" {
  (start, words) = each(
    ("You may exhaust an ally to draw a card. If you don't, heal", "it"),
    ("You may exhaust an ally. If you don't, pass. Heal", "that ally"),
    ("Enter: If you have 3 gold, move an ally. Otherwise, heal", "it"),
    ("If you have 3 or more gold, draw a card. Otherwise, exhaust an enemy. Destroy", "that enemy"),
    ("Swap an ally with an enemy if that enemy is wounded. Otherwise, heal", "that ally"),
  )
  expect is_out_of_reach(start, words)
}

test "a target stays in reach of an otherwise if it's chosen either way" {
  expect last_target(
    each(
      "Destroy an enemy if it is wounded. Otherwise, exhaust it. Move it",
      "Choose an ally, then if this is wounded, move that ally. Otherwise, pass. Heal that ally",
      "You may exhaust an ally. You may pass. If you don't, heal it. Move it",
    )
  ) == earlier(1)
}

test "the wounded ally could be one that an otherwise needs to be wounded" {
  start = "Choose a wounded ally and an ally. Unless the second ally is wounded, pass."
  expect phrases("{start} Otherwise, heal the wounded ally")
    == ["the first ally", "the second ally"]
  expect refusal(
    "Choose two allies. If they aren't wounded, pass. Otherwise, heal the wounded allies"
  ).ends_with("has no earlier target that it could mean")
}

test "the wounded ally is refused outside the sentence that needed it to be wounded" {
  text =
    "Choose an ally. If it is wounded, heal it. {each("Otherwise, move", "Move")} the wounded ally"
  expect refused_words(text) == "the wounded ally"
  expect refusal(text).ends_with(`Repeat the condition, or write "that ally" if "an ally" is meant`)
}

test "the wounded ally is accepted where it has to be wounded" {
  expect refusal(
    each(
      "Choose an ally. If it is wounded, heal the wounded ally",
      "Choose an ally. Unless it is wounded, move it. Otherwise, heal the wounded ally",
      "Choose a wounded ally. If you have 2 gold, heal it. Otherwise, move the wounded ally",
    )
  ) == "accepted"
}

test "a target from before a choice stays in reach, as this and places do" {
  expect wordings("Choose an ally. Heal it or move it. Ready it").0
    == "Choose an ally. Heal that ally or move that ally. Ready that ally."
  expect wordings("Exhaust an ally to heal it or move it").0
    == "Exhaust an ally to heal that ally or move that ally."
  expect last_target("You may exhaust an ally. Heal it") == earlier(1)
  expect last_target("Heal this or draw a card. Ready it") == :this
  expect last_target("Search your deck or pass. Shuffle it") is :place(_)
}

test "a target out of reach still fits a pronoun, and keeps its position" {
  expect phrases("Choose an ally. Move an enemy or heal it") == ["that ally", "that enemy"]

  text = "Heal an ally or draw a card. Move an ally, then ready the second ally."
  expect last_target(text) == earlier(3) and wordings(text).0 == text
}

test "nothing points back at a place that counts as a card, as that would be printed as the next card" {
  words = each("it", "that card", "the first card")
  expect refused_words("Discard {top_card}, then return {words} to your hand", campaign()) == words
}

test "a reading doesn't advise naming the top card again" {
  found = readings("Discard {top_card}, then draw a card, then discard it", campaign())
  expect found.map(reading => reading.text.count(top_card)) == [1, 1]
  expect found.map(reading => reading.phrase) == ["the first card", "the second card"]
  expect parse(campaign(), "Discard this and {top_card}, then discard it") fails Ambiguous {
    message: `"it" could mean "this" (write "this") or "the top card of your deck" (a place that can't be pointed back at)`,
    ..,
  }
}

test "the top card may be named twice, and other places may be pointed back at" {
  twice = "Discard {top_card}, then return {top_card} to your hand."
  expect wordings(twice, campaign()).0 == twice
  expect wordings("Search your deck, then shuffle it", campaign()).0
    == "Search your deck, then shuffle your deck."
}

// Any one of a place's spellings may be the one that says that it's a card.
test "no accepted text or reading takes more cards off the deck than the designer named" {
  (name, short, synonym) = each(
    ("the top card", "top", "the deck's top"),
    ("the top", "top card", "the deck's top"),
    ("the top", "top", "the top card"),
  )
  game = varied(campaign(), edited => {
    add_card_place(edit edited, terms.Place { name, short, synonyms: [synonym] })
    edited.adjectives[1].describes.append([name, "card"])
    edited.events[0].subjects.push(name)
  })

  place = each(name, short, synonym)
  start = each(
    "Discard {place}.",
    "When {place} enters,",
    "Pass if {place} is tapped.",
    "Discard {place} or pass. Draw a card.",
    "Discard this, a card and {place}.",
    "Draw two cards. Discard {place}. If you have a card,",
  )
  for words in ["it", "that card", "the card", "the first card", "the second single card"] {
    for text in ["{start} discard {words}", "{start} pass. Pass if {words} is tapped"] {
      found = readings(text, game) catch cursor.Unreadable(_) { continue }
      var cards = List<Text>()
      for tried in [text] + found.map(reading => reading.text) {
        card = json.encode(parse(game, tried) catch _ { continue })
        expect (tried, card.count("\"{name}\"")) == (tried, 1)
        expect not cards.has(card)
        cards.push(card)
      }
    }
  }
}
