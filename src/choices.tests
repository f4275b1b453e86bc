import ./cursor
import ./layout { DoesNotFit, TextBox, fit }
import ./parser { parse }
import ./record { Ability, Action, Card, Choice, Clause, Option }
import ./samples {
  clauses, game_returning_from_allies, game_with_optional_destination, refusal, refused_words,
  skirmish, skirmish_with, wordings,
}
import ./vocabulary { Vocabulary }
import ./writer { InvalidRecord, Style, write }

// Lists the verbs of each option in the last sentence.
fn options(text: Str) -> List<Text> {
  choice = clauses(text).last()?.choice else return []
  choice.options.map(option => option.effects.map(effect => effect.verb).join(" "))
}

test "phrasings of one choice have one record" {
  text = each(
    "Whenever this comes into play, either draw one card or get 2 coins",
    "When this enters, choose one: Draw a card; or gain 2 gold",
    "Enter: Draw 1 card, or you gain 2 gold.",
    "Enter: You either draw a card or gain 2 gold.",
  )
  expect parse(skirmish(), text)
    == parse(skirmish(), "When this enters, draw a card or gain 2 gold")
  expect options(text) == ["draw", "gain"] and clauses(text)[0].effects.is_empty()
  expect wordings(text).0 == "When this enters, draw a card or gain 2 gold."
}

test "a choice is fitted whole, or refused" {
  game = skirmish()
  card = parse(game, "When this enters, draw a card or gain 2 gold")
  expect fit(game, card, TextBox { columns: 36, lines: 1 }).paragraphs
    == [["Enter: Draw 1 card or gain 2 gold."]]
  expect fit(game, card, TextBox { columns: 20, lines: 1 }) fails DoesNotFit { lines_needed: 2, .. }
}

test "three options keep their order, however they are listed" {
  (first, second) = each((" or", " or"), (",", ", or"), (",", " or"), (", or", ", or"))
  expect wordings("{each("", "Either ")}pass{first} deal 1 dmg to up to 2 foes{second} draw a card")
    == (
      "Pass, deal 1 damage to up to two enemies, or draw a card.",
      "Pass, deal 1 dmg to up to 2 foes, or draw 1 card.",
    )
}

test "what comes before a choice covers all of it, and the next sentence is apart" {
  text = "Pass. If you have 2 or more gold, you may pay 1 gold, pass to draw a card or pass. Pass"
  expect options(text).is_empty() and clauses(text).size == 3
  expect wordings(text).0
    == "Pass. If you have 2 or more gold, you may pay 1 gold and pass to draw a card or pass. Pass."
  expect wordings("Pass. Then draw a card or pass. Pass").0 == "Pass. Draw a card or pass. Pass."
  expect wordings("Pass, then you may draw a card or pass").0
    == "Pass. You may draw a card or pass."
}

test "commas only list options if an or ends their own list" {
  ending =
    each(" to draw", " to either draw", ": Draw", ". If you do, draw", ". Draw", "; may draw")
  text = "Exhaust an ally, heal it{ending} a card or pass"
  expect options(text) == ["draw", "pass"]
}

test "or isn't mixed with and or then" {
  (text, words) = each(
    ("Draw a card and gain 1 gold or heal an ally", "or"),
    ("Draw a card, pass and gain 1 gold, or heal an ally", ", or"),
    ("Draw a card; or pass", "; or"),
    ("Draw a card or gain 1 gold, then pass", ", then"),
    ("Draw a card or gain 1 gold, then you may pass", ", then"),
    ("Draw a card or gain 1 gold and pass", "and"),
    ("Draw a card or gain 1 gold, pass or heal this", ","),
    ("Draw a card, then gain 1 gold or pass", "gain 1 gold or pass"),
    ("You may draw a card; either gain 1 gold or pass", "either gain 1 gold or pass"),
  )
  expect refused_words(text) == words
  expect refusal(text).ends_with(`a sentence of its own, or write "choose one: A; B; or C"`)
}

test "a choice isn't a cost, and an option has none" {
  text = "Pay 2 gold or discard a card{each(" to", ":", " →", ". If you do,")} ready this"
  expect refusal(text)
    == `"Pay 2 gold or discard a card" would be a choice of costs, or give an option a cost, so write `
      + "an ability for each cost, or put one cost before the whole choice"
}

test "a condition or a trigger isn't written after a choice" {
  ending = each(
    "if you control an ally",
    "unless this is wounded",
    "at the end of the round",
    "when this enters",
  )
  text = "{each("", "Dawn: ", "Pass. ")}Draw a card or gain 1 gold{each("", ",")} {ending}"
  expect refusal(text).ends_with("so put it before what it covers")
  expect refused_words(text).contains(ending.cut(' ').0)
}

test "an option has no condition, trigger, you may or choice of its own" {
  expect refusal("Pass or {each("you may", "if this is wounded,", "at the end of the round")} pass")
    .ends_with("can't be part of an option, so put it before the whole choice")
  expect refusal("Pass {each("or", "and")} either draw a card or gain 1 gold")
    .starts_with(`"either" begins a choice, which has to be all the effects of its sentence`)
}

test "or is only between whole effects" {
  expect refused_words(
    each(
      "Heal or ready an ally",
      "Gain 1 or 2 gold",
      "Return an ally or an item to your hand",
      "If this is wounded or you control an ally, pass",
      "Pass if this is wounded or you control an ally",
      "When this enters or attacks, pass",
      "Pass when this enters or when this attacks",
    )
  ) == "or"
  expect refusal("Either draw a card")
    == `expected "or" and another option, but the ability ends there`
}

test "a game's own terms may have the words of a choice" {
  game = Vocabulary.from_json("""
    \{"places": [\{"name": "either pile"}, \{"name": "the row"}],
     "verbs": [\{"name": "pass"}, \{"name": "end"}, \{"name": "either way"}, \{"name": "go",
       "prepositions": [\{"name": "to", "objects": ["either pile"], "is_optional": true},
         \{"name": "to either end of", "objects": ["the row"], "is_optional": true}]}],
     "phases": [\{"name": "dusk or dawn", "label": "Pass or end"}]}
    """)
  text = each(
    "Either way.",
    "Either way or pass.",
    "Pass, go to either pile, or end.",
    "Pass, go to either end of the row, or end.",
    "Pass or end: Pass or end.",
  )
  expect write(game, parse(game, text), :compact) == text
  expect parse(game, "Go to {each("either pass", "choose one: pass;")} or end")
    == parse(game, "Go → pass or end")
  expect parse(game, "Pass{each("", ",")} at dusk or dawn") == parse(game, "Pass or end: Pass")
}

test "a choice that no text could mean is refused" {
  pass = Action { verb: "pass" }
  one = Option { effects: [pass] }
  clause = each(
    Clause { choice: Choice { options: [] } },
    Clause { choice: Choice { options: [one] } },
    Clause { choice: Choice { options: [one, Option { effects: [] }] } },
    Clause { effects: [pass], choice: Choice { options: [one, one] } },
  )
  card = Card { abilities: [Ability { clauses: [clause] }] }
  expect write(skirmish(), card, each(Style.all)) fails InvalidRecord { .. }
}

test "a record that uses another option's target is refused" {
  var card = parse(skirmish(), "Heal an ally or ready this")
  edit choice = card.abilities[0].clauses[0].choice else panic("it's a choice")
  choice.options[1].effects[0].object = :earlier(record.Reference { id: 1 })
  expect write(skirmish(), card, each(Style.all)) fails InvalidRecord { .. }
}

test "an option that is only a target repeats the one before it" {
  (text, full) = each(
    (
      "Discard a card to gain 2 gold or 1 VP",
      "Discard a card to gain 2 gold or gain a victory point.",
    ),
    (
      "Deal 2 damage to an enemy, an opponent or this",
      "Deal 2 damage to an enemy, deal 2 damage to an opponent, or deal 2 damage to this.",
    ),
    (
      "Choose an item. Pass or return it from discards to hand or deck",
      "Choose an item. Pass, return that item from the discard pile to your hand, or return that "
        + "item from the discard pile to your deck.",
    ),
  )
  expect wordings(text).0 == full
  expect refusal("Pass or an ally") == `expected a verb, but found "an"`
  expect refusal("Draw a card or 2 gold") == `"2 gold" can't go with "draw", which takes: card`
}

test "what an option repeats takes no position until it is spelled out" {
  expect wordings("Swap an ally with this or an enemy. Move an ally, then heal the second ally").0
    == "Swap an ally with this or swap an ally with an enemy. Move an ally, then heal the third ally."
}

test "it is never a target that its option repeats" {
  expect wordings("Choose an ally. Swap an enemy with two units or it").0
    == "Choose an ally. Swap an enemy with two units or swap an enemy with that ally."
  expect refusal("Choose an ally. Swap it with this or that ally")
    .starts_with(`"it" would be the same as another target of its verb`)
  expect refusal("When this enters, heal an ally or it").ends_with("in an earlier sentence")
}

test "an option that is only a target refers to its own copy of what it repeats" {
  game = game_returning_from_allies()
  expect parse(game, "Return an ally from that ally to hand or deck") == parse(
    game,
    "Return an ally from that ally to hand or return an ally from the second ally to deck",
  )
}

test "words that could end every option aren't given to just the last" {
  game = game_with_optional_destination()
  expect parse(game, "Return an ally or an item to hand") fails cursor.Unreadable {
    message: `"to" can't follow an option that is only a target, so give each option its verb`,
    ..,
  }
}

test "an option after choose one may have several effects" {
  expect wordings("Pass. Choose one: Draw two cards; gain 1 gold; or heal an ally and ready it")
    == (
      "Pass. Choose one: draw two cards; gain 1 gold; or heal an ally, then ready that ally.",
      "Pass. Choose one: draw 2 cards; gain 1 gold; or heal 1 ally, then ready it.",
    )
  expect options("Choose one: Pass, draw a card, and then pass; or heal this and an ally; or pass")
    == ["pass draw pass", "heal heal", "pass"]
  expect options("Choose one: Heal an ally; or an enemy") == ["heal", "heal"]
}

test "the colon of choose one isn't a cost's" {
  menu = "choose one: pass, then pass; or draw a card"
  text = each("Pay 1 gold to {menu}. Pass.", "Pass. You may {menu}. If this is wounded, {menu}.")
  expect wordings(text).0 == text
  expect clauses("Pass, then you may {menu}") == clauses("Pass. You may {menu}")
  expect clauses("Exhaust this: {menu}") == clauses("Exhaust this to {menu}")
  expect refusal("Pass. Exhaust this: {menu}").contains("may or may not be an ability of its own")
  expect refusal("Exhaust this: {menu}. Pass").contains("may or may not be paid for")
  expect wordings("Choose one ally: Heal it").0 == "Choose an ally to heal that ally."
}

test "choose one is refused, with advice, unless its options are plain and clearly apart" {
  (text, words, advice) = each(
    ("Choose one: Draw a card", "Draw a card", `with "; or" before the last`),
    ("Choose one: Draw a card; pass", "pass", `with "; or" before the last`),
    ("Choose one: Draw a card; or gain 1 gold; pass", "pass", `with "; or" before the last`),
    ("Choose one: Draw a card or pass; or heal this", "or", "a semicolon before each option"),
    ("Choose one: Draw a card, or pass", ", or", "a semicolon before each option"),
    ("Choose one: Draw a card; or pass; then heal this", "; then", "start a new sentence"),
    ("Choose one: You may draw a card; or pass", "You may", "before the whole choice"),
    ("Choose one: Pass; or pass, then if this is wounded, pass", "if", "before the whole choice"),
    ("Choose one: Pass; or draw a card if this is wounded", "if", "before what it covers"),
    ("Choose one: Pass; or draw a card when this enters", "when this enters", "what it covers"),
    ("Choose one: Pay 1 gold: Pass; or pass", "Choose one: Pay 1 gold", "before the whole choice"),
    ("Choose one: Pass; or choose one: pass; or pass", "choose one:", "in one choice"),
    ("Choose one: Pass and heal an ally; or an enemy", "an", "give it its verb"),
    ("Choose one: Heal an ally; or an enemy and pass", "and", "give each option its verb"),
    ("Choose one: Heal an ally and ready it; or move it", "it", "in an earlier sentence"),
    ("Pass and choose one: pass; or pass", "choose one:", "in one choice"),
    ("Pass, then choose one: pass; or pass", "choose one: pass; or pass", `B; or C"`),
  )
  expect refused_words(text) == words and refusal(text).ends_with(advice)
}

test "a game's label Choose one is still that label" {
  game = skirmish_with(terms => { terms.phases[0].label = "Choose one" })
  card = parse(game, "At the start of your turn, choose one: pass and pass; or pass")
  expect write(game, card, :compact) == "Choose one: Choose one: pass, then pass; or pass."
  expect parse(game, "Choose one: Pass") == parse(game, "At the start of your turn, pass")
}
