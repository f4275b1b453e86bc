import ./cursor { Unreadable }
import ./parser { parse }
import ./record { Ability, Action, Card, Clause, Outcome }
import ./samples { clauses, refusal, refused_words, skirmish, wordings }
import ./tokens
import ./vocabulary { Vocabulary }
import ./writer { InvalidRecord, Style, write }

test "otherwise answers a condition, and covers only its own sentence" {
  text = "Pick an enemy. If it is tapped, destroy it. Otherwise, tap it. Draw a card"
  expect wordings(text)
    == (
      "Choose an enemy. If that enemy is exhausted, destroy that enemy. Otherwise, exhaust that "
        + "enemy. Draw a card.",
      "Choose 1 foe. If it is exhausted, destroy it. Otherwise, exhaust it. Draw 1 card.",
    )
  expect clauses(text).map(clause => clause.otherwise?.effects.size else 0) == [0, 1, 0]
  expect clauses(text)[2].is_plain()
  expect wordings("Destroy an enemy if it is wounded. Otherwise, exhaust it").0
    == "Destroy an enemy if that enemy is wounded. Otherwise, exhaust that enemy."
}

test "phrasings of one answer to you may or a cost have one wording" {
  answer = each("Otherwise,", "otherwise", "If you don't,", "If you don’t,", "If you do not,")
  start = "When this enters, you may discard a card. If you do, draw two cards."
  expect wordings("{start} {answer} gain 1 gold or pass").0
    == "When this enters, you may discard a card to draw two cards. If you don't, gain 1 gold or pass."
  expect wordings("You may pass or draw a card. {answer} pass and pass, then pass").1
    == "May pass or draw 1 card. If you don't, pass; pass; pass."
  expect wordings("Pay 1 gold to pass. {answer} choose one: pass and pass; or pass. Pass").1
    == "Pay 1 gold → pass. If you don't, choose one: pass, then pass; or pass. Pass."
}

test "otherwise needs a sentence before it that has just one way not to happen" {
  (start, answer, advice) = each(
    ("Draw a card.", "Otherwise,", `give that one a condition, "you may" or a cost`),
    ("You may pass. Draw a card or pass.", "If you do not,", `"you may" or a cost`),
    ("If you control an ally, you may draw a card.", "Otherwise,", `when it happens, with "if"`),
    ("If you control an ally, pay 1 gold to pass.", "If you don't,", `when it happens, with "if"`),
    ("If you control an ally, draw a card.", "If you don't,", `"Otherwise," after a condition`),
    ("If you control an ally, draw a card. Otherwise, pass.", "Otherwise,", `with "if"`),
  )
  text = "{start} {answer} gain 1 gold."
  span = tokens.Span { start: start.size + 1, end: start.size + 1 + answer.size }
  expect parse(skirmish(), text) fails Unreadable { span, .. }
  expect refusal(text).ends_with(advice)
}

test "otherwise has to begin its sentence, and if you don't needs its comma" {
  (text, words) = each(
    ("You may discard a card. If you don't discard a card, destroy this.", "don't"),
    ("You may discard a card. If you do not destroy this.", "do"),
    ("You may discard a card; if you don't, pass.", "don't"),
    ("You may discard a card. Then otherwise, pass.", "otherwise"),
    ("If this is wounded, draw a card, otherwise pass.", "otherwise"),
    ("If this is wounded, draw a card.\nOtherwise, pass.", "Otherwise"),
  )
  expect refused_words(text) == words
    and refusal(text).contains("so start a new sentence with just")
}

test "otherwise has only effects or a choice" {
  (rest, words) = each(
    ("you may pass", "you may"),
    ("if this is wounded, pass", "if"),
    ("pass if this is wounded", "pass if this is wounded"),
    ("pass, then you may pass", "pass, then you may pass"),
    ("pay 1 gold to pass", "pay 1 gold to pass"),
    ("pass. If you do, pass", "pass. If you do, pass"),
    ("pass, at the end of the round", "at"),
  )
  text = "You may draw a card. Otherwise, {rest}"
  expect refused_words(text) == words and refusal(text).ends_with("a sentence of its own")
}

test "a cost with a colon is still the only sentence of its line" {
  expect refusal("Exhaust this: Draw a card. Otherwise, pass").ends_with(`write the cost with "to"`)
}

test "a game's own terms may have the words of an otherwise" {
  game = Vocabulary.from_json("""
    \{"nouns": [\{"name": "gold"}], "verbs": [\{"name": "pass"}, \{"name": "otherwise engage"}],
     "relations": [\{"name": "don't have", "objects": ["gold"]}]}
    """)
  text = "You may pass. {each("Otherwise engage", "If you don't have 2 or more gold, pass")}."
  card = parse(game, text)
  expect card.abilities[0].clauses.size == 2 and write(game, card, :full) == text
  expect write(game, parse(game, "You may pass. Otherwise, otherwise engage"), :full)
    == "You may pass. If you don't, otherwise engage."
}

test "an otherwise that no text could mean is refused" {
  effects: List<Action> = [Action { verb: "pass" }]
  otherwise = Outcome { effects }
  choice = clauses("Pass or pass")[0].choice
  heal_it = clauses("Move an ally, then heal it")[0].effects
  clause = each(
    Clause { effects, otherwise },
    Clause { ..clauses("If this is wounded, you may pass")[0], otherwise },
    Clause { is_optional: true, effects, otherwise: Outcome {} },
    Clause { is_optional: true, effects, otherwise: Outcome { effects, choice } },
    Clause {
      is_optional: true,
      effects: [heal_it[0]],
      otherwise: Outcome { effects: [heal_it[1]] },
    },
  )
  card = Card { abilities: [Ability { clauses: [clause] }] }
  expect write(skirmish(), card, each(Style.all)) fails InvalidRecord { .. }
}
