import ./samples { skirmish }

fn refusal(source: Str) -> Text {
  _ = Vocabulary.from_json(source) catch e { return e.message }
  "accepted"
}

test "the longest term of the wanted class is found" {
  game = skirmish()
  expect game.longest_match(tokens.split("Enemy units attack"), [:noun])
    == Match { class: :noun, index: 2, size: 2 }
  expect game.longest_match(tokens.split("enemy attacks"), [:noun])?.size == 1
  expect game.longest_match(tokens.split("attack"), [:event_label])?.index == 1
  expect game.longest_match(tokens.split(each("", "friendly", "draw")), [:noun]) is none
}

test "a term has to be plain words" {
  name = each("", " draw", "draw  up", `draw\nup`, "dr.", "hit&run")
  expect refusal("\{\"verbs\": [\{\"name\": \"{name}\"}]}").ends_with("and no punctuation")
}

test "a misspelled field is refused" {
  expect refusal(`{"nouns": [{"name": "ally", "plurl": "allies"}]}`).contains("plurl")
}

test "a list may only name nouns and places, and each name means one of them" {
  expect refusal(`{"verbs": [{"name": "heal", "objects": ["this", "aly"]}]}`)
    == `"aly" isn't the name of a noun or a place`
  expect refusal(`{"nouns": [{"name": "deck"}], "places": [{"name": "deck"}]}`)
    == `the name "deck" is already taken`
}

test "a term can't use the grammar's words" {
  name = each("hit and run", "draw 2", "at once", "go to", "the boot", "beat the", "it's")
  expect refusal("\{\"verbs\": [\{\"name\": \"{name}\"}]}").contains("as the grammar uses")
}

test "only a noun or an adjective can't begin with single" {
  expect refusal(
    each(
      `{"nouns": [{"name": "single"}]}`,
      `{"adjectives": [{"name": "single use", "describes": []}]}`,
    )
  ).ends_with(`as the grammar uses "single"`)
  expect refusal(`{"verbs": [{"name": "single out"}], "nouns": [{"name": "hit single"}]}`)
    == "accepted"
}

test "terms that can stand in the same position can't be written the same way" {
  expect refusal(
    each(
      `{"verbs": [{"name": "heal"}, {"name": "repair", "synonyms": ["Heal"]}]}`,
      `{"nouns": [{"name": "enemy"}], "adjectives": [{"name": "enemy", "describes": []}]}`,
      `{"verbs": [{"name": "discard"}], "places": [{"name": "the pile", "short": "discard"}]}`,
    )
  ).ends_with("has two meanings")

  to = `{"name": "to", "objects": []}`
  expect refusal("\{\"verbs\": [\{\"name\": \"go\", \"prepositions\": [{to}, {to}]}]}")
    == `"go" has two prepositions that are written the same way`
}

test "a term can't look like two others in a row" {
  expect refusal("""
    \{"nouns": [\{"name": "unit"}, \{"name": "friendly unit"}],
     "adjectives": [\{"name": "friendly", "describes": ["unit"]}]}
    """)
    == `"friendly unit" could be mistaken for "friendly" followed by "unit"`
  expect refusal(`{"verbs": [{"name": "pick"}, {"name": "pick up"}]}`)
    == `"pick up" could be mistaken for "pick" followed by "up to"`
  expect refusal("""
    \{"nouns": [\{"name": "attack", "plural": "attacks", "can_be_this": true}],
     "events": [\{"name": "attacks", "subjects": ["this"]}]}
    """)
    == `after "this", the noun "attacks" could be mistaken for "attacks"`
}

test "a label can't be written like a cost" {
  expect refusal(`{"verbs": [{"name": "rest"}], "phases": [{"name": "night", "label": "Rest"}]}`)
    == `before a colon, the label "Rest" could be mistaken for a cost`
}

test "terms may share words where no sentence could confuse them" {
  expect refusal(
    each(
      `{"verbs": [{"name": "ready"}], "adjectives": [{"name": "ready", "describes": []}]}`,
      `{"verbs": [{"name": "discard"}], "places": [{"name": "discard pile"}]}`,
      `{"nouns": [{"name": "sheep", "plural": "sheep"}, {"name": "sheep of the hills"}]}`,
      `{"verbs": [{"name": "pick up"}, {"name": "look at"}]}`,
    )
  ) == "accepted"
}

test "a term calls its target by each noun that it ends with, before any preposition" {
  game = Vocabulary.from_json("""
    \{"nouns": [\{"name": "card", "plural": "cards"}, \{"name": "item"}, \{"name": "deck"},
               \{"name": "item card", "plural": "item cards"}],
     "places": [\{"name": "the top card of your deck"}]}
    """)
  expect game.nouns_in(tokens.keys(each("an item card", "the first group of item cards")))
    == ["item card", "card"]
  expect game.nouns_in(tokens.keys("the top card of your deck")) == ["card"]
  expect game.nouns_in(tokens.keys(each("", "it"))).is_empty()
}

test "a card in play is called a card" {
  game = Vocabulary.from_json("""
    \{"nouns": [\{"name": "card"}, \{"name": "card in play"}],
     "verbs": [\{"name": "reveal", "objects": ["card", "card in play"]}]}
    """)
  expect parser.parse(
    game,
    "Reveal a card in play and a card, then reveal that card",
  ) fails parser.Ambiguous { .. }
}

test "a term is called by its own noun, and not by one in the phrase that follows that" {
  head = each("card", "top card", "face down card", "in play card")
  link = each("of", "in", "on", "at", "from", "with", "under", "behind", "on top of", "in front of")
  name = "{head} {link} your deck"
  nouns = [terms.Noun { name: "card" }, terms.Noun { name: "deck" }]
  (written, terms_with_it, called): (Text, Terms, List<Text>) = each(
    ("a {name}", Terms { nouns: nouns + [terms.Noun { name }] }, ["card", name]),
    ("the {name}", Terms { nouns, places: [terms.Place { name: "the {name}" }] }, ["card"]),
  )
  game = Vocabulary.from_json(json.encode(terms_with_it))
  expect game.nouns_in(tokens.keys(written)).sorted() == called.sorted()
}

test "a term is also called by a shorter one that has the same phrase after its noun" {
  short = each("unit in reserve", "bag of gold", "add on")
  names: List<Text> = ["enemy {short}", short]
  game = Vocabulary.from_json(json.encode(Terms { nouns: names.map(name => terms.Noun { name }) }))
  expect game.nouns_in(tokens.keys("an enemy {short}")) == names
}
