import ./samples { skirmish }

fn refusal(source: Str) -> Text {
  _ = Vocabulary.from_json(source) catch e { return e.message }
  "accepted"
}

test "the longest term of the wanted class is found" {
  game = skirmish()
  expect game.longest_match(tokens.split("Enemy units attack"), [:noun])
    == Match { class: :noun, index: 2, size: 2 }
  expect game.longest_match(tokens.split("enemy attacks"), [:noun])?.size == 1
  expect game.longest_match(tokens.split("attack"), [:event_label])?.index == 1
  expect game.longest_match(tokens.split(each("", "friendly", "draw")), [:noun]) is none
}

test "a term has to be plain words" {
  name = each("", " draw", "draw  up", `draw\nup`, "dr.", "hit&run")
  expect refusal("\{\"verbs\": [\{\"name\": \"{name}\"}]}").ends_with("and no punctuation")
}

test "a misspelled field is refused" {
  expect refusal(`{"nouns": [{"name": "ally", "plurl": "allies"}]}`).contains("plurl")
}
