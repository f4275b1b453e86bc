import ./src/random_cards { random_card }
import ./src/samples { skirmish, skirmish_json }

test "text goes to JSON and back to wording" {
  game = load(skirmish_json)
  card = parse(
    game,
    "Enter: Unless you have 3+ coins, may tap this & pay 1 gold -> move 2 foes; heal them",
  )
  expect write(game, card, :compact)
    == "Enter: If you have 2 or less gold, may exhaust this & pay 1 gold → move 2 foes; heal them."
  expect fit(game, parse(game, "tap this"), TextBox { columns: 8, lines: 2 })
    == `{"style":"full","text":"Exhaust this.","paragraphs":[["Exhaust","this."]]}`
}

test "any record survives JSON" (seed: u32) {
  card = random_card(skirmish().terms, seed)
  expect decode_card(json.encode(card)) == card
}

test "a refusal names its type" {
  expect parse(skirmish(), "Fly") fails Refusal {
    problem: `{"type":"unreadable","span":{"start":0,"end":3},"message":"expected a verb, but found \"Fly\""}`,
  }
}

test "a misspelled field in a record isn't skipped" {
  card = `{"abilities":[{"clauses":[{"costs":[{"verb":"pass"}],"effects":[{"verb":"pass"}]}]}]}`
  expect write(skirmish(), card, :full) == "Pass to pass."
  expect write(skirmish(), card.replace("costs", "cost"), :full) fails Refusal { .. }
}

test "an ambiguity reaches the caller with each reading" {
  expect parse(skirmish(), "Tap this and a foe; heal it") fails Refusal {
    problem: `{"type":"ambiguous","span":{"start":25,"end":27},"message":"\"it\" could mean \"this\" (write \"this\") or \"a foe\" (write \"that enemy\")","readings":[{"target":{"start":4,"end":8},"phrase":"this","text":"Tap this and a foe; heal this"},{"target":{"start":13,"end":18},"phrase":"that enemy","text":"Tap this and a foe; heal that enemy"}]}`,
  }
}

test "a stored record is refused whole if one of its terms has left the vocabulary" {
  game = skirmish()
  card = parse(
    game,
    "Dawn: If you control an item, pass.\nEnter: Return a wounded ally from discards to hand.",
  )
  name = each(
    "the start of your turn",
    "control",
    "item",
    "pass",
    "enters",
    "wounded",
    "from",
    "your hand",
  )
  stale = card.replace("\"{name}\"", `"gone"`)
  problem = write(game, stale, each(Style.all)) catch e { e.problem }
  expect problem.starts_with(`{"type":"invalid_record","message":"the vocabulary has no `)
  expect fit(game, stale, TextBox { columns: 99, lines: 9 }) fails Refusal { problem }
}

test "a stored record with a count between a target and its use is still written" {
  game = skirmish()
  stored = `{"abilities":[{"trigger":{"type":"event","name":"enters","subject":{"type":"chosen",`
    + `"id":1,"quantity":{"type":"exactly","count":1},"is_other":false,"adjectives":[],"noun":"ally"}},`
    + `"clauses":[{"conditions":[{"type":"count","relation":"control","bound":{"type":"at_least",`
    + `"count":1},"is_other":false,"adjectives":["wounded"],"noun":"ally"}],"is_optional":false,`
    + `"costs":[],"effects":[{"verb":"heal","object":{"type":"earlier","id":1},"complements":[]}]}]}]}`
  expect parse(game, "When an ally enters, heal that ally if you control a wounded ally") == stored
  expect parse(game, write(game, stored, each(Style.all))) == stored
}
