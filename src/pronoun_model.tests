// Builds abilities from a designer's phrases, and compares what the parser makes of their last
// pronoun with a plain model of NOTES.md. The round trip can't check this, as the parser and the
// writer ask the same code. So the model shares none: its facts about the game are written out.

import random
import ./cursor { Unreadable }
import ./parser { Ambiguous }
import ./random_cards { pick }
import ./record { Target }
import ./samples { campaign, clauses, earlier, last_target, varied }
import ./terms { Event }
import ./tokens
import ./vocabulary { Vocabulary }

pub type Shape = one | many | person | stuff

// `nouns` has what the words call the thing, with its own noun first. `verb` can take it.
pub table Thing | words: Str                  | nouns: Str   | shape: Shape | verb: Str {
  this          | "this unit"                 | "this"       | :one         | "ready"
  ally          | "an ally"                   | "ally"       | :one         | "move"
  wounded_ally  | "a wounded ally"            | "ally"       | :one         | "pick"
  friendly      | "target friendly unit"      | "ally unit"  | :one         | "tap"
  allies        | "two other allies"          | "ally"       | :many        | "ready"
  all_friendly  | "all friendly units"        | "ally unit"  | :many        | "mend"
  each_ally     | "every friendly unit"       | "ally unit"  | :many        | "heal"
  foe           | "up to one foe"             | "enemy"      | :one         | "destroy"
  enemy_unit    | "another enemy unit"        | "enemy unit" | :one         | "exhaust"
  enemies       | "each enemy"                | "enemy"      | :many        | "move"
  unit          | "a unit"                    | "unit"       | :one         | "move"
  units         | "up to 3 units"             | "unit"       | :many        | "choose"
  item          | "an item"                   | "item"       | :one         | "destroy"
  card          | "a card"                    | "card"       | :one         | "draw"
  cards         | "two cards"                 | "card"       | :many        | "draw"
  opponent      | "an opponent"               | "opponent"   | :person      | "choose"
  coins         | "2 coins"                   | "gold"       | :stuff       | "gain"
  deck          | "your deck"                 | "deck"       | :one         | "search"
  top_card      | "the top card of your deck" | "top card"   | :one         | "discard"
}

// A position is 0 if the words give none.
pub table Phrase | words: Str                   | noun: Str | is_plural: Bool | position: Int {
  it             | "it"                         | ""        | false           | 0
  them           | "them"                       | ""        | true            | 0
  that_ally      | "that ally"                  | "ally"    | false           | 0
  wounded_ally   | "the damaged ally"           | "ally"    | false           | 0
  the_foe        | "the foe"                    | "enemy"   | false           | 0
  that_unit      | "that unit"                  | "unit"    | false           | 0
  those_allies   | "those allies"               | "ally"    | true            | 0
  the_units      | "the units"                  | "unit"    | true            | 0
  these_coins    | "these coins"                | "gold"    | true            | 0
  first_ally     | "the first ally"             | "ally"    | false           | 1
  second_unit    | "the 2nd unit"               | "unit"    | false           | 2
  single_ally    | "the first single ally"      | "ally"    | false           | 1
  that_card      | "that card"                  | "card"    | false           | 0
  first_card     | "the first card"             | "card"    | false           | 1
  second_card    | "the second card"            | "card"    | false           | 2
  second_group   | "the second group of allies" | "ally"    | true            | 2
}

// Where the pronoun stands, and what can stand there.
pub table Use | before: Str         | after: Str          | takes: Str {
  heal        | "heal "             | ""                  | "this ally enemy unit"
  untap       | "untap "            | ""                  | "this ally enemy unit item"
  attack      | "attack "           | ""                  | "enemy unit opponent"
  discard     | "discard "          | ""                  | "this card item top"
  pay         | "pay "              | ""                  | "gold"
  shuffle     | "shuffle "          | ""                  | "deck"
  deal        | "deal 1 damage to " | ""                  | "this ally enemy unit opponent"
  swap        | "swap a unit with " | ""                  | "this ally enemy unit"
  ask         | "if "               | " is wounded, pass" | "this ally enemy unit"
}

// "You control an ally" could be picked up by either pronoun, since you may control several.
table Tally | things: Str                    | nouns: Str  | can_be_it: Bool {
  an_ally   | "an ally"                      | "ally"      | true
  allies    | "three or more wounded allies" | "ally"      | false
  friendly  | "at most one friendly unit"    | "ally unit" | true
  enemies   | "one or more foes"             | "enemy"     | true
  units     | "two units"                    | "unit"      | false
  items     | "2+ items"                     | "item"      | false
  gold      | "at most 3 gold"               | "gold"      | true
  opponent  | "an opponent"                  | "opponent"  | false
  no_units  | "no units"                     | "unit"      | false
}

fn Tally.kind(self) -> Str { @nouns.cut(' ').0 }

fn Tally.agrees(self, phrase: Phrase) -> Bool {
  self is not :no_units and (phrase.is_plural or @can_be_it)
}

// Each tally's words are in the name of one event, and only in the synonym of another.
pub fn model_game() -> Vocabulary {
  varied(campaign(), game => {
    game.relations[0].objects = game.nouns.map(noun => noun.name)
    subjects = copy game.events[1].subjects
    for at, tally in Tally.all {
      game.events.append([
        Event {
          name: "meets {tally.things}",
          label: "Meet {at}",
          synonyms: ["finds {at}"],
          subjects,
        },
        Event {
          name: "waves {at}",
          label: "Wave {at}",
          synonyms: ["greets {tally.things}"],
          subjects,
        },
      ])
    }
  })
}

// These are in the order that they happen.
type Part = trigger | condition | cost | effect

// `at` is where the text first has it.
data Seen {
  thing: Thing,
  target: Target,
  at: Int,
  first_part: Part,
  last_part: Part,
  is_in_reach: Bool = true,
}

type Scene {
  text: Text = "",
  seen: List<Seen> = [],  // These are in the text's order.
  selection_count: Int = 0,
  is_triggered_by_this: Bool = false,
  tallies: List<(Int, Tally)> = [],  // Each has where the text has it.
  in_event: Tally? = none,           // This is one of `tallies` too.
}

fn Scene.name(edit self, thing: Thing, part: Part) {
  target: Target = match thing {
    :this => :this
    :deck => :place(record.Named { name: "your deck" })
    :top_card => :place(record.Named { name: thing.words })
    else => {
      @selection_count += 1
      earlier(@selection_count)
    }
  }

  if edit @seen.first_where(seen => seen.target == target) is some(known) {
    known.last_part = part
  } else {
    at = if thing is :this { @text.find_bytes("this") else @text.size } else { @text.size }
    @seen.push(Seen { thing, target, at, first_part: part, last_part: part })
  }

  @text += thing.words
}

fn Scene.act(edit self, thing: Thing, part: Part, ending: Str) {
  @text += "{thing.verb} "
  @name(thing, part)
  @text += ending
}

fn Scene.count(edit self, tally: Tally, ending: Str) {
  @tallies.push((@text.size, tally))
  @text += "if you control {tally.things}{ending}"
}

// What the text has chosen since the offset `start` may never be chosen.
fn Scene.end_branch(edit self, start: Int) {
  for edit seen in @seen {
    if seen.at >= start and seen.thing is not :this | :deck | :top_card { seen.is_in_reach = false }
  }
}

// Adds a branch that has this many effects.
fn Scene.branch(edit self, edit rng: random.Rng, count: Int, ending: Str) {
  start = @text.size
  for left in reverse 0..count {
    @act(pick(edit rng, Thing.all), :effect, if left == 0 { ending } else { " and " })
  }

  @end_branch(start)
}

// Adds a sentence as far as its last branch, and returns how many effects that may have.
fn Scene.open_branches(edit self, edit rng: random.Rng) -> Int {
  (opening, ending, most_effects) = pick(edit rng, [
    ("", " or ", 1),
    ("pass, ", ", or ", 1),
    ("choose one: ", "; or ", 2),
    ("you may ", ". If you don't, ", 2),
    ("if you control no units, ", ". Otherwise, ", 2),
  ])
  @text += opening
  @branch(edit rng, rng.between(1, most_effects), ending)
  most_effects
}

// Returns an ability as far as its last pronoun, which may be inside a branch or after some.
fn branching_scene(edit rng: random.Rng, use: Use) -> Scene {
  var scene = Scene.triggered(edit rng)
  if rng.chance(0.2) {
    start = scene.text.size
    scene.act(pick(edit rng, Thing.all), :cost, " to pass. If you do not, pass. ")
    scene.end_branch(start)
  }

  for _ in 0..rng.below(3) {
    if rng.chance(0.5) {
      scene.act(pick(edit rng, Thing.all), :effect, ". ")
    } else {
      count = scene.open_branches(edit rng)
      scene.branch(edit rng, count, ". ")
    }
  }

  if use is not :ask and rng.chance(0.5) and scene.open_branches(edit rng) > 1 and rng.chance(0.5) {
    scene.act(pick(edit rng, Thing.all), :effect, ", then ")
  }

  scene.begin_use(use)
  scene
}

fn Scene.triggered(edit rng: random.Rng) -> Scene {
  var scene = Scene {}
  match rng.below(3) {
    0 => {}
    1 => {
      is_label = rng.chance(0.5)
      if not is_label { scene.text += "Whenever this unit " }
      scene.event(edit rng, is_label)
      scene.is_triggered_by_this = true
    }
    else => {
      scene.text += "When "
      scene.name(pick(edit rng, [Thing.ally, :enemy_unit, :unit, :opponent]), :trigger)
      scene.text += " "
      scene.event(edit rng, is_label: false)
    }
  }

  scene
}

// Ends a trigger. An event names what its name does, and what the words in the text do.
fn Scene.event(edit self, edit rng: random.Rng, is_label: Bool) {
  tally = pick(edit rng, Tally.all)
  at = Int(tally)
  ways: List<(Text, Bool)> = if is_label {
    [("Enter: ", false), ("Wave {at}: ", false), ("Meet {at}: ", true)]
  } else {
    [
      ("attacks, ", false),
      ("attacks, ", false),
      ("waves {at}, ", false),
      ("meets {tally.things}, ", true),
      ("finds {at}, ", true),
      ("greets {tally.things}, ", true),
    ]
  }

  (words, names_it) = pick(edit rng, ways)
  if names_it {
    @tallies.push((@text.size, tally))
    @in_event = tally
  }

  @text += words
}

// Returns an ability as far as its last pronoun.
fn random_scene(edit rng: random.Rng, use: Use) -> Scene {
  var scene = Scene.triggered(edit rng)
  if rng.chance(0.15) {
    scene.count(pick(edit rng, Tally.all), ", ")
  } else if rng.chance(0.15) {
    scene.text += "unless "
    scene.name(:this, :condition)
    scene.text += " is tapped, "
  }

  for left in reverse 0..rng.below(3) {
    scene.act(pick(edit rng, Thing.all), :cost, if left == 0 { " to " } else { " and " })
  }

  for _ in 0..rng.below(4) {
    scene.act(pick(edit rng, Thing.all), :effect, pick(edit rng, [" and ", ", then ", "; ", ". "]))
    if rng.chance(0.15) {
      is_trailing = rng.chance(0.5)
      scene.text += if is_trailing { "pass. Pass " } else { "pass. " }
      scene.count(pick(edit rng, Tally.all), if is_trailing { ". " } else { ", " })
    }
  }

  scene.begin_use(use)
  scene
}

// Returns the start of an ability, which an effect can follow.
pub fn random_opening(edit rng: random.Rng) -> Text {
  random_scene(edit rng, :heal).text.trim_suffix("heal ")
}

fn Scene.begin_use(edit self, use: Use) {
  if use is :ask { @text += "pass. " }
  if use is :swap {
    @text += "swap "
    @name(:unit, :effect)
    @text += " with "
  } else {
    @text += use.before
  }
}

// What becomes of a pronoun.
// A reading is where its target is in the text, and what the reading's own text is taken to mean.
// That's none in "pay that ally", which has a second problem, for a target out of reach, and for
// the top card.
pub type Verdict =
  | means(Target)
  | readings(List<(Int, Target?)>)
  | nothing_to_mean
  | could_be_counted
  | could_be_counted_since
  | could_be_each
  | could_be_together
  | could_be_in_group
  | could_be_slip
  | would_be_next_card
  | may_lack_adjective
  | out_of_reach
  | wrong_kind

pub fn Thing.kind(self) -> Str { @nouns.cut(' ').0 }

// "Each enemy" is many things, but its grammar is singular.
fn Thing.goes_one_by_one(self) -> Bool { @words.cut(' ').0 is "each" | "every" }

fn Use.can_take(self, thing: Thing) -> Bool { @takes.words().has(thing.kind()) }

fn Use.readings(self, fitting: [Seen]) -> Verdict {
  :readings(fitting.map(seen => {
    can_be_meant = @can_take(seen.thing) and seen.is_in_reach and seen.thing is not :top_card
    (seen.at, if can_be_meant { seen.target } else { none })
  }))
}

fn are_out_of_reach(fitting: [Seen]) -> Bool {
  not fitting.is_empty() and fitting.all(seen => not seen.is_in_reach)
}

// A plural may cover all of `able`, unless the rest belong to an earlier part than the one that
// fits.
fn could_go_together(able: [Seen], fitting: [Seen]) -> Bool {
  group = fitting.first() else return able.size > 1
  able.any(seen => seen != group and Int(seen.last_part) >= Int(group.first_part))
}

// Leaves out the verb's own object, in "swap a unit with them".
fn Scene.others(self, use: Use) -> [Seen] {
  if use is :swap { @seen[..@seen.size - 1] } else { @seen[..] }
}

fn Scene.expected(self, phrase: Phrase, use: Use) -> Verdict {
  if phrase is :it | :them { return @expected_of_pronoun(phrase, use) }

  called = @seen.filter(seen => {
    seen.thing.nouns.words().has(phrase.noun)
      and (phrase is not :wounded_ally or seen.thing is :wounded_ally)
  })

  var fitting = called.filter(seen => (seen.thing.shape is not :one) == phrase.is_plural)
  if phrase.position > 0 {
    meant = fitting.get(phrase.position - 1) else return :nothing_to_mean
    if not meant.is_in_reach { return :out_of_reach }
    if meant.thing is :top_card { return :would_be_next_card }
    is_past_group = called.any(seen => seen.thing.shape is :many and seen.at < meant.at)
    if not phrase.is_plural and phrase is not :single_ally and is_past_group {
      return :could_be_in_group
    }

    fitting = [meant]
  } else {
    rivals = called.filter(seen => seen.thing.kind() == phrase.noun or use.can_take(seen.thing))
    fitting.retain(seen => rivals.has(seen))
    if are_out_of_reach(fitting) { return :out_of_reach }
    if fitting.size > 1 { return use.readings(fitting) }
    if fitting.first()?.thing == :top_card { return :would_be_next_card }
    if not phrase.is_plural and rivals.any(seen => seen.thing.goes_one_by_one()) {
      return :could_be_each
    }

    able = rivals.filter(seen => @others(use).has(seen))
    if phrase.is_plural and could_go_together(able, fitting) { return :could_be_together }
    if fitting is [only] and @has_count_since(only, phrase, use) { return :could_be_counted_since }
  }

  [only] = fitting else return :nothing_to_mean
  if use.can_take(only.thing) { :means(only.target) } else { :wrong_kind }
}

fn Scene.has_count_since(self, seen: Seen, phrase: Phrase, use: Use) -> Bool {
  @tallies.any(((at, tally)) => {
    at > seen.at
      and tally.agrees(phrase)
      and tally.nouns.words().has(phrase.noun)
      and (tally.kind() == phrase.noun or use.takes.words().has(tally.kind()))
  })
}

fn Scene.expected_of_pronoun(self, phrase: Phrase, use: Use) -> Verdict {
  able = @others(use).filter(seen => use.can_take(seen.thing))
  fitting = able.filter(seen => {
    if phrase is :it { seen.thing.shape is :one | :stuff } else { seen.thing.shape is not :one }
  })

  if are_out_of_reach(fitting) { return :out_of_reach }
  if fitting.size > 1 { return use.readings(fitting) }
  if fitting.first()?.thing == :top_card { return :would_be_next_card }

  if @tallies.any(((_, tally)) => use.takes.words().has(tally.kind()) and tally.agrees(phrase)) {
    return :could_be_counted
  }

  if phrase is :it and able.any(seen => seen.thing.goes_one_by_one()) { return :could_be_each }
  if phrase is :them and could_go_together(able, fitting) { return :could_be_together }

  if fitting is [only] { return :means(only.target) }
  if phrase is :them or not @is_triggered_by_this or not use.can_take(:this) {
    return :nothing_to_mean
  }

  if @in_event is some(named) and use.takes.words().has(named.kind()) { return :could_be_slip }
  if able.any(seen => seen.thing.shape is :many | :person) { :could_be_slip } else { :means(:this) }
}

// Returns the target that the parser puts in this use, which ends the text.
fn Use.target_in(self, game: Vocabulary, text: Str) -> Target {
  if self is not :ask { return last_target(text, game) }

  some([:state(state)]) = clauses(text, game).last()?.conditions else panic("it's a condition")
  state.subject
}

// Returns what the parser makes of a pronoun's words. `start` is the text as far as those.
pub fn parser_verdict(game: Vocabulary, start: Str, words: Str, use: Use) -> Verdict {
  span = tokens.Span { start: start.size, end: start.size + words.size }
  target = use.target_in(game, "{start}{words}{use.after}") catch e {
    match e {
      Ambiguous(ambiguous) => {
        expect ambiguous.span == span
        return :readings(ambiguous.readings.map(reading => {
          expect reading.text == "{start}{reading.phrase}{use.after}"
          (Int(reading.target.start), meaning(game, reading.text, use))
        }))
      }
      Unreadable(unreadable) => {
        expect unreadable.span == span
        return reason(unreadable.message)
      }
    }
  }

  :means(target)
}

fn meaning(game: Vocabulary, text: Str, use: Use) -> Target? {
  use.target_in(game, text) catch Unreadable(unreadable) {
    expect reason(unreadable.message) is :wrong_kind | :out_of_reach | :would_be_next_card
    none
  }
}

fn reason(message: Str) -> Verdict {
  if message.contains("has no earlier target") { return :nothing_to_mean }
  if message.contains("isn't a target, so write") { return :could_be_counted_since }
  if message.contains("isn't a target, so say") { return :could_be_counted }
  if message.contains("each one in turn") { return :could_be_each }
  if message.contains("several targets together") { return :could_be_together }
  if message.contains("one of an earlier group") { return :could_be_in_group }
  if message.contains("may be a slip") { return :could_be_slip }
  if message.contains("a different card") { return :would_be_next_card }
  if message.contains("only a condition") { return :may_lack_adjective }
  if message.contains("from another branch") { return :out_of_reach }
  expect message.contains("can't go with")
  :wrong_kind
}

fn compare(game: Vocabulary, edit rng: random.Rng, has_branches: Bool = false) -> Verdict {
  use = pick(edit rng, Use.all)
  phrase = pick(edit rng, if rng.chance(0.5) { [Phrase.it, :them][..] } else { Phrase.all[..] })
  scene = if has_branches { branching_scene(edit rng, use) } else { random_scene(edit rng, use) }
  scene.check(game, phrase, use)
}

fn Scene.check(self, game: Vocabulary, phrase: Phrase, use: Use) -> Verdict {
  text = @text + phrase.words
  expected = @expected(phrase, use)
  expect (text, parser_verdict(game, @text, phrase.words, use)) == (text, expected)
  expected
}

test "a pronoun means what the model says" (seed: u32) {
  game = model_game()
  var rng = random.new(seed)
  for _ in 0..40 { _ = compare(game, edit rng) }
}

test "a pronoun among branches means what the model says" (seed: u32) {
  game = model_game()
  var rng = random.new(seed)
  for _ in 0..40 { _ = compare(game, edit rng, has_branches: true) }
}

// Returns the name of each verdict that this many scenes get.
fn verdicts_reached(edit rng: random.Rng, count: Int, has_branches: Bool) -> Set<Text> {
  game = model_game()
  Set.of(List.filled_by(count, _ => Text("{compare(game, edit rng, has_branches)}".cut('(').0)))
}

// No scene has a condition on an adjective of its targets, so none reaches `may_lack_adjective`.
test "the model's scenes reach every verdict, apart from the one for adjectives" {
  var rng = random.new(1)
  without_branches = verdicts_reached(edit rng, 3000, has_branches: false)
  expect without_branches == Set.of<Text>([
    "means", "readings", "nothing_to_mean", "could_be_counted", "could_be_counted_since",
    "could_be_each", "could_be_together", "could_be_in_group", "could_be_slip",
    "would_be_next_card", "wrong_kind",
  ])

  with_branches = verdicts_reached(edit rng, 100, has_branches: true)
  expect with_branches.difference(without_branches).keys() == ["out_of_reach"]
}

// The model's scenes seldom have just the target and the count that a phrase needs.
test "every phrase after every count means what the model says" {
  game = model_game()
  for thing in Thing.all {
    for tally in Tally.all {
      var scene = Scene {}
      scene.act(thing, :effect, ". ")
      scene.count(tally, ", heal ")
      for phrase in Phrase.all { _ = scene.check(game, phrase, :heal) }
    }
  }
}
