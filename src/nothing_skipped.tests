// Damages a designer's text. It then has to be refused at a place that's in the text, or else have
// a record that accounts for its words.

import random
import ./cursor { Unreadable }
import ./parser { Ambiguous, parse }
import ./phrasings { phrase_card }
import ./random_cards { pick, random_card }
import ./record { Card }
import ./samples { skirmish }
import ./terms { Terms }
import ./tokens { Span }
import ./vocabulary { Vocabulary }

fn random_pieces(game: Terms, seed: Int) -> List<Text> {
  phrase_card(game, random_card(game, seed), seed)
}

test "an unknown word is pointed at, wherever it is" (seed: u32) {
  game = skirmish()
  pieces = random_pieces(game.terms, seed)
  for at in 0..=pieces.size {
    before = pieces[..at].join(" ") + " "
    span = Span { start: before.size, end: before.size + "épée".size }
    expect parse(game, "{before}épée {pieces[at..].join(" ")}") fails Unreadable { span, .. }
  }
}

// The verbs, "you may"s, "otherwise"s and ends of costs, in order, and how many triggers and
// conditions there are. `options` has the size of each choice.
data Outline {
  steps: List<Text> = [],
  triggers: Int = 0,
  conditions: Int = 0,
  options: List<Int> = [],
}

// A verb that's repeated counts once, since "heal this and an ally" has two actions.
fn Outline.add_step(edit self, step: Str) {
  if @steps.last() != step { @steps.push(step) }
}

fn Outline.add_outcome(edit self, effects: [record.Action], choice: record.Choice?) {
  for effect in effects { @add_step(effect.verb) }
  options = choice?.options else return
  for effect in options.flat_map(option => option.effects) { @add_step(effect.verb) }
  @options.push(options.size)
}

fn outline_of_record(card: Card) -> Outline {
  var outline = Outline {}
  for ability in card.abilities {
    if ability.trigger is not none { outline.triggers += 1 }
    for clause in ability.clauses {
      outline.conditions += clause.conditions.size
      if clause.is_optional { outline.add_step("may") }
      for cost in clause.costs { outline.add_step(cost.verb) }
      if not clause.costs.is_empty() { outline.add_step("→") }
      outline.add_outcome(clause.effects, clause.choice)
      if clause.otherwise is some(outcome) {
        outline.add_step("otherwise")
        outline.add_outcome(outcome.effects, outcome.choice)
      }
    }
  }

  outline
}

fn verb_for(game: Terms, word: Str) -> Text? {
  game.verbs.first_where(
    verb => ([verb.name] + verb.synonyms).any(text => text.cut(' ').0 == word)
  )?.name
}

// Counts the options among a sentence's effects, if they're a choice.
fn option_count(effects: [Text]) -> Int? {
  if not effects.has("or") { return none }
  if effects.has(":") { return 1 + effects.count(word => word == ";") }
  1 + effects.join(" ").replace(", or", "or").words().filter(word => word is "," | "or").size
}

// Picks out the sample game's words one at a time, without any grammar.
fn outline_of_text(game: Terms, text: Str) -> Outline {
  var outline = Outline {}
  for line in tokens.lines(text) {
    words = tokens.keys(text[line.start..line.end])
    var has_verb = false, first_verb: Int? = none
    for at, word in words + ["."] {
      next = words.get(at + 1) else ""
      is_label = at == 0 and next == ":" and word is "enter" | "attack" | "dawn"
      is_menu = words[at..].first_items(3) == tokens.keys("choose one:")
      if word == "." and first_verb.take() is some(start) {
        if option_count(words[start..at]) is some(count) { outline.options.push(count) }
      } else if is_menu {
        first_verb = first_verb else at
      } else if word is "otherwise" | "don't" or (word == "do" and next == "not") {
        outline.add_step("otherwise")
      } else if is_label
          or word is "when" | "whenever" | "time"
          or (word == "at" and next == "the") {
        outline.triggers += 1
      } else if word is "control" | "have" | "hold"
          or (word is "is" | "are" and next != "destroyed") {
        outline.conditions += 1
        first_verb = none
      } else if word == "may" {
        outline.add_step("may")
      } else if word is "→" | "do"
          or (word == ":" and has_verb and words[at - 1] != "one")
          or (word == "to" and (next is "you" | "either" or verb_for(game, next) is not none)) {
        outline.add_step("→")
        first_verb = none
      } else if verb_for(game, word) is some(verb) and next != "pile" {
        outline.add_step(verb)
        has_verb = true
        first_verb = first_verb else at
      }
    }
  }

  outline
}

// A place is some of one line's words, which the message quotes, or else the end of a line.
fn expect_shown(text: Str, span: Span, message: Str) {
  expect span.start <= span.end <= text.size
  expect tokens.lines(text).any(line => {
    line.start <= span.start
      and span.end <= line.end
      and (span.start < span.end or span.end == line.end)
  })

  if span.start == span.end {
    expect message.ends_with("but the ability ends there")
  } else {
    words = tokens.split(text)
    expect words.any(word => word.span.start == span.start)
    expect words.any(word => word.span.end == span.end)
    expect message.contains("\"{text[span.start..span.end]}\"")
  }
}

type Verdict = accepted | unreadable | ambiguous

fn check_text(game: Vocabulary, text: Str) -> Verdict {
  card = parse(game, text) catch e {
    match e {
      Unreadable(problem) => {
        expect_shown(text, problem.span, problem.message)
        return :unreadable
      }
      Ambiguous(problem) => {
        expect_shown(text, problem.span, problem.message)
        expect problem.readings.size >= 2
        for reading in problem.readings { expect_shown(text, reading.target, problem.message) }
        return :ambiguous
      }
    }
  }

  expect (text, outline_of_record(card)) == (text, outline_of_text(game.terms, text))
  :accepted
}

// Damage that's accepted is kept, so the text drifts away from what the designer would write.
fn check_damaged(game: Vocabulary, seed: Int) -> List<Verdict> {
  var rng = random.new(seed), pieces = random_pieces(game.terms, seed)
  spare = random_pieces(game.terms, seed + 1)
    + tokens.keys("it them if unless may to : → , . then or either ; otherwise")
    + [
      "; heal it",
      "and ready them",
      ", then move that unit",
      "if it's tapped",
      "or this",
      ". If you don't,",
    ]
  List.filled_by(60, _ => {
    var changed = copy pieces
    at = rng.below(changed.size + 1)
    changed.remove_range(at, min(at + rng.below(4), changed.size))
    start = rng.below(spare.size)
    for piece in reverse spare[start..].first_items(rng.below(4)) { changed.insert(at, piece) }

    verdict = check_text(game, changed.join(pick(edit rng, [" ", "\u{a0}", "  "])))
    if verdict is :accepted { pieces = changed }
    verdict
  })
}

test "damaged text is refused at a place in it, or has all its words in the record" (seed: u32) {
  _ = check_damaged(skirmish(), seed)
}

test "damaged text gets each verdict" {
  game = skirmish()
  verdicts = List.filled_by(120, seed => check_damaged(game, seed)).flat_map(each => each)
  for verdict in Verdict.all { expect verdicts.count(each => each == verdict) >= 5 }
}

test "any text at all is refused at a place in it, or has all its words in the record" (text: Str) {
  _ = check_text(skirmish(), each("", "Pass.\nHeal ") + text)
}

fn refused_at(game: Vocabulary, text: Str) -> Span? {
  _ = parse(game, text) catch e {
    return match e {
      Unreadable(problem) => problem.span
      Ambiguous(problem) => problem.span
    }
  }

  none
}

test "a line that's cut short is refused at the same place among other lines" (seed: u32) {
  game = skirmish()
  pieces = random_pieces(game.terms, seed)
  for count in 0..pieces.size {
    text = pieces[..count].join(" ")
    moved = refused_at(game, text).map(span => Span { start: span.start + 6, end: span.end + 6 })
    expect refused_at(game, "Pass.\n{text}\nPass.") == moved
  }
}
