// Reads a sentence's effects, which may be a choice between several options.

part of parser

const choose_one = "choose one :"
const or_phrases: [Str] = ["or", ", or"]
const lead_in_words: [Str] = ["if", "unless", "you may", "may", "when", "whenever", "at"]

// Any of these ends a list that has only commas so far.
const list_ends = Set.of(tokens.keys("and then if unless when whenever . ; : →"))

const unclear_options =
  "leaves the options unclear, as \"or\" is mixed with \"and\" or \"then\". Put "
    + "what always happens in a sentence of its own, or write \"choose one: A; B; or C\""

const unclear_step =
  "could go on with an option or follow the whole choice, so write \", then\" inside "
    + "an option, or else start a new sentence"

const misplaced_choice =
  "begins a choice, which has to be all the effects of its sentence, so give it "
    + "a sentence of its own, or list all the options in one choice"

const after_lone_target =
  "can't follow an option that is only a target, so give each option its verb"

const choice_of_costs = "would be a choice of costs, or give an option a cost, so write an ability "
  + "for each cost, or put one cost before the whole choice"

// Reads a list of actions, which may turn out to be costs, or else a choice.
fn Parser.outcome(edit self) -> Outcome {
  // A choice is all of the effects, and has something to choose between. It isn't taken for a cost,
  // which would lose it.
  claim if succeeds and result.choice is some(choice) {
    choice.options.size >= 2 and result.effects.is_empty() and not @sees_cost_end()
  }

  claim if succeeds and result.choice is some(choice) { @has_ended_all(choice.options) }

  start = @input.position
  if @input.sees("you") and @sees_choice(after: 1) { @input.skip(1) }
  if @input.eat(choose_one) { return Outcome { choice: @menu(start) } }

  has_either = @sees_keyword("either", after: 0) and @input.eat("either")
  var last = LastVerb {}
  first = @action(edit last)
  if has_either or @sees_more_options() {
    choice = @listed_choice(first, edit last)
    @check_after_choice(start)
    return Outcome { choice }
  }

  effects = @actions(first, edit last)
  @input.refuse_any(["or", ", or", "; or"], unclear_options)
  Outcome { effects }
}

// A game's verb or place may begin with this word too, and then it isn't the grammar's.
fn Parser.sees_keyword(self, word: Str, after: Size) -> Bool {
  @input.sees(word, after)
    and @vocabulary.longest_match(@input.upcoming()[after..], [:verb, :place]) is none
}

fn Parser.sees_choice(self, after: Size) -> Bool {
  @input.sees(choose_one, after) or (@sees_keyword("either", after) and @sees_verb(after + 1))
}

// Whether the action that was just read is an option. After a comma, only the list's end can tell.
fn Parser.sees_more_options(self) -> Bool {
  if @input.sees("or") { return true }

  // A comma may also set off a trigger, whose name may have an "or" in it.
  if not @input.sees(",") or @input.sees_any(trigger_words, after: 1) { return false }

  upcoming = @input.upcoming()
  var at = 1, is_after_to = false
  while upcoming.get(at) is some(token) {
    if token.key == "or" { return true }

    // If a verb follows "to" sooner than a target does, the list was of costs.
    if list_ends.has(token.key) or (is_after_to and @sees_verb(after: at)) { return false }

    size = @vocabulary.longest_match(upcoming[at..], [:preposition])?.size else 1
    is_after_to = (token.key == "to" and size == 1) or (is_after_to and not @sees_target(after: at))
    at += size
  }

  false
}

// Reads the rest of "A or B", "A or B or C" or "A, B, or C".
fn Parser.listed_choice(edit self, take first: Action, edit last: LastVerb) -> Choice {
  claim if succeeds { result.options.size >= 2 and @has_ended_all(result.options) }

  var options: List<Option> = [@end_option([first])], has_or = false
  loop {
    invariant @has_ended_all(options)

    if @input.eat_any(or_phrases) {
      has_or = true
    } else if has_or {
      return Choice { options }
    } else if not @input.eat(",") {
      fail @input.expected("\"or\" and another option")
    }

    effect = @target_option(options, edit last) else @option_action(edit last)
    options.push(@end_option([effect]))
  }
}

// All that these actions choose is out of reach.
spec fn Parser.has_ended(self, actions: [Action]) -> Bool {
  every action in actions {
    every id in action.chosen_ids() { @context.out_of_reach.has(id) }
  }
}

spec fn Parser.has_ended_all(self, options: [Option]) -> Bool {
  every option in options { @has_ended(option.effects) }
}

fn Parser.end_option(edit self, take effects: List<Action>) -> Option {
  @context.end_branch(effects)
  Option { effects }
}

// Reads the rest of "choose one: A; B; or C", which began at the position `start`.
fn Parser.menu(edit self, start: Size) -> Choice {
  claim if succeeds {
    result.options.size >= 2 and @has_ended_all(result.options) and not @sees_cost_end()
  }

  var options = List<Option>(), last = LastVerb {}, has_or = false
  loop {
    invariant @has_ended_all(options)

    option_start = @input.position
    effects = @option_effects(options, edit last)
    options.push(@end_option(effects))
    @input.refuse_any(or_phrases, "is inside an option, so put a semicolon before each option")
    @input.refuse_any(["; then", "; and"], unclear_step)
    if @input.eat(";") {
      has_or = @input.eat("or")
      continue
    }

    @check_after_choice(start)
    if has_or { return Choice { options } }
    if not @input.is_at_end() and not @input.sees(".") {
      fail @input.expected("\"; or\" and another option")
    }

    fail @input.reject(
      option_start,
      "ends a choice, so give that two or more options, with \"; or\" before the last",
    )
  }
}

// Reads the option of a menu that follows `earlier`.
fn Parser.option_effects(edit self, earlier: [Option], edit last: LastVerb) -> List<Action> {
  if @target_option(earlier, edit last) is some(effect) {
    @input.refuse_any([", and", "and", ", then", "then"], after_lone_target)
    return [effect]
  }

  var effects = List<Action>()
  loop {
    first = @option_action(edit last)
    effects.append(@actions(first, edit last))
    if @input.sees(";") or not @input.eat_any(then_phrases) { return effects }
    _ = @input.eat(",")
  }
}

fn Parser.option_action(edit self, edit last: LastVerb) -> Action {
  @input.refuse_any(lead_in_words, "can't be part of an option, so put it before the whole choice")
  @action(edit last)
}

// Reads an option that is only a target, if one comes next. `last` is the last verb in `earlier`.
fn Parser.target_option(edit self, earlier: [Option], edit last: LastVerb) -> Action? {
  verb = try last.verb
  if last.arguments.is_empty() or not @sees_target() { return none }

  [previous] = earlier[earlier.size - 1].effects[..] else fail @input.reject_span(
    @input.upcoming()[0].span,
    "begins an option that could repeat several effects or just the last, so give it its verb",
  )
  @repeated_action(previous, verb, edit last)
}

// Reads the end of "deal 2 damage to an enemy or an ally" as "deal 2 damage to an ally".
fn Parser.repeated_action(edit self, previous: Action, verb: Verb, edit last: LastVerb) -> Action {
  _ = last.arguments.pop()
  var action = @chosen_afresh(previous)
  if last.preposition is some(preposition) {
    target = @complement(verb, preposition, edit last.arguments)
    action.complements[action.complements.size - 1].target = target
  } else {
    action.object = @argument(verb.name, verb.objects, edit last.arguments)
  }

  // In "move an ally or an enemy to your hand", both options may be meant to end the same way.
  start = @input.position
  for preposition in verb.prepositions {
    if @eat_preposition(preposition) { fail @input.reject(start, after_lone_target) }
  }

  action
}

// Copies the action that was just read, with new ids for what it chooses before its last target.
// The text doesn't have those targets, so no pronoun or position finds them.
fn Parser.chosen_afresh(edit self, previous: Action) -> Action {
  targets = previous.targets()
  shift = targets.count(target => target is :chosen(_))
  first_id = @selection_count - shift + 1
  @selection_count += targets[..targets.size - 1].count(target => target is :chosen(_))

  var action = copy previous
  if edit action.object is some(object) { renumber(edit object, first_id, shift) }
  for edit complement in action.complements { renumber(edit complement.target, first_id, shift) }
  action
}

// Adds `shift` to the target's id, if that's `first_id` or later.
fn renumber(edit target: Target, first_id: Int, shift: Int) {
  match edit target {
    :chosen(selection) => selection.id += shift
    :earlier(reference) => if reference.id >= first_id { reference.id += shift }
    :this | :place(_) => {}
  }
}

// A choice is all that's left of its sentence. This one began at the position `start`.
fn Parser.check_after_choice(edit self, start: Size) {
  claim if succeeds { not @sees_cost_end() }

  @input.refuse_any(["if", "unless", ", if", ", unless"], unclear_scope)
  if @input.sees(",") and @input.sees_any(trigger_words, after: 1) { @input.skip(1) }
  trigger_start = @input.position
  if @trigger() is not none { fail @input.reject(trigger_start, unclear_scope) }

  @input.refuse_any(then_phrases, unclear_options)
  @input.refuse_any([", and", "and", ","], unclear_options)
  if @sees_cost_end() { fail @input.reject(start, choice_of_costs) }
}
