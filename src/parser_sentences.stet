// Reads an ability's trigger and sentences, and settles what each condition, cost or "you may"
// covers.

part of parser

const then_phrases: [Str] = [", and then", "and then", ", then", "; then", "then", ";"]

// Without its comma, "if you do" may go on to repeat the cost, as in "if you do discard a card".
const cost_ends: [Str] = ["to", ":", tokens.arrow, ". if you do ,"]

const condition_words: [Str] = ["if", "unless"]
const trigger_words: [Str] = ["when", "whenever", "at"]

const unclear_scope =
  "could cover all of this sentence or just its end, so put it before what it covers"

const unclear_cost = "may or may not be paid for by the cost before the colon, so join it on with "
  + "\"then\", or write the cost with \"to\""

const unclear_ability =
  "may or may not be an ability of its own, so put it on a new line, or write its cost with \"to\""

fn Parser.ability(edit self) -> Ability {
  // No words are left over at the end of the line.
  claim if succeeds { @input.is_at_end() }

  // A trigger that's written last never puts off a cost, a condition or an earlier effect.
  claim if succeeds and Parser.trailing_trigger called {
    result.clauses.sum(clause => clause.effects.size) <= 1 and every clause in result.clauses {
      clause.costs.is_empty()
        and clause.conditions.is_empty()
        and clause.choice is none
        and clause.otherwise is none
    }
  }

  trigger = @leading_trigger()
  if trigger is none and @find_trailing_event() is some(at) { return @inverted_ability(at) }

  var clauses = List<Clause>()
  first_cost_end = @sentence(edit clauses)
  if trigger is none and @input.sees("at") {
    (phase, span) = @trailing_trigger()
    @end_ability()
    @check_trigger_scope(span, clauses)
    return Ability { trigger: phase, clauses }
  }

  while @next_sentence() {
    @context.end_sentence()
    is_otherwise = @sees_otherwise()
    _ = @input.eat_any(["then ,", "then"])
    start = @input.position

    // In many games, a cost before a colon begins an ability, and pays for the whole paragraph.
    if is_otherwise {
      edit answered = clauses[clauses.size - 1]
      answered.otherwise = @otherwise(answered)
    } else if @sentence(edit clauses) == :colon {
      fail @input.reject(start, unclear_ability)
    }

    if first_cost_end == :colon { fail @input.reject(start, unclear_cost) }
  }

  Ability { trigger, clauses }
}

// Consumes the end of a sentence, and returns whether another follows.
fn Parser.next_sentence(edit self) -> Bool {
  has_period = @input.eat(".")
  if @input.is_at_end() { return false }
  if not has_period { fail @input.expected("the end of the sentence") }
  if @input.sees_any(trigger_words) { fail @input.expected("a new line before another ability") }
  true
}

// Finds the "when" of "Draw a card when this enters".
fn Parser.find_trailing_event(self) -> Size? {
  upcoming = @input.upcoming()
  at = try upcoming.find_where(token => token.key is "." | "when" | "whenever")
  if upcoming[at].key == "." { none } else { at }
}

// The event is read first, so that targets are numbered as they are in house wording.
fn Parser.inverted_ability(edit self, trigger_at: Size) -> Ability {
  @input.move_to(trigger_at)
  (trigger, span) = @trailing_trigger()
  trigger_end = @input.position
  first_effect_use = @noun_uses.size
  @context.put_trigger_last()

  @input.move_to(0)
  var clauses = List<Clause>()
  _ = @sentence(edit clauses)
  if @input.position != trigger_at { fail @input.expected("the end of the sentence") }

  @input.move_to(trigger_end)
  @end_ability()
  @check_trigger_scope(span, clauses)
  @check_move(
    span,
    in_effect: @noun_uses[first_effect_use..],
    in_ending: @noun_uses[..first_effect_use],
  )
  Ability { trigger, clauses }
}

fn Parser.trailing_trigger(edit self) -> (record.Trigger, Span) {
  start = @input.position
  trigger = @trigger() else panic("the caller saw a trigger's first word")
  (trigger, @input.span_from(start))
}

fn Parser.end_ability(edit self) {
  _ = @input.eat(".")
  if not @input.is_at_end() { fail @input.expected("the end of the ability") }
}

// A trigger that follows these clauses might only be meant to delay their last effect, and not a
// cost, a condition, another effect or another option.
fn Parser.check_trigger_scope(self, trigger: Span, clauses: [Clause]) {
  has_lead_in =
    clauses.any(clause => not clause.costs.is_empty() or not clause.conditions.is_empty())
  has_branch = clauses.any(clause => clause.choice is not none or clause.otherwise is not none)
  if has_lead_in or has_branch or clauses.sum(clause => clause.effects.size) > 1 {
    fail @input.reject_span(trigger, unclear_scope)
  }
}

fn Parser.leading_trigger(edit self) -> record.Trigger? {
  trigger = try (@label() else @trigger())
  _ = @input.eat_any([",", ":"])
  trigger
}

// Reads the "Enter" of "Enter: Draw 1 card".
fn Parser.label(edit self) -> record.Trigger? {
  found = try @vocabulary.longest_match(@input.upcoming(), [:event_label, :phase_label])
  if @input.upcoming().get(found.size)?.key != ":" { return none }

  @input.skip(found.size)
  if found.class is :event_label {
    name = @vocabulary.terms.events[found.index].name
    @context.add_trigger_subject(this_mention)
    @add_event(name)
    :event(record.Occurrence { name, subject: :this })
  } else {
    :phase(Named { name: @vocabulary.terms.phases[found.index].name })
  }
}

fn Parser.trigger(edit self) -> record.Trigger? {
  if @input.eat_any(["when", "whenever", "each time", "every time"]) {
    return :event(@occurrence())
  }

  if not @input.eat("at") { return none }

  index = @trigger_term(:phase, "a phase")
  :phase(Named { name: @vocabulary.terms.phases[index].name })
}

fn Parser.occurrence(edit self) -> record.Occurrence {
  start = @input.position
  (subject, mention) = @new_target()
  span = @input.span_from(start)
  nouns = @nouns_since(start)
  if subject is :chosen(selection) and selection.quantity != record.just_one {
    fail @input.reject(start, "has to be one thing, to set off a trigger")
  }

  event_start = @input.position
  index = @trigger_term(:event, "an event")
  event = @vocabulary.terms.events[index]
  @check_fit(span, mention.kind, Slot { word: event.name, accepts: event.subjects })
  @first_spans[mention.target] = span
  @context.add_trigger_subject(mention.called(nouns))

  // A synonym may name something that the house name doesn't, or leave something out.
  written = @input.keys_from(event_start).join(" ")
  @add_event(event.name)
  if written != event.name { @add_event(written) }
  record.Occurrence { name: event.name, subject }
}

// Reads the event or phase that ends a trigger, and returns its index.
fn Parser.trigger_term(edit self, class: WordClass, what: Str) -> Size {
  start = @input.position
  could_end_sooner = @could_end_sooner(class)
  index = @eat_term(class) else fail @input.expected(what)
  if could_end_sooner and not @input.is_at_end() and not @input.sees_any([",", ":", "."]) {
    fail @input.reject(
      start,
      "may or may not be all part of the trigger, so put a comma where that ends",
    )
  }

  index
}

// In "when this attacks you may pass", the event could be "attacks you" or just "attacks".
fn Parser.could_end_sooner(self, class: WordClass) -> Bool {
  upcoming = @input.upcoming()
  longest = @vocabulary.longest_match(upcoming, [class]) else return false
  any size in 1..longest.size {
    @vocabulary.longest_match(upcoming[..size], [class]) is some(shorter)
      and shorter.size == size
      and shorter.index != longest.index
      and (upcoming[size].key is "you" | "may" | "if" | "unless" or @sees_verb(after: size))
  }
}

// A sentence is one or more clauses with "then" between them. Returns how the first one's costs
// end, as only those may end with a colon.
fn Parser.sentence(edit self, edit clauses: List<Clause>) -> CostEnd? {
  first_effect_use = @noun_uses.size
  var (clause, cost_end) = @clause()
  is_one_action =
    clause.conditions.is_empty() and clause.costs.is_empty() and clause.effects.size == 1
  if is_one_action and @input.sees_any(condition_words) {
    (ending, first_condition_use) = (@input.position, @noun_uses.size)
    clause.conditions = @conditions()

    // Conditions stay at the end of house wording if one asks about a target of this effect.
    if not clause.effects[0].chosen_ids().any(id => asks_about(clause.conditions, id)) {
      @check_move(
        @input.span_from(ending),
        in_effect: @noun_uses[first_effect_use..first_condition_use],
        in_ending: @noun_uses[first_condition_use..],
      )
    }

    add_clause(edit clauses, clause)
    return cost_end
  }

  while @input.eat_any(then_phrases) {
    _ = @input.eat(",")
    start = @input.position
    (next, next_cost_end) = @clause()
    if next_cost_end == :colon {
      fail @input.reject(
        start,
        "may or may not have more costs before it, so join costs with \"and\"",
      )
    }

    if next.choice is not none and not next.has_lead_in() {
      fail @input.reject(start, unclear_options)
    }

    if next.is_plain() {
      clause.effects.extend(next.effects)
    } else if clause.is_plain() {
      add_clause(edit clauses, replace(edit clause, next))
    } else {
      fail @input.reject(
        start,
        "needs a sentence of its own, as this one already has a condition, a cost or a choice",
      )
    }
  }

  if @input.sees_any(condition_words) {
    start = @input.position
    @input.skip(1)
    fail @input.reject(start, unclear_scope)
  }

  add_clause(edit clauses, clause)
  cost_end
}

// Joins plain clauses, so that "Draw a card. Pass." has the record of "Draw a card, then pass."
fn add_clause(edit clauses: List<Clause>, take clause: Clause) {
  if clause.is_plain() and edit clauses.last() is some(previous) and previous.is_plain() {
    previous.effects.extend(clause.effects)
  } else {
    clauses.push(clause)
  }
}

// Also returns how its costs end, if it has any.
fn Parser.clause(edit self) -> (Clause, CostEnd?) {
  conditions = @conditions()
  if not conditions.is_empty() { _ = @input.eat_any([", then", "then", ","]) }

  is_optional = @input.eat_any(["you may", "may"])
  start = @context.position()
  var costs = List<Action>(), outcome = @outcome()
  cost_end = eat_cost_end(edit @input)
  if cost_end is not none {
    @context.end_lead_in(start)
    costs = replace(edit outcome, @outcome()).effects
  }

  clause = Clause {
    conditions,
    is_optional,
    costs,
    effects: take outcome.effects,
    choice: take outcome.choice,
  }

  (clause, cost_end)
}

// A record doesn't say how a cost ended, but a colon may be meant to cover more than its sentence.
type CostEnd = colon | words_or_arrow

fn eat_cost_end(edit input: Cursor) -> CostEnd? {
  if input.eat(":") { return :colon }
  if input.eat_any(cost_ends) { :words_or_arrow } else { none }
}

fn Parser.sees_cost_end(self) -> Bool { @input.sees_any(cost_ends) }

// Reads the rest of a list such as "pay 1 gold, discard a card and exhaust this".
fn Parser.actions(edit self, take first: Action, edit last: LastVerb) -> List<Action> {
  var actions: List<Action> = [first]
  while @eat_list_separator() {
    actions.push(@further_object(edit last) else @action(edit last))
  }

  actions
}

// Returns whether a list of actions goes on.
fn Parser.eat_list_separator(edit self) -> Bool {
  if @input.sees_any(then_phrases) or @input.sees(", or") { return false }
  if @input.eat_any([", and", "and"]) { return true }

  // A comma may also set off a condition or a trigger at the end of the sentence.
  @input.eat(",") and not @input.sees_any(condition_words) and not @input.sees_any(trigger_words)
}

// Reads the end of "choose an ally and an enemy" as "choose an enemy". That's only for a verb with
// no prepositions, since "deal 2 damage to an ally and an enemy" may or may not split the damage.
fn Parser.further_object(edit self, edit last: LastVerb) -> Action? {
  verb = try last.verb
  if verb.objects.is_empty() or not verb.prepositions.is_empty() or not @sees_target() {
    return none
  }

  Action { verb: verb.name, object: @argument(verb.name, verb.objects, edit last.arguments) }
}
