// Shortens a choice whose options are alike, as in "deal 2 dmg to 1 foe or 1 opponent".

part of writer

// Returns each option's effect, if all but the first can be given as just a target.
fn Writer.effects_to_shorten(self, choice: record.Choice) -> List<Action>? {
  // Full wording is never shortened.
  claim if @style is :full { succeeds and result is none }

  // No option is lost or moved, and none has a second effect that would go unwritten.
  claim if succeeds and result is some(effects) {
    effects.size == choice.options.size
      and every at, option in choice.options { option.effects == [effects[at]] }
  }

  // No option is given another one's verb.
  claim if succeeds and result is some(effects) {
    every effect in effects { effect.verb == effects[0].verb }
  }

  if @style is :full or choice.options.size < 2 { return none }
  if choice.options.any(option => option.effects.size != 1) { return none }

  effects = choice.options.map(option => option.effects[0])
  if not effects[1..].all(effect => are_alike(effects[0], effect)) { return none }

  // These short forms wouldn't read back.
  if effects[1..].any(ends_in_shared_target) { return none }
  if effects.size > 2 and @looks_like_trigger(last_target(effects[1])) { return none }
  effects
}

// Whether both have a last target, and differ in nothing else.
fn are_alike(one: Action, other: Action) -> Bool {
  (ones, others) = (one.targets(), other.targets())
  one.verb == other.verb
    and one.complements.map(each => each.preposition)
      == other.complements.map(each => each.preposition)
    and ones.size == others.size > 0
    and every at in 0..ones.size - 1 { have_same_target(ones, others, at) }
}

// Each option chooses its own targets, so their ids differ.
fn have_same_target(ones: [Target], others: [Target], at: Size) -> Bool {
  if ones[at] is :chosen(one) and others[at] is :chosen(other) {
    return record.Selection { ..one, id: other.id } == other
  }

  chosen_at = find_selection(ones, ones[at])
  chosen_at == find_selection(others, others[at])
    and (chosen_at is not none or ones[at] == others[at])
}

// Finds the new target that `reference` points back at.
fn find_selection(targets: [Target], reference: Target) -> Size? {
  targets.find_where(target => target is :chosen(_) and target.referent() == reference)
}

// In "swap an ally with that ally", the last target needs the words before it, to point at them.
fn ends_in_shared_target(effect: Action) -> Bool {
  find_selection(effect.targets(), last_target(effect)) is not none
}

// After the first comma of a list, a place such as "at sea" would be taken to begin a trigger.
fn Writer.looks_like_trigger(self, target: Target) -> Bool {
  target is :place(_) and tokens.keys(@name(target, @style))[0] == "at"
}

fn last_target(effect: Action) -> Target {
  effect.targets().last() else panic("options that are alike have a target")
}

// Returns the words for each option. As in the parser, only what's written is noted, so a target
// that's left out takes no position.
fn Writer.shortened(edit self, effects: [Action]) -> List<Text> {
  alternatives = effects[1..].map(last_target)
  (first, last_slot) = @action_and_last_slot(effects[0], alternatives)
  slot = last_slot else panic("options that are alike have a target")
  [first] + alternatives.map(target => @target(target, slot))
}
