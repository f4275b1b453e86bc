// What a card's text means, apart from how it was phrased. Terms appear under their names in the
// vocabulary, so two phrasings of one ability have equal records.

import json { Json }

pub data Card is Json { abilities: List<Ability> = [] }

pub data Ability { trigger: Trigger? = none, clauses: List<Clause> }

pub type Trigger = event(Occurrence) | phase(Named)

pub Trigger is Json { tag = :member("type") }

// The event `name` happens to `subject`.
pub data Occurrence { name: Text, subject: Target }

// One sentence of house wording, and any "otherwise" that answers it. The effects happen in order,
// if all the conditions hold and all the costs are paid.
pub data Clause {
  conditions: List<Condition> = [],
  is_optional: Bool = false,
  costs: List<Action> = [],
  effects: List<Action> = [],
  choice: Choice? = none,  // A sentence that has this has no other effects.

  // This happens just when the rest doesn't. A clause that has it has conditions, or else is
  // optional or has costs, but not both.
  otherwise: Outcome? = none,
}

// What a sentence does, which is either its effects or a choice.
pub data Outcome { effects: List<Action> = [], choice: Choice? = none }

// The player takes one of two or more options, which are in their written order.
pub data Choice { options: List<Option> }

pub data Option { effects: List<Action> }

// Whether it has a condition, "you may" or a cost.
pub fn Clause.has_lead_in(self) -> Bool {
  not @conditions.is_empty() or @is_optional or not @costs.is_empty()
}

// Whether the effects simply happen.
pub fn Clause.is_plain(self) -> Bool { not @has_lead_in() and @choice is none }

pub type Condition = count(Tally) | state(State)

pub Condition is Json { tag = :member("type") }

// "You control two or more other wounded allies."
pub data Tally {
  relation: Text,
  bound: Bound,
  is_other: Bool = false,
  adjectives: List<Text> = [],
  noun: Text,
}

pub type Bound = at_least(Amount) | at_most(Amount) | no

pub Bound is Json { tag = :member("type") }

// "That ally is not wounded." The subject is never a new selection. If it's a group, this has to
// hold for every one of them, so "those allies are not wounded" means that none is.
pub data State { subject: Target, adjective: Text, is_negated: Bool = false }

pub data Action { verb: Text, object: Target? = none, complements: List<Complement> = [] }

// These are in the order that they're written.
pub fn Action.targets(self) -> List<Target> {
  object: List<Target> = if @object is some(target) { [target] } else { [] }
  object + @complements.map(complement => complement.target)
}

// The ids of its new targets.
pub fn Action.chosen_ids(self) -> List<Int> {
  claim if @object is some(:chosen(selection)) { result.has(selection.id) }
  claim every complement in @complements {
    if complement.target is :chosen(selection) { result.has(selection.id) }
  }

  @targets().filter_map(target => if target is :chosen(selection) { selection.id } else { none })
}

// The "to an enemy" of "deal 2 damage to an enemy".
pub data Complement { preposition: Text, target: Target }

pub type Target = this | place(Named) | chosen(Selection) | earlier(Reference)

pub Target is Json { tag = :member("type") }

// How later parts of the ability refer to this target.
pub fn Target.referent(self) -> Target {
  if self is :chosen(selection) { :earlier(Reference { id: selection.id }) } else { self }
}

pub data Named { name: Text }

// A new target, such as "up to two other wounded allies".
pub data Selection {
  id: Int,  // An ability's selections are numbered from 1, in house wording's order.
  quantity: Quantity,
  is_other: Bool = false,
  adjectives: List<Text> = [],  // These are in the vocabulary's order.
  noun: Text,
}

// What a pronoun was settled to mean: the selection in the same ability that has this id.
pub data Reference { id: Int }

pub type Quantity = exactly(Amount) | up_to(Amount) | each

pub Quantity is Json { tag = :member("type") }

pub type Count = Int where it >= 1
pub data Amount { count: Count }

pub const just_one: Quantity = :exactly(Amount { count: 1 })

pub fn Quantity.is_plural(self) -> Bool {
  match self {
    :exactly(amount) | :up_to(amount) => amount.count > 1
    :each => true
  }
}
