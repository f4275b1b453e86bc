// Keeps track of what an ability has mentioned, and says what a pronoun can mean at that point.
// The parser and the writer both ask here, which is why they agree. This file notes targets and
// counts, and each part has one further job.

part context_adjectives
part context_doubts
part context_meanings
part context_reach
part context_wording

import ./mentions { Mention, NounPhrase, Pronoun, Rank, Slot, agrees, this_mention }
import ./noun_uses { Counted }
import ./numbers
import ./record { Action, Target }

// One time that a target was named. A *lead-in* is a trigger, a condition or a list of costs. If
// the target was named in one that's over, `lead_in_end` is the position of the first naming after
// it.
data Naming {
  index: Size,  // This is the target's place in `mentions`.
  lead_in_end: Size? = none,

  // A place that's named again may be called less than before, as "the top" is after "the top
  // card". Only then does a naming keep its own words, until the text says something new of it.
  own_words: Mention? = none,
}

pub type Context {
  // These are in the order that they first appear.
  pub readonly mentions: List<Mention> = [],
  trailing_count: Size = 0,  // This many at the end of `mentions` were read ahead of their place.
  counted: Map<Counted, List<Target>> = Map(),  // These targets stand before its latest count.
  pub readonly is_triggered_by_this: Bool = false,
  namings: List<Naming> = [],
  supposed: Map<Target, Set<Text>> = Map(),  // Only a condition gave a target these adjectives.
  needed: Map<Target, Set<Text>> = Map(),    // The current sentence only happens if it has these.
  // These are the ids that were chosen in a branch that's over.
  pub readonly out_of_reach: Set<Int> = Set(),
}
  claim every at, mention in @mentions {
    every earlier in 0..at { @mentions[earlier].target != mention.target }
  }

  claim every naming in @namings {
    naming.index < @mentions.size
      and if naming.own_words is some(words) { words.target == @mentions[naming.index].target }
  }

  // A target never comes back into reach.
  claim every method {
    every id in old @out_of_reach { @out_of_reach.has(id) }
  }

pub fn Context.new() -> Context { Context {} }

pub fn Context.add(edit self, take mention: Mention) {
  index = @mentions.find_where(known => known.target == mention.target) else {
    new = Naming { index: @insert(mention) }
    @namings.push(new)
    return
  }

  var naming = Naming { index }
  revised = @mentions[index].called(mention.other_nouns)
  if revised != @mentions[index] {
    @revise(index, revised)
  } else if mention != revised {
    naming.own_words = mention
  }

  @namings.push(naming)
}

// Adds a new target where the text has it, and returns its index.
fn Context.insert(edit self, take mention: Mention) -> Size {
  proved require not @mentions.any(known => known.target == mention.target)

  index = @mentions.size - @trailing_count
  @mentions.insert(index, mention)
  if @trailing_count > 0 {
    for edit naming in @namings {
      if naming.index >= index { naming.index += 1 }
    }
  }

  index
}

// Adds a target that is all that its trigger or condition names.
pub fn Context.add_as_lead_in(edit self, take mention: Mention) {
  start = @position()
  @add(mention)
  @end_lead_in(start)
}

// Something new that the text says of a target holds for each time that it has been named.
fn Context.revise(edit self, index: Size, take mention: Mention) {
  require index < @mentions.size and mention.target == @mentions[index].target

  @mentions[index] = mention
  for edit naming in @namings {
    if naming.index == index { naming.own_words = none }
  }
}

fn Context.as_named(self, naming: Naming) -> read Mention {
  naming.own_words else @mentions[naming.index]
}

pub fn Context.position(self) -> Size { @namings.size }

// Notes that what was named since the position `start` was a lead-in, and not an effect.
pub fn Context.end_lead_in(edit self, start: Size) {
  end = @position()
  for edit naming in @namings[start..] { naming.lead_in_end = end }
}

// The "this" of "when this enters" only says when the ability happens, so it isn't a target.
pub fn Context.add_trigger_subject(edit self, take mention: Mention) {
  if mention.target is :this { @is_triggered_by_this = true } else { @add_as_lead_in(mention) }
}

// Notes that the trigger is written after the rest, so that "the first ally" counts as a reader
// does.
pub fn Context.put_trigger_last(edit self) { @trailing_count = @mentions.size }

// What the trigger's event names is added after the trigger's subject, and before every other
// target, even if the trigger is written last.
pub fn Context.add_count(edit self, counted: Counted) {
  // The list already has the targets that stood before the last count like this one.
  edit before = @counted.get_or_insert(counted, [])
  for mention in @mentions[before.size..@mentions.size - @trailing_count] {
    before.push(mention.target)
  }
}

pub fn Context.find(self, target: Target) -> Mention? {
  @mentions.first_where(mention => mention.target == target)
}

// Returns the newest target that the pronoun agrees with, whatever the verb.
pub fn Context.latest(self, pronoun: Pronoun) -> Mention? {
  @mentions.last_where(mention => agrees(pronoun, mention.number, mention.is_person))
}
