// Keeps track of what an ability has mentioned, and says what a pronoun can mean at that point.
// The parser and the writer both ask here, which is why they agree.

import ./mentions { Mention, NounPhrase, Pronoun, Rank, Slot, agrees, this_mention }
import ./noun_uses { Counted }
import ./numbers
import ./record { Action, Target }

// One time that a target was named. A *lead-in* is a trigger, a condition or a list of costs. If
// the target was named in one that's over, `lead_in_end` is the position of the first naming after
// it.
data Naming {
  index: Size,  // This is the target's place in `mentions`.
  lead_in_end: Size? = none,

  // A place that's named again may be called less than before, as "the top" is after "the top
  // card". Only then does a naming keep its own words, until the text says something new of it.
  own_words: Mention? = none,
}

pub type Context {
  // These are in the order that they first appear.
  pub readonly mentions: List<Mention> = [],
  trailing_count: Size = 0,  // This many at the end of `mentions` were read ahead of their place.
  counted: Map<Counted, List<Target>> = Map(),  // These targets stand before its latest count.
  pub readonly is_triggered_by_this: Bool = false,
  namings: List<Naming> = [],
  supposed: Map<Target, Set<Text>> = Map(),  // Only a condition gave a target these adjectives.
  needed: Map<Target, Set<Text>> = Map(),    // The current sentence only happens if it has these.
  // These are the ids that were chosen in a branch that's over.
  pub readonly out_of_reach: Set<Int> = Set(),
}
  claim every at, mention in @mentions {
    every earlier in 0..at { @mentions[earlier].target != mention.target }
  }

  claim every naming in @namings {
    naming.index < @mentions.size
      and if naming.own_words is some(words) { words.target == @mentions[naming.index].target }
  }

  // A target never comes back into reach.
  claim every method {
    every id in old @out_of_reach { @out_of_reach.has(id) }
  }

pub fn Context.new() -> Context { Context {} }

pub fn Context.add(edit self, take mention: Mention) {
  index = @mentions.find_where(known => known.target == mention.target) else {
    new = Naming { index: @insert(mention) }
    @namings.push(new)
    return
  }

  var naming = Naming { index }
  revised = @mentions[index].called(mention.other_nouns)
  if revised != @mentions[index] {
    @revise(index, revised)
  } else if mention != revised {
    naming.own_words = mention
  }

  @namings.push(naming)
}

// Adds a new target where the text has it, and returns its index.
fn Context.insert(edit self, take mention: Mention) -> Size {
  proved require not @mentions.any(known => known.target == mention.target)

  index = @mentions.size - @trailing_count
  @mentions.insert(index, mention)
  if @trailing_count > 0 {
    for edit naming in @namings {
      if naming.index >= index { naming.index += 1 }
    }
  }

  index
}

// Adds a target that is all that its trigger or condition names.
pub fn Context.add_as_lead_in(edit self, take mention: Mention) {
  start = @position()
  @add(mention)
  @end_lead_in(start)
}

// After "if that ally is wounded", it can be called "the wounded ally".
pub fn Context.add_adjective(edit self, target: Target, adjective: Str) {
  at = @mentions.find_where(known => known.target == target)
    else panic("a condition's subject has been added")
  @needed.get_or_insert(target, Set()).add(adjective)
  if @mentions[at].adjectives.has(adjective) { return }

  @supposed.get_or_insert(target, Set()).add(adjective)
  var revised = copy @mentions[at]
  revised.adjectives.push(adjective)
  @revise(at, revised)
}

// The next sentence may happen whether or not this one's conditions held.
pub fn Context.end_sentence(edit self) { @needed.clear() }

// Returns an adjective of the phrase that its target may not have in the current sentence.
fn Context.unsure_adjective(self, meant: Mention, phrase: NounPhrase) -> Text? {
  supposed = try @supposed.get(meant.target)
  phrase.adjectives.first_where(adjective => {
    supposed.has(adjective) and @needed.get(meant.target)?.has(adjective) != true
  })
}

// The target has each of the phrase's adjectives from its own words, or from the current sentence.
spec fn Context.is_sure_of(self, meant: Mention, phrase: NounPhrase) -> Bool {
  every adjective in phrase.adjectives {
    if @supposed.get(meant.target) is some(supposed) and supposed.has(adjective) {
      @needed.get(meant.target) is some(needed) and needed.has(adjective)
    }
  }
}

// Something new that the text says of a target holds for each time that it has been named.
fn Context.revise(edit self, index: Size, take mention: Mention) {
  require index < @mentions.size and mention.target == @mentions[index].target

  @mentions[index] = mention
  for edit naming in @namings {
    if naming.index == index { naming.own_words = none }
  }
}

fn Context.as_named(self, naming: Naming) -> read Mention {
  naming.own_words else @mentions[naming.index]
}

pub fn Context.position(self) -> Size { @namings.size }

// Notes that what was named since the position `start` was a lead-in, and not an effect.
pub fn Context.end_lead_in(edit self, start: Size) {
  end = @position()
  for edit naming in @namings[start..] { naming.lead_in_end = end }
}

// Notes the end of a branch that has these actions. It may never be taken, so what they choose is
// out of reach from here on. But a target that one of its conditions asks about is chosen either
// way.
pub fn Context.end_branch(edit self, actions: [Action], conditions: [record.Condition] = []) {
  claim every id: Int {
    @out_of_reach.has(id)
      == ((old @out_of_reach).has(id) or (chooses(actions, id) and not asks_about(conditions, id)))
  }

  for at, action in actions {
    invariant every id: Int {
      @out_of_reach.has(id)
        == ((old @out_of_reach).has(id)
          or (chooses(actions[..at], id) and not asks_about(conditions, id)))
    }

    @out_of_reach.extend(action.chosen_ids().filter(id => not asks_about(conditions, id)))
  }
}

pub spec fn chooses(actions: [Action], id: Int) -> Bool {
  any action in actions { action.chosen_ids().has(id) }
}

pub fn asks_about(conditions: [record.Condition], id: Int) -> Bool {
  conditions.any(
    condition => condition is :state(state) and state.subject is :earlier(asked) and asked.id == id
  )
}

// Notes that an "otherwise" answers this clause, which makes its costs and effects a branch.
pub fn Context.end_answered(edit self, clause: record.Clause) {
  @end_branch(clause.costs + clause.effects, clause.conditions)

  // Where "unless that ally is wounded" has failed, it can be called "the wounded ally".
  if clause.conditions is [:state(state)]
      and state.is_negated
      and @find(state.subject)?.number != :plural {
    @add_adjective(state.subject, state.adjective)
  }
}

pub fn Context.can_reach(self, target: Target) -> Bool {
  not (target is :earlier(reference) and @out_of_reach.has(reference.id))
}

// The "this" of "when this enters" only says when the ability happens, so it isn't a target.
pub fn Context.add_trigger_subject(edit self, take mention: Mention) {
  if mention.target is :this { @is_triggered_by_this = true } else { @add_as_lead_in(mention) }
}

// Notes that the trigger is written after the rest, so that "the first ally" counts as a reader
// does.
pub fn Context.put_trigger_last(edit self) { @trailing_count = @mentions.size }

// What the trigger's event names is added after the trigger's subject, and before every other
// target, even if the trigger is written last.
pub fn Context.add_count(edit self, counted: Counted) {
  // The list already has the targets that stood before the last count like this one.
  edit before = @counted.get_or_insert(counted, [])
  for mention in @mentions[before.size..@mentions.size - @trailing_count] {
    before.push(mention.target)
  }
}

// Something other than the one target that fits a pronoun, which a reader could take it, or its
// house wording, to mean.
pub type Doubt =
  | counted_thing(Counted)
  | each_in_turn
  | targets_together
  | member_of_group
  | slip_for(Mention)
  | slip_for_event_noun(Text)
  | counted_since(Mention, Counted)
  | next_in_place(Text)
  | may_not_be(Mention, Text)

pub fn Context.doubt(self, pronoun: Pronoun, slot: Slot) -> Doubt? {
  // Each doubt only arises where the ability has something to cause it.
  claim if result is some(doubt) {
    match doubt {
      :counted_thing(counted) => pronoun is not :description(_)
        and @counted.has(counted)
        and counted.number is not none
        and slot.accepts.has(counted.things.kind)
      :each_in_turn => @mentions.any(mention => {
        mention.says_each
          and mention.number is :plural
          and if pronoun is :description(phrase) {
            phrase.can_be_singular and mention.has_noun(phrase.noun)
          } else {
            mention.can_fill(slot)
          }
      })
      :targets_together => @has_two_for(pronoun, slot)
      :member_of_group => false
      :slip_for(passed) => pronoun is :it
        and @is_triggered_by_this
        and this_mention.can_fill(slot)
        and @mentions.has(passed)
        and passed.can_fill(slot)
        and (passed.number is :plural or passed.is_person)
        and not @mentions.any(mention => mention.fits(pronoun, slot))
      :slip_for_event_noun(noun) => pronoun is :it
        and @is_triggered_by_this
        and this_mention.can_fill(slot)
        and @counted.any((counted, _) => counted.is_in_event and counted.things.kind == noun)
        and slot.accepts.has(noun)
        and not @mentions.any(mention => mention.fits(pronoun, slot))
      :counted_since(meant, counted) => pronoun is :description(phrase)
        and @mentions.has(meant)
        and meant.fits(pronoun, slot)
        and @counted.get(counted) is some(targets_before)
        and targets_before.has(meant.target)
        and (counted.things.kind == phrase.noun or counted.things.other_nouns.has(phrase.noun))
        and counted.number is some(number)
        and (number is :either or phrase.can_be_plural)
      :next_in_place(noun) =>
        @mentions.any(mention => mention.counts_as == noun and mention.fits(pronoun, slot))
      :may_not_be(meant, _) => pronoun is :description(phrase)
        and @mentions.has(meant)
        and meant.fits(pronoun, slot)
        and not @is_sure_of(meant, phrase)
    }
  }

  // A record can only name the place again, and by then that may be the next card.
  place = @mentions.first_where(each => each.counts_as is not none and each.fits(pronoun, slot))
  if place?.counts_as is some(noun) { return :next_in_place(noun) }

  for counted, _ in @counted {
    if counted.fits(pronoun, slot) { return :counted_thing(counted) }
  }

  if @mentions.any(mention => mention.fits_in_turn(pronoun, slot)) { return :each_in_turn }
  if @could_be_group(pronoun, slot) { return :targets_together }
  if pronoun is :it { return @passed_over(slot) }

  :description(phrase) = pronoun else return none
  meant = try @mentions.first_where(mention => mention.fits(pronoun, slot))
  @hidden_by_count(meant, phrase, slot)
    else :may_not_be(meant, try @unsure_adjective(meant, phrase))
}

// In "when an ally enters, if you control a wounded ally, heal that ally", the count stands between
// the phrase and its target.
fn Context.hidden_by_count(self, meant: Mention, phrase: NounPhrase, slot: Slot) -> Doubt? {
  for counted, targets_before in @counted {
    if counted.is_described_by(phrase, slot) and targets_before.has(meant.target) {
      return :counted_since(meant, counted)
    }
  }

  none
}

// In "when this enters, choose two enemies, then heal it", "it" only reaches the trigger's "this"
// by passing over the enemies. So it does in "when this attacks two enemies, heal it".
fn Context.passed_over(self, slot: Slot) -> Doubt? {
  if not @is_triggered_by_this or not this_mention.fits(:it, slot) { return none }
  if @mentions.any(mention => mention.fits(:it, slot)) { return none }
  if @mentions.last_where(mention => mention.can_fill(slot)) is some(passed) {
    return :slip_for(passed)
  }

  for counted, _ in @counted {
    noun = counted.things.kind
    if counted.is_in_event and slot.accepts.has(noun) { return :slip_for_event_noun(noun) }
  }

  none
}

spec fn Context.has_two_for(self, pronoun: Pronoun, slot: Slot) -> Bool {
  @mentions.count(mention => mention.can_join(pronoun, slot)) >= 2 or any one in @mentions {
    any other in @namings {
      one.fits(pronoun, slot)
        and @as_named(other).can_join(pronoun, slot)
        and one.target != @as_named(other).target
    }
  }
}

// Where a plural could cover several targets, it's only clear if one of them fits it, and the
// others were only named in lead-ins that were over before that one appeared.
fn Context.could_be_group(self, pronoun: Pronoun, slot: Slot) -> Bool {
  if not pronoun.can_be_plural() { return false }

  meant = @mentions.find_where(mention => mention.fits(pronoun, slot))
    else return @mentions.count(mention => mention.can_join(pronoun, slot)) > 1
  first =
    @namings.find_where(naming => naming.index == meant) else panic("every mention has been named")
  @namings.any(naming => {
    naming.index != meant
      and not (naming.lead_in_end is some(end) and end <= first)
      and @as_named(naming).can_join(pronoun, slot)
  })
}

pub type Meaning = nothing | one(Mention) | several(List<Mention>) | doubtful(Doubt) | out_of_reach

pub fn Context.resolve(self, pronoun: Pronoun, slot: Slot) -> Meaning {
  // A pronoun is never guessed. Whenever two targets fit it, and either is in reach, both are
  // reported.
  claim every one in @mentions {
    every other in @mentions {
      if one != other
          and one.fits(pronoun, slot)
          and other.fits(pronoun, slot)
          and @can_reach(one.target) {
        result is :several(readings) and readings.has(one) and readings.has(other)
      }
    }
  }

  // No meaning is made up.
  claim if result is :several(readings) {
    readings.size >= 2
      and every reading in readings { @mentions.has(reading) and reading.fits(pronoun, slot) }
  }

  claim if result is :one(meant) {
    meant.fits(pronoun, slot)
      and (@mentions.has(meant) or (@is_triggered_by_this and meant == this_mention))
      and every other in @mentions { other == meant or not other.fits(pronoun, slot) }
  }

  // An effect never lands on a card that only the trigger named, while an earlier target could have
  // taken it.
  claim if pronoun is :it and result is :one(meant) and not @mentions.has(meant) {
    every mention in @mentions {
      not slot.accepts.has(mention.kind) or slot.taken.has(mention.target)
    }
  }

  // Nor does it while something that the event names could have.
  claim if result is :one(meant) and not @mentions.has(meant) and pronoun is :it {
    every counted, _ in @counted {
      not (counted.is_in_event and slot.accepts.has(counted.things.kind))
    }
  }

  // "Them" never drops a target of an earlier effect that its verb could take as well.
  claim if pronoun is :them and result is :one(meant) {
    every naming in @namings {
      if naming.lead_in_end is none and @as_named(naming).can_fill(slot) {
        @as_named(naming).target == meant.target
      }
    }
  }

  // Nor does "those allies" drop an earlier effect's ally, unless its verb has that one already.
  claim if pronoun is :description(phrase)
      and phrase.can_be_plural
      and result is :one(meant)
      and meant != this_mention {
    every naming in @namings {
      if naming.lead_in_end is none
          and @as_named(naming).kind == phrase.noun
          and phrase.adjectives.is_empty() {
        @as_named(naming).target == meant.target or slot.taken.has(@as_named(naming).target)
      }
    }
  }

  // A pronoun isn't given to a target while it could mean what a condition counts or an event
  // names.
  claim if result is :one(_) {
    every counted, _ in @counted { not counted.fits(pronoun, slot) }
  }

  // Nor does "that ally" reach back past a count of allies that agrees with it.
  claim if pronoun is :description(phrase) and result is :one(meant) {
    every counted, targets_before in @counted {
      if counted.things.kind == phrase.noun
          and counted.number is some(number)
          and (number is :either or phrase.can_be_plural) {
        not @mentions.has(meant) or not targets_before.has(meant.target)
      }
    }
  }

  // Neither "it" nor "that enemy" is accepted while it could be each one of "each enemy".
  claim if result is :one(_) {
    every mention in @mentions {
      if mention.says_each and mention.number is :plural {
        match pronoun {
          :it => mention.is_person or not mention.can_fill(slot)
          :them => true
          :description(phrase) => phrase.noun != mention.kind
            or phrase.can_be_plural
            or not phrase.can_be_singular
            or not phrase.adjectives.is_empty()
        }
      }
    }
  }

  // Nothing points back at a place that counts as a noun.
  claim if result is :one(meant) { meant.counts_as is none }

  // "The wounded ally" is never one that only an earlier sentence's condition took to be wounded.
  claim if pronoun is :description(phrase) and result is :one(meant) and @mentions.has(meant) {
    @is_sure_of(meant, phrase)
  }

  // A clear pronoun is never refused.
  spec fitting = @mentions.count(mention => mention.fits(pronoun, slot))
  claim if fitting == 1
      and @doubt(pronoun, slot) is none
      and not @only_fits_out_of_reach(pronoun, slot) {
    result is :one(_)
  }

  // A pronoun never means a target that may not have been chosen, or falls back past one.
  claim if result is :one(meant) { @can_reach(meant.target) }
  claim (result is :out_of_reach) == @only_fits_out_of_reach(pronoun, slot)

  candidates = @candidates(pronoun, slot)
  if not candidates.is_empty() and not candidates.any(mention => @can_reach(mention.target)) {
    return :out_of_reach
  }

  if candidates.size > 1 { return :several(candidates) }
  if @doubt(pronoun, slot) is some(doubt) { return :doubtful(doubt) }
  if candidates is [only] { return :one(only) }
  if @is_triggered_by_this and this_mention.fits(pronoun, slot) {
    :one(this_mention)
  } else {
    :nothing
  }
}

pub spec fn Context.only_fits_out_of_reach(self, pronoun: Pronoun, slot: Slot) -> Bool {
  @mentions.any(mention => mention.fits(pronoun, slot)) and every mention in @mentions {
    not mention.fits(pronoun, slot) or not @can_reach(mention.target)
  }
}

// Says what a phrase such as "the second ally" means.
pub fn Context.resolve_ranked(self, phrase: NounPhrase, rank: Rank) -> Meaning {
  claim if result is :one(meant) {
    @mentions.filter(mention => mention.is_described_by(phrase)).get(rank.ordinal - 1) == meant
  }

  // No group of allies comes before "the first ally".
  claim if result is :one(meant) and phrase.can_be_singular and not rank.is_single {
    every at, mention in @mentions {
      if mention == meant and phrase.adjectives.is_empty() {
        every earlier in @mentions[..at] {
          earlier.kind != phrase.noun or earlier.number is not :plural
        }
      }
    }
  }

  claim if result is :one(meant) { @can_reach(meant.target) and meant.counts_as is none }
  claim if result is :one(meant) { @is_sure_of(meant, phrase) }

  // "The first single ally" is never refused for any other reason, if there is one.
  claim if rank.is_single {
    (result is :one(_))
      == (@mentions.filter(mention => mention.is_described_by(phrase)).get(rank.ordinal - 1)
          is some(meant)
        and @can_reach(meant.target)
        and meant.counts_as is none
        and @is_sure_of(meant, phrase))
  }

  meant = @described_by(phrase).get(rank.ordinal - 1) else return :nothing
  if not @can_reach(meant.target) { return :out_of_reach }
  if meant.counts_as is some(noun) { return :doubtful(:next_in_place(noun)) }
  if not rank.is_single and @follows_group(meant, phrase) {
    :doubtful(:member_of_group)
  } else if @unsure_adjective(meant, phrase) is some(adjective) {
    :doubtful(:may_not_be(meant, adjective))
  } else {
    :one(meant)
  }
}

// After "two allies and an ally", a reader may count the two as the first ally and the second.
fn Context.follows_group(self, meant: Mention, phrase: NounPhrase) -> Bool {
  if not phrase.can_be_singular { return false }

  group = NounPhrase { ..phrase, can_be_singular: false, can_be_plural: true }
  @mentions[..@mentions.find(meant) else panic("only what has been mentioned is referred to")].any(
    other => other.number is :plural and other.is_described_by(group)
  )
}

fn Context.described_by(self, phrase: NounPhrase) -> List<Mention> {
  @mentions.filter(mention => mention.is_described_by(phrase))
}

fn Context.candidates(self, pronoun: Pronoun, slot: Slot) -> List<Mention> {
  @mentions.filter(mention => mention.fits(pronoun, slot))
}

pub fn Context.find(self, target: Target) -> Mention? {
  @mentions.first_where(mention => mention.target == target)
}

// Returns the newest target that the pronoun agrees with, whatever the verb.
pub fn Context.latest(self, pronoun: Pronoun) -> Mention? {
  @mentions.last_where(mention => agrees(pronoun, mention.number, mention.is_person))
}

// Returns a phrase that can only mean `mention`, such as "that ally" or "the second ally". `word`
// is its noun or place, as it should be written.
pub fn Context.clear_reference(self, mention: Mention, word: Str) -> Text {
  if mention.target is :earlier(_) { @phrase_for(mention, mention.kind, word) } else { word }
}

// Returns a phrase that finds only `mention`, by a noun that the text has called it.
pub fn Context.phrase_for(self, mention: Mention, noun: Str, word: Str) -> Text {
  is_plural = mention.number is :plural
  phrase = NounPhrase { noun, can_be_singular: not is_plural, can_be_plural: is_plural }

  // The phrase has to be clear whatever its verb takes. A reading may name a target out of reach.
  kinds = @mentions.map(each => each.kind) + @counted.map((counted, _) => counted.things.kind)
  anywhere = Slot { word, accepts: kinds }
  pronoun: Pronoun = :description(phrase)
  if @candidates(pronoun, anywhere) == [mention] and @doubt(pronoun, anywhere) is none {
    return if is_plural { "those {word}" } else { "that {word}" }
  }

  index =
    @described_by(phrase).find(mention) else panic("only what has been mentioned is referred to")
  ordinal = numbers.ordinal(index + 1)
  if is_plural { return "the {ordinal} group of {word}" }
  if @follows_group(mention, phrase) {
    "the {ordinal} single {word}"
  } else {
    "the {ordinal} {word}"
  }
}
