// Says what a pronoun or a phrase means, from what the ability has mentioned so far.

part of context

pub type Meaning = nothing | one(Mention) | several(List<Mention>) | doubtful(Doubt) | out_of_reach

pub fn Context.resolve(self, pronoun: Pronoun, slot: Slot) -> Meaning {
  // A pronoun is never guessed. Whenever two targets fit it, and either is in reach, both are
  // reported.
  claim every one in @mentions {
    every other in @mentions {
      if one != other
          and one.fits(pronoun, slot)
          and other.fits(pronoun, slot)
          and @can_reach(one.target) {
        result is :several(readings) and readings.has(one) and readings.has(other)
      }
    }
  }

  // No meaning is made up.
  claim if result is :several(readings) {
    readings.size >= 2
      and every reading in readings { @mentions.has(reading) and reading.fits(pronoun, slot) }
  }

  claim if result is :one(meant) {
    meant.fits(pronoun, slot)
      and (@mentions.has(meant) or (@is_triggered_by_this and meant == this_mention))
      and every other in @mentions { other == meant or not other.fits(pronoun, slot) }
  }

  // An effect never lands on a card that only the trigger named, while an earlier target could have
  // taken it.
  claim if pronoun is :it and result is :one(meant) and not @mentions.has(meant) {
    every mention in @mentions {
      not slot.accepts.has(mention.kind) or slot.taken.has(mention.target)
    }
  }

  // Nor does it while something that the event names could have.
  claim if result is :one(meant) and not @mentions.has(meant) and pronoun is :it {
    every counted, _ in @counted {
      not (counted.is_in_event and slot.accepts.has(counted.things.kind))
    }
  }

  // "Them" never drops a target of an earlier effect that its verb could take as well.
  claim if pronoun is :them and result is :one(meant) {
    every naming in @namings {
      if naming.lead_in_end is none and @as_named(naming).can_fill(slot) {
        @as_named(naming).target == meant.target
      }
    }
  }

  // Nor does "those allies" drop an earlier effect's ally, unless its verb has that one already.
  claim if pronoun is :description(phrase)
      and phrase.can_be_plural
      and result is :one(meant)
      and meant != this_mention {
    every naming in @namings {
      if naming.lead_in_end is none
          and @as_named(naming).kind == phrase.noun
          and phrase.adjectives.is_empty() {
        @as_named(naming).target == meant.target or slot.taken.has(@as_named(naming).target)
      }
    }
  }

  // A pronoun isn't given to a target while it could mean what a condition counts or an event
  // names.
  claim if result is :one(_) {
    every counted, _ in @counted { not counted.fits(pronoun, slot) }
  }

  // Nor does "that ally" reach back past a count of allies that agrees with it.
  claim if pronoun is :description(phrase) and result is :one(meant) {
    every counted, targets_before in @counted {
      if counted.things.kind == phrase.noun
          and counted.number is some(number)
          and (number is :either or phrase.can_be_plural) {
        not @mentions.has(meant) or not targets_before.has(meant.target)
      }
    }
  }

  // Neither "it" nor "that enemy" is accepted while it could be each one of "each enemy".
  claim if result is :one(_) {
    every mention in @mentions {
      if mention.says_each and mention.number is :plural {
        match pronoun {
          :it => mention.is_person or not mention.can_fill(slot)
          :them => true
          :description(phrase) => phrase.noun != mention.kind
            or phrase.can_be_plural
            or not phrase.can_be_singular
            or not phrase.adjectives.is_empty()
        }
      }
    }
  }

  // Nothing points back at a place that counts as a noun.
  claim if result is :one(meant) { meant.counts_as is none }

  // "The wounded ally" is never one that only an earlier sentence's condition took to be wounded.
  claim if pronoun is :description(phrase) and result is :one(meant) and @mentions.has(meant) {
    @is_sure_of(meant, phrase)
  }

  // A clear pronoun is never refused.
  spec fitting = @mentions.count(mention => mention.fits(pronoun, slot))
  claim if fitting == 1
      and @doubt(pronoun, slot) is none
      and not @only_fits_out_of_reach(pronoun, slot) {
    result is :one(_)
  }

  // A pronoun never means a target that may not have been chosen, or falls back past one.
  claim if result is :one(meant) { @can_reach(meant.target) }
  claim (result is :out_of_reach) == @only_fits_out_of_reach(pronoun, slot)

  candidates = @candidates(pronoun, slot)
  if not candidates.is_empty() and not candidates.any(mention => @can_reach(mention.target)) {
    return :out_of_reach
  }

  if candidates.size > 1 { return :several(candidates) }
  if @doubt(pronoun, slot) is some(doubt) { return :doubtful(doubt) }
  if candidates is [only] { return :one(only) }
  if @is_triggered_by_this and this_mention.fits(pronoun, slot) {
    :one(this_mention)
  } else {
    :nothing
  }
}

pub spec fn Context.only_fits_out_of_reach(self, pronoun: Pronoun, slot: Slot) -> Bool {
  @mentions.any(mention => mention.fits(pronoun, slot)) and every mention in @mentions {
    not mention.fits(pronoun, slot) or not @can_reach(mention.target)
  }
}

// Says what a phrase such as "the second ally" means.
pub fn Context.resolve_ranked(self, phrase: NounPhrase, rank: Rank) -> Meaning {
  claim if result is :one(meant) {
    @mentions.filter(mention => mention.is_described_by(phrase)).get(rank.ordinal - 1) == meant
  }

  // No group of allies comes before "the first ally".
  claim if result is :one(meant) and phrase.can_be_singular and not rank.is_single {
    every at, mention in @mentions {
      if mention == meant and phrase.adjectives.is_empty() {
        every earlier in @mentions[..at] {
          earlier.kind != phrase.noun or earlier.number is not :plural
        }
      }
    }
  }

  claim if result is :one(meant) { @can_reach(meant.target) and meant.counts_as is none }
  claim if result is :one(meant) { @is_sure_of(meant, phrase) }

  // "The first single ally" is never refused for any other reason, if there is one.
  claim if rank.is_single {
    (result is :one(_))
      == (@mentions.filter(mention => mention.is_described_by(phrase)).get(rank.ordinal - 1)
          is some(meant)
        and @can_reach(meant.target)
        and meant.counts_as is none
        and @is_sure_of(meant, phrase))
  }

  meant = @described_by(phrase).get(rank.ordinal - 1) else return :nothing
  if not @can_reach(meant.target) { return :out_of_reach }
  if meant.counts_as is some(noun) { return :doubtful(:next_in_place(noun)) }
  if not rank.is_single and @follows_group(meant, phrase) {
    :doubtful(:member_of_group)
  } else if @unsure_adjective(meant, phrase) is some(adjective) {
    :doubtful(:may_not_be(meant, adjective))
  } else {
    :one(meant)
  }
}

fn Context.described_by(self, phrase: NounPhrase) -> List<Mention> {
  @mentions.filter(mention => mention.is_described_by(phrase))
}

fn Context.candidates(self, pronoun: Pronoun, slot: Slot) -> List<Mention> {
  @mentions.filter(mention => mention.fits(pronoun, slot))
}
