// Finds what else a reader could take a pronoun to mean, when no more than one target fits it.

part of context

// Something other than the one target that fits a pronoun, which a reader could take it, or its
// house wording, to mean.
pub type Doubt =
  | counted_thing(Counted)
  | each_in_turn
  | targets_together
  | member_of_group
  | slip_for(Mention)
  | slip_for_event_noun(Text)
  | counted_since(Mention, Counted)
  | next_in_place(Text)
  | may_not_be(Mention, Text)

pub fn Context.doubt(self, pronoun: Pronoun, slot: Slot) -> Doubt? {
  // Each doubt only arises where the ability has something to cause it.
  claim if result is some(doubt) {
    match doubt {
      :counted_thing(counted) => pronoun is not :description(_)
        and @counted.has(counted)
        and counted.number is not none
        and slot.accepts.has(counted.things.kind)
      :each_in_turn => @mentions.any(mention => {
        mention.says_each
          and mention.number is :plural
          and if pronoun is :description(phrase) {
            phrase.can_be_singular and mention.has_noun(phrase.noun)
          } else {
            mention.can_fill(slot)
          }
      })
      :targets_together => @has_two_for(pronoun, slot)
      :member_of_group => false
      :slip_for(passed) => pronoun is :it
        and @is_triggered_by_this
        and this_mention.can_fill(slot)
        and @mentions.has(passed)
        and passed.can_fill(slot)
        and (passed.number is :plural or passed.is_person)
        and not @mentions.any(mention => mention.fits(pronoun, slot))
      :slip_for_event_noun(noun) => pronoun is :it
        and @is_triggered_by_this
        and this_mention.can_fill(slot)
        and @counted.any((counted, _) => counted.is_in_event and counted.things.kind == noun)
        and slot.accepts.has(noun)
        and not @mentions.any(mention => mention.fits(pronoun, slot))
      :counted_since(meant, counted) => pronoun is :description(phrase)
        and @mentions.has(meant)
        and meant.fits(pronoun, slot)
        and @counted.get(counted) is some(targets_before)
        and targets_before.has(meant.target)
        and (counted.things.kind == phrase.noun or counted.things.other_nouns.has(phrase.noun))
        and counted.number is some(number)
        and (number is :either or phrase.can_be_plural)
      :next_in_place(noun) =>
        @mentions.any(mention => mention.counts_as == noun and mention.fits(pronoun, slot))
      :may_not_be(meant, _) => pronoun is :description(phrase)
        and @mentions.has(meant)
        and meant.fits(pronoun, slot)
        and not @is_sure_of(meant, phrase)
    }
  }

  // A record can only name the place again, and by then that may be the next card.
  place = @mentions.first_where(each => each.counts_as is not none and each.fits(pronoun, slot))
  if place?.counts_as is some(noun) { return :next_in_place(noun) }

  for counted, _ in @counted {
    if counted.fits(pronoun, slot) { return :counted_thing(counted) }
  }

  if @mentions.any(mention => mention.fits_in_turn(pronoun, slot)) { return :each_in_turn }
  if @could_be_group(pronoun, slot) { return :targets_together }
  if pronoun is :it { return @passed_over(slot) }

  :description(phrase) = pronoun else return none
  meant = try @mentions.first_where(mention => mention.fits(pronoun, slot))
  @hidden_by_count(meant, phrase, slot)
    else :may_not_be(meant, try @unsure_adjective(meant, phrase))
}

// In "when an ally enters, if you control a wounded ally, heal that ally", the count stands between
// the phrase and its target.
fn Context.hidden_by_count(self, meant: Mention, phrase: NounPhrase, slot: Slot) -> Doubt? {
  for counted, targets_before in @counted {
    if counted.is_described_by(phrase, slot) and targets_before.has(meant.target) {
      return :counted_since(meant, counted)
    }
  }

  none
}

// In "when this enters, choose two enemies, then heal it", "it" only reaches the trigger's "this"
// by passing over the enemies. So it does in "when this attacks two enemies, heal it".
fn Context.passed_over(self, slot: Slot) -> Doubt? {
  if not @is_triggered_by_this or not this_mention.fits(:it, slot) { return none }
  if @mentions.any(mention => mention.fits(:it, slot)) { return none }
  if @mentions.last_where(mention => mention.can_fill(slot)) is some(passed) {
    return :slip_for(passed)
  }

  for counted, _ in @counted {
    noun = counted.things.kind
    if counted.is_in_event and slot.accepts.has(noun) { return :slip_for_event_noun(noun) }
  }

  none
}

spec fn Context.has_two_for(self, pronoun: Pronoun, slot: Slot) -> Bool {
  @mentions.count(mention => mention.can_join(pronoun, slot)) >= 2 or any one in @mentions {
    any other in @namings {
      one.fits(pronoun, slot)
        and @as_named(other).can_join(pronoun, slot)
        and one.target != @as_named(other).target
    }
  }
}

// Where a plural could cover several targets, it's only clear if one of them fits it, and the
// others were only named in lead-ins that were over before that one appeared.
fn Context.could_be_group(self, pronoun: Pronoun, slot: Slot) -> Bool {
  if not pronoun.can_be_plural() { return false }

  meant = @mentions.find_where(mention => mention.fits(pronoun, slot))
    else return @mentions.count(mention => mention.can_join(pronoun, slot)) > 1
  first =
    @namings.find_where(naming => naming.index == meant) else panic("every mention has been named")
  @namings.any(naming => {
    naming.index != meant
      and not (naming.lead_in_end is some(end) and end <= first)
      and @as_named(naming).can_join(pronoun, slot)
  })
}

// After "two allies and an ally", a reader may count the two as the first ally and the second.
fn Context.follows_group(self, meant: Mention, phrase: NounPhrase) -> Bool {
  if not phrase.can_be_singular { return false }

  group = NounPhrase { ..phrase, can_be_singular: false, can_be_plural: true }
  @mentions[..@mentions.find(meant) else panic("only what has been mentioned is referred to")].any(
    other => other.number is :plural and other.is_described_by(group)
  )
}
