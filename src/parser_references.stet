// Reads pronouns and phrases such as "that ally", and reports those that could mean several things.

part of parser

pub data Ambiguous { span: Span, message: Text, readings: List<Reading> }

pub data Reading {
  target: Span,  // This is where the thing that the pronoun would mean first appears.
  phrase: Text,  // This says the same as the pronoun would, and can't mean anything else.
  text: Text,    // This is the whole card's text, with `phrase` in the pronoun's place.
}

// Words that refer back, such as "it", "that ally" or "the second ally".
type BackReference = plain(Pronoun) | ranked(NounPhrase, pronouns.Rank)

// Returns none, and consumes nothing, if the next words don't refer back.
fn Parser.back_reference(edit self) -> BackReference? {
  if @input.eat("it") { return :plain(:it) }
  if @input.eat_any(["them", "they"]) { return :plain(:them) }
  if @input.eat("that") { return :plain(:description(@description(:singular))) }
  if @input.eat_any(["those", "these"]) { return :plain(:description(@description(:plural))) }

  // A place may begin with "the" too.
  is_place = @vocabulary.longest_match(@input.upcoming(), [:place]) is not none
  if is_place or not @input.eat("the") { return none }

  ordinal =
    @input.eat_number(numbers.read_ordinal) else return :plain(:description(@description(none)))

  if @input.eat("group of") {
    return :ranked(@description(:plural), pronouns.Rank { ordinal })
  }

  is_single = @input.eat("single")
  :ranked(@description(:singular), pronouns.Rank { ordinal, is_single })
}

// Reads the rest of a phrase whose first words gave it this number, if any.
fn Parser.description(edit self, number: pronouns.Number?) -> NounPhrase {
  var phrase = @noun_phrase().0
  if number == :singular { phrase.can_be_plural = false }
  if number == :plural { phrase.can_be_singular = false }
  phrase
}

// Finds the one thing that the words at `span` can mean.
fn Parser.settle(self, reference: BackReference, span: Span, slot: Slot) -> Mention {
  // Unless the words give a position, the parser never goes on while another target fits them.
  claim if succeeds and reference is :plain(pronoun) {
    result.fits(pronoun, slot)
      and every other in @context.mentions { other == result or not other.fits(pronoun, slot) }
  }

  claim if succeeds { @context.can_reach(result.target) }
  claim if fails { span.is_within(@input.text) }

  // This says how each call ends, by how many targets fit.
  claim if reference is :plain(pronoun) {
    fitting = @context.mentions.filter(mention => mention.fits(pronoun, slot))
    if @context.only_fits_out_of_reach(pronoun, slot) {
      fails cursor.Unreadable(refusal) and refusal.span == span
    } else if fitting.size >= 2 {
      fails Ambiguous(report) and report.span == span and @has_readings(report, fitting)
    } else if @context.doubt(pronoun, slot) is not none {
      fails cursor.Unreadable(refusal) and refusal.span == span
    } else if fitting.size == 1 {
      succeeds and result == fitting[0]
    } else if @context.is_triggered_by_this and pronouns.this_mention.fits(pronoun, slot) {
      succeeds and result.target is :this
    } else {
      fails cursor.Unreadable(refusal) and refusal.span == span
    }
  }

  claim if reference is :ranked(phrase, rank) {
    if @context.resolve_ranked(phrase, rank) is :one(meant) {
      succeeds and result == meant
    } else {
      fails cursor.Unreadable(refusal) and refusal.span == span
    }
  }

  meaning = match reference {
    :plain(pronoun) => @context.resolve(pronoun, slot)
    :ranked(phrase, rank) => @context.resolve_ranked(phrase, rank)
  }

  match meaning {
    :nothing => fail @input.reject_span(span, "has no earlier target that it could mean")
    :one(mention) => mention
    :several(mentions) => fail @ambiguity(span, mentions)
    :out_of_reach => fail @input.reject_span(
      span,
      "could only mean a target from another branch, which may never be taken, so choose that target "
        + "in an earlier sentence",
    )
    :doubtful(:targets_together) => fail @input.reject_span(
      span,
      "could mean several targets together, so name each one that is meant, with \"the first group of\" "
        + "for a group",
    )
    :doubtful(:counted_thing(counted)) =>
      fail @input.reject_span(span, "{could_mean(counted)}, so say which target is meant")
    :doubtful(:counted_since(meant, counted)) =>
      fail @input.reject_span(span, "{could_mean(counted)}, so {@advice(span, meant)}")
    :doubtful(:each_in_turn) => fail @input.reject_span(
      span,
      "could mean each one in turn, so use a plural for all of them, or name the target that is meant",
    )
    :doubtful(:member_of_group) => fail @input.reject_span(
      span,
      "could mean one of an earlier group, so add \"single\" after its number to leave groups out",
    )
    :doubtful(:slip_for(passed)) =>
      fail @input.reject_span(span, "may be a slip, so {@advice(span, passed)}, or else \"this\"")
    :doubtful(:slip_for_event_noun(noun)) => fail @input.reject_span(
      span,
      "may be a slip for the {noun} that the event names, which isn't a target, so choose a target, or "
        + "write \"this\" if this card is meant",
    )
    :doubtful(:next_in_place(noun)) => fail @input.reject_span(
      span,
      "would mean a place, which may have a different {noun} by then, so choose the {noun} as a "
        + "target, or say it all with one verb",
    )
    :doubtful(:may_not_be(meant, adjective)) => fail @input.reject_span(
      span,
      "may not be {adjective} here, as only a condition in another sentence said so. Repeat the "
        + "condition, or {@advice(span, meant)}",
    )
  }
}

fn could_mean(counted: pronouns.Counted) -> Text {
  what = if counted.is_in_event {
    "the {counted.kind} that the event names"
  } else {
    "what a condition counts"
  }

  "could mean {what}, which isn't a target"
}

// Says what to write in a pronoun's place, to mean this target.
fn Parser.advice(self, pronoun: Span, mention: Mention) -> Text {
  reading = @reading(pronoun, mention)
  "write \"{reading.phrase}\" if {@input.quote(reading.target)} is meant"
}

// There's one reading for each of these targets, and it points at that target.
spec fn Parser.has_readings(self, report: Ambiguous, mentions: [Mention]) -> Bool {
  report.readings.size == mentions.size and every at, mention in mentions {
    @first_spans.get(mention.target) == report.readings[at].target
  }
}

fn Parser.ambiguity(self, span: Span, mentions: [Mention]) -> Ambiguous {
  claim result.span == span and span.is_within(@input.text) and @has_readings(result, mentions)

  readings = mentions.map(mention => @reading(span, mention))
  choices = List.filled_by(readings.size, at => {
    advice: Text = if mentions[at].counts_as is none {
      "write \"{readings[at].phrase}\""
    } else {
      "a place that can't be pointed back at"
    }

    "{@input.quote(readings[at].target)} ({advice})"
  })

  Ambiguous { span, message: "{@input.quote(span)} could mean {choices.join(" or ")}", readings }
}

fn Parser.reading(self, pronoun: Span, mention: Mention) -> Reading {
  plural = @vocabulary.terms.noun(mention.kind)?.plural
  word = if mention.number is :plural {
    plural else panic("only a count noun is plural")
  } else {
    mention.kind
  }

  // Naming "the top card of your deck" again would say something else. If the text hasn't called
  // that place by a noun, no words but the pronoun find it.
  phrase: Text = if mention.counts_as is none {
    @context.clear_reference(mention, word)
  } else if mention.other_nouns is [noun, ..] {
    @context.phrase_for(mention, noun, noun)
  } else {
    "it"
  }

  // The span of a contraction, such as "it's", has a verb in it too.
  words = [phrase]
    + tokens.keys(@input.text[pronoun.start..pronoun.end]).filter(key => key is "is" | "are")
  Reading {
    target: @first_spans.get(mention.target) else panic("every mention has a span"),
    phrase,
    text: "{@input.text[..pronoun.start]}{words.join(" ")}{@input.text[pronoun.end..]}",
  }
}
