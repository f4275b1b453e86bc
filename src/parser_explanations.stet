// Says why a pronoun or a phrase was refused, and what to write in its place.

part of parser

pub data Ambiguous { span: Span, message: Text, readings: List<Reading> }

pub data Reading {
  target: Span,  // This is where the thing that the pronoun would mean first appears.
  phrase: Text,  // This says the same as the pronoun would, and can't mean anything else.
  text: Text,    // This is the whole card's text, with `phrase` in the pronoun's place.
}

const no_earlier_target = "has no earlier target that it could mean"

const only_out_of_reach =
  "could only mean a target from another branch, which may never be taken, so choose that target "
    + "in an earlier sentence"

// Ends a message that begins by quoting the pronoun.
fn Parser.explain(self, doubt: Doubt) -> Text {
  match doubt {
    :targets_together => "could mean several targets together, so name each one that is meant, with \"the first group of\" "
      + "for a group"
    :counted_thing(counted) => "{could_mean(counted)}, so say which target is meant"
    :counted_since(meant, counted) => "{could_mean(counted)}, so {@advice_if_meant(meant)}"
    :each_in_turn => "could mean each one in turn, so use a plural for all of them, or name the target that is meant"
    :member_of_group =>
      "could mean one of an earlier group, so add \"single\" after its number to leave groups out"
    :slip_for(passed) => "may be a slip, so {@advice_if_meant(passed)}, or else \"this\""
    :slip_for_event_noun(noun) => "may be a slip for the {noun} that the event names, which isn't a target, so choose a target, or "
      + "write \"this\" if this card is meant"
    :next_in_place(noun) =>
      "would mean a place, which may have a different {noun} by then, so choose the {noun} as a "
        + "target, or say it all with one verb"
    :may_not_be(meant, adjective) =>
      "may not be {adjective} here, as only a condition in another sentence said so. Repeat the "
        + "condition, or {@advice_if_meant(meant)}"
  }
}

fn could_mean(counted: Counted) -> Text {
  what = if counted.is_in_event {
    "the {counted.things.kind} that the event names"
  } else {
    "what a condition counts"
  }

  "could mean {what}, which isn't a target"
}

fn Parser.advice_if_meant(self, mention: Mention) -> Text {
  "{@rewording(mention).advice} if {@input.quote(@first_span(mention))} is meant"
}

// There's one reading for each of these targets, and it points at that target.
spec fn Parser.has_readings(self, report: Ambiguous, mentions: [Mention]) -> Bool {
  report.readings.size == mentions.size and every at, mention in mentions {
    @first_spans.get(mention.target) == report.readings[at].target
  }
}

fn Parser.ambiguity(self, span: Span, mentions: [Mention]) -> Ambiguous {
  claim result.span == span and span.is_within(@input.text) and @has_readings(result, mentions)

  rewordings = mentions.map(mention => @rewording(mention))
  readings =
    List.filled_by(mentions.size, at => @reading(span, mentions[at], rewordings[at].phrase))
  meanings = List.filled_by(
    mentions.size,
    at => "{@input.quote(readings[at].target)} ({rewordings[at].advice})",
  )
  Ambiguous { span, message: "{@input.quote(span)} could mean {meanings.join(" or ")}", readings }
}

fn Parser.reading(self, pronoun: Span, mention: Mention, phrase: Text) -> Reading {
  // The span of a contraction, such as "it's", has a verb in it too.
  words = [phrase]
    + tokens.keys(@input.text[pronoun.start..pronoun.end]).filter(key => key is "is" | "are")
  Reading {
    target: @first_span(mention),
    phrase,
    text: "{@input.text[..pronoun.start]}{words.join(" ")}{@input.text[pronoun.end..]}",
  }
}

fn Parser.first_span(self, mention: Mention) -> Span {
  @first_spans.get(mention.target) else panic("every mention has a span")
}

// The phrase that finds just one target, and what a message tells the designer about it.
data Rewording { phrase: Text, advice: Text }

fn Parser.rewording(self, mention: Mention) -> Rewording {
  // Naming "the top card of your deck" again would say something else. If the text hasn't called
  // that place by a noun, no words but the pronoun find it.
  if mention.counts_as is not none {
    phrase: Text = if mention.other_nouns is [noun, ..] {
      @context.phrase_for(mention, noun, noun)
    } else {
      "it"
    }

    return Rewording { phrase, advice: "a place that can't be pointed back at" }
  }

  word = if mention.number is :plural {
    @vocabulary.terms.noun(mention.kind)?.plural else panic("only a count noun is plural")
  } else {
    mention.kind
  }

  phrase = @context.clear_reference(mention, word)
  Rewording { phrase, advice: "write \"{phrase}\"" }
}
