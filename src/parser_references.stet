// Reads pronouns and phrases such as "that ally", and settles what each one means.

part of parser

// Words that refer back, such as "it", "that ally" or "the second ally".
type BackReference = plain(Pronoun) | ranked(NounPhrase, Rank)

// Returns none, and consumes nothing, if the next words don't refer back.
fn Parser.back_reference(edit self) -> BackReference? {
  if @input.eat("it") { return :plain(:it) }
  if @input.eat_any(["them", "they"]) { return :plain(:them) }
  if @input.eat("that") { return :plain(:description(@description(:singular))) }
  if @input.eat_any(["those", "these"]) { return :plain(:description(@description(:plural))) }

  // A place may begin with "the" too.
  is_place = @vocabulary.longest_match(@input.upcoming(), [:place]) is not none
  if is_place or not @input.eat("the") { return none }

  ordinal =
    @input.eat_number(numbers.read_ordinal) else return :plain(:description(@description(none)))

  if @input.eat("group of") { return :ranked(@description(:plural), Rank { ordinal }) }

  is_single = @input.eat("single")
  :ranked(@description(:singular), Rank { ordinal, is_single })
}

// Reads the rest of a phrase whose first words gave it this number, if any.
fn Parser.description(edit self, number: Number?) -> NounPhrase {
  var phrase = @noun_phrase().0
  if number == :singular { phrase.can_be_plural = false }
  if number == :plural { phrase.can_be_singular = false }
  phrase
}

// Finds the one thing that the words at `span` can mean.
fn Parser.settle(self, reference: BackReference, span: Span, slot: Slot) -> Mention {
  // Unless the words give a position, the parser never goes on while another target fits them.
  claim if succeeds and reference is :plain(pronoun) {
    result.fits(pronoun, slot)
      and every other in @context.mentions { other == result or not other.fits(pronoun, slot) }
  }

  claim if succeeds { @context.can_reach(result.target) }
  claim if fails { span.is_within(@input.text) }

  // This says how each call ends, by how many targets fit.
  claim if reference is :plain(pronoun) {
    fitting = @context.mentions.filter(mention => mention.fits(pronoun, slot))
    if @context.only_fits_out_of_reach(pronoun, slot) {
      fails cursor.Unreadable(refusal) and refusal.span == span
    } else if fitting.size >= 2 {
      fails Ambiguous(report) and report.span == span and @has_readings(report, fitting)
    } else if @context.doubt(pronoun, slot) is not none {
      fails cursor.Unreadable(refusal) and refusal.span == span
    } else if fitting.size == 1 {
      succeeds and result == fitting[0]
    } else if @context.is_triggered_by_this and this_mention.fits(pronoun, slot) {
      succeeds and result.target is :this
    } else {
      fails cursor.Unreadable(refusal) and refusal.span == span
    }
  }

  claim if reference is :ranked(phrase, rank) {
    if @context.resolve_ranked(phrase, rank) is :one(meant) {
      succeeds and result == meant
    } else {
      fails cursor.Unreadable(refusal) and refusal.span == span
    }
  }

  meaning = match reference {
    :plain(pronoun) => @context.resolve(pronoun, slot)
    :ranked(phrase, rank) => @context.resolve_ranked(phrase, rank)
  }

  match meaning {
    :one(mention) => mention
    :several(mentions) => fail @ambiguity(span, mentions)
    :nothing => fail @input.reject_span(span, no_earlier_target)
    :out_of_reach => fail @input.reject_span(span, only_out_of_reach)
    :doubtful(doubt) => fail @input.reject_span(span, @explain(doubt))
  }
}
