// Writes targets and counted things, and decides when a pronoun is clear enough to use.

part of writer

fn Writer.target(edit self, target: Target, slot: Slot) -> Text {
  mention = @mention(target)
  pronoun = if @style is :compact and target is :earlier(_) {
    @clear_pronoun(mention, slot)
  } else {
    none
  }

  text = pronoun else @name(target, @style)
  @context.add(mention.called(@nouns_in(text)))
  text
}

fn Writer.nouns_in(self, text: Str) -> List<Text> { @vocabulary.nouns_in(tokens.keys(text)) }

// A pronoun has to have only this meaning. It also has to mean the latest target that it agrees
// with, so that a player needn't work out which nouns the verb takes.
fn Writer.clear_pronoun(self, mention: Mention, slot: Slot) -> Text? {
  is_them = mention.number is :plural or mention.is_person
  pronoun: Pronoun = if is_them { :them } else { :it }
  if @context.resolve(pronoun, slot) != :one(mention) or @context.latest(pronoun) != mention {
    return none
  }

  if is_them { "them" } else { "it" }
}

// Writes a target without a pronoun.
fn Writer.name(self, target: Target, style: Style) -> Text {
  match target {
    :this => terms.this_card
    :place(named) => {
      place = @vocabulary.terms.place(named.name) else fail unknown("place", named.name)
      style.choose(place.name, place.short)
    }
    :chosen(selection) => {
      things = @things(selection.is_other, selection.adjectives, selection.noun)
      things.quantified(selection.quantity, style)
    }
    :earlier(_) => {
      mention = @mention(target)
      noun = @noun(mention.kind)

      // "That gold" is any amount, but "that coin" would be read as just one.
      is_short_counted = noun.plural is none and noun.short?.plural is not none
      word = if is_short_counted {
        noun.name
      } else {
        noun_word(noun, mention.number is :plural, style)
      }

      @context.clear_reference(mention, word)
    }
  }
}

fn Writer.mention(self, target: Target) -> Mention {
  match target {
    :this => this_mention
    :place(place) => Mention.of_place(place.name, @vocabulary)
    :chosen(selection) =>
      Mention.of_selection(selection, @noun(selection.noun), says_each: selection.quantity is :each)
    :earlier(reference) => @context.find(target)
      else fail InvalidRecord { message: "no earlier target has the id {reference.id}" }
  }
}

fn Writer.noun(self, name: Str) -> Noun {
  @vocabulary.terms.noun(name) else fail unknown("noun", name)
}

fn Writer.adjective(self, name: Str) -> terms.Adjective {
  @vocabulary.terms.adjective(name) else fail unknown("adjective", name)
}

// The "other wounded allies" of "two other wounded allies".
data Things { is_other: Bool, adjectives: List<terms.Adjective>, noun: Noun }

fn Writer.things(self, is_other: Bool, adjectives: [Text], noun: Str) -> Things {
  Things { is_other, adjectives: adjectives.map(name => @adjective(name)), noun: @noun(noun) }
}

fn Things.is_mass(self) -> Bool { @noun.plural is none }

fn Things.quantified(self, quantity: record.Quantity, style: Style) -> Text {
  match quantity {
    :exactly(amount) if amount.count == 1 and style is :full and not @is_mass() => @with_article()
    :exactly(amount) => "{@number(amount.count, style)} {@words(amount.count > 1, style)}"
    :up_to(amount) => "up to {@number(amount.count, style)} {@words(amount.count > 1, style)}"
    :each if @is_mass() => "all {@words(true, style)}"
    :each => "each {@words(false, style)}"
  }
}

fn Things.bounded(self, bound: record.Bound, style: Style) -> Text {
  words = @words(true, style)
  match bound {
    :at_least(amount) if amount.count == 1 and not @is_mass() => @with_article()
    :at_least(amount) if style is :compact => "{amount.count}+ {words}"
    :at_least(amount) => "{@number(amount.count, style)} or more {words}"
    :at_most(amount) if @is_mass() => "{amount.count} or less {words}"
    :at_most(amount) => "{@number(amount.count, style)} or fewer {words}"
    :no => "no {words}"
  }
}

fn Things.number(self, count: Int, style: Style) -> Text {
  if style is :compact or @is_mass() { "{count}" } else { numbers.cardinal(count) }
}

// This has no compact form, since the vocabulary doesn't say how an abbreviation is pronounced.
fn Things.with_article(self) -> Text {
  words = @words(false, :full)
  if @is_other { return "an{words}" }

  given = if @adjectives is [first, ..] { first.article } else { @noun.article }
  usual: terms.Article = if unicode.nfd(words)[0].lower_ascii() is 'a' | 'e' | 'i' | 'o' | 'u' {
    :an
  } else {
    :a
  }

  "{(given else usual).name} {words}"
}

fn Things.words(self, is_plural: Bool, style: Style) -> Text {
  var words: List<Text> = if @is_other { ["other"] } else { [] }
  for adjective in @adjectives { words.push(style.choose(adjective.name, adjective.short)) }
  words.push(noun_word(@noun, is_plural, style))
  words.join(" ")
}

fn noun_word(noun: Noun, is_plural: Bool, style: Style) -> Text {
  forms = if style is :compact and noun.short is some(short) { short } else { noun.full_forms() }
  if is_plural and forms.plural is some(plural) { plural } else { forms.name }
}
