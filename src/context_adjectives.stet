// Keeps track of the adjectives that conditions give to targets, and of where each is sure to hold.

part of context

// After "if that ally is wounded", it can be called "the wounded ally".
pub fn Context.add_adjective(edit self, target: Target, adjective: Str) {
  at = @mentions.find_where(known => known.target == target)
    else panic("a condition's subject has been added")
  @needed.get_or_insert(target, Set()).add(adjective)
  if @mentions[at].adjectives.has(adjective) { return }

  @supposed.get_or_insert(target, Set()).add(adjective)
  var revised = copy @mentions[at]
  revised.adjectives.push(adjective)
  @revise(at, revised)
}

// The next sentence may happen whether or not this one's conditions held.
pub fn Context.end_sentence(edit self) { @needed.clear() }

// Returns an adjective of the phrase that its target may not have in the current sentence.
fn Context.unsure_adjective(self, meant: Mention, phrase: NounPhrase) -> Text? {
  supposed = try @supposed.get(meant.target)
  phrase.adjectives.first_where(adjective => {
    supposed.has(adjective) and @needed.get(meant.target)?.has(adjective) != true
  })
}

// The target has each of the phrase's adjectives from its own words, or from the current sentence.
spec fn Context.is_sure_of(self, meant: Mention, phrase: NounPhrase) -> Bool {
  every adjective in phrase.adjectives {
    if @supposed.get(meant.target) is some(supposed) and supposed.has(adjective) {
      @needed.get(meant.target) is some(needed) and needed.has(adjective)
    }
  }
}
