# Card Rules Wording
Card designers phrase the same ability in many ways. This library gives every card of a game one house wording. It reads the restricted English on a card into a record of triggers, conditions, costs, effects and choices, and settles what each pronoun means. It then writes the card back in full or compact wording, whichever fits the card's text box. If the text is unclear or won't fit, the library refuses it and says why.

It's written in Stet, and is meant to be called from a Go program that keeps the card database.

| | |
|-|-|
| A designer writes | Whenever this unit comes into play, discard one card. If you do, move target friendly unit and mend it. |
| Full wording | When this enters, discard a card to move an ally, then heal that ally. |
| Compact wording | Enter: Discard 1 card → move 1 ally; heal it. |

## Building and running it
You need Stet, Go 1.24 or later, and a C compiler for cgo. From the top of this repository, these commands build the library and run `cardproof`, a small caller that lays out each card of a database:

    stet build cardrules.stet --lib c -o hosts/go/lib
    cd hosts/go
    go run ./cmd/cardproof ../../examples/skirmish.json ../../examples/cards.json

Two of the four example cards are meant to be refused, so it prints this and exits with 1:

    Field Medic: full
      | When this enters, discard a card to
      | move an ally, then heal that ally.
    Medic Token: compact
      | Enter: Discard 1 card →
      | move 1 ally; heal it.
    Turncoat: refused: "it" could mean "an ally" (write "that ally") or "an enemy" (write "that enemy")
      1. Swap an ally with an enemy, then heal that ally.
      2. Swap an ally with an enemy, then heal that enemy.
    War Chest: refused: even the compact wording needs 4 lines, and the box has 2
      Dawn: If you have 3+ gold, may pay 2 gold & exhaust this → gain 1 VP.

## Calling it from Go
This program loads a game, reads one card and fits it into two lines. Once the library is built, save it as hosts/go/try/main.go, and run `go run ./try` in hosts/go.

```go
package main

import (
	"fmt"
	"log"
	"os"
	"strings"

	"cardrules"
)

func main() {
	vocabulary, err := os.ReadFile("../../examples/skirmish.json")
	if err != nil {
		log.Fatal(err)
	}
	game, err := cardrules.Load(vocabulary) // Goroutines can share the game.
	if err != nil {
		log.Fatal(err) // This is a *VocabularyError.
	}
	card, err := game.Parse("When this enters, discard a card to move an ally, then heal it")
	if err != nil {
		log.Fatal(err) // An *UnreadableError has the place, and an *AmbiguousError has each reading too.
	}
	layout, err := game.Fit(card, cardrules.TextBox{Columns: 24, Lines: 2})
	if err != nil {
		log.Fatal(err) // A *FitError has the whole compact wording, and the room that it needs.
	}
	for _, lines := range layout.Paragraphs {
		fmt.Println(strings.Join(lines, "\n"))
	}
}
```

The full wording is too long for that box, so it prints the compact one:

    Enter: Discard 1 card →
    move 1 ally; heal it.

To call the library from a module of your own, add `require cardrules v0.0.0` and `replace cardrules => PATH/hosts/go` to its go.mod, where PATH is this repository.

`game.Write(card, cardrules.Full)` gives one wording without fitting it. A `Card` is [nested structs](hosts/go/record.go) that you can store as JSON. A `Clause` has either `Effects` or a `Choice`, and may have an `Otherwise`, so code that walks a card has to look at all three.

A call that needs more than `game.MemoryLimit`, which starts at 256 MiB, fails with an error. There's no limit on time, which grows with the square of one line's length, so cap the size of text that you don't trust.

## The vocabulary
A game lists its nouns, places, adjectives, verbs, relations, events and phases in JSON. Start from [examples/skirmish.json](examples/skirmish.json), and see [src/terms.stet](src/terms.stet) for each field. A term has a house `name`, and may have `synonyms`, and a `short` form or `label` for compact wording. Each verb lists what it can take, which is how "heal it" is known not to mean a card. Terms that could be confused, such as the noun "friendly unit" beside the adjective "friendly" and the noun "unit", are refused on loading.

## The English that it reads
Each line is one ability: an optional trigger, and then sentences. A sentence may have conditions, "you may" and costs, in that order, and then has its effects or a choice. A cost can only end with a colon if its line has just that one sentence.

| Part | Phrasings |
|-|-|
| Trigger | When, whenever, each time *an ally enters* · At *the start of your turn* · *Enter*: |
| Condition | If, unless you *control* an, no, two or more, 2+, at least two, at most two, fewer than two *allies* · If this, it, that *ally* is (not) *wounded* · If … and … |
| Cost | *Pay 1 gold* and *discard a card* to … · *Pay 1 gold*: … · *Pay 1 gold* → … · *Pay 1 gold*. If you do, … |
| Effects | *Move an ally*, then *heal it* · … and … · …; … · *Choose an ally* and *an enemy* · *Deal 2 damage to an enemy* |
| Choice | (Either) *draw a card* or *pass* · …, …, or … · *Gain 2 gold* or *1 VP* · Choose one: *pass*; …; or *heal an ally and ready it* |
| Otherwise | If …, …. Otherwise, *pass* · You may …. If you don't, if you do not, otherwise, *pass* |
| New target | this · *your hand* · a, another, target, two, up to 2, each, all (other) *wounded allies* |
| Earlier target | it · them · that, the *ally* · those *allies* · the *wounded ally* · the second (single) *ally* · the first group of *allies* |

A condition, or a trigger that begins with "when" or "at", may also follow a single effect that has no other condition and no cost, as in "Destroy an enemy if it is wounded". Other constructions, such as "for each", "until", and "or" between anything but effects, are refused.

A choice is all the effects of its sentence, and what comes before it covers every option. Only after "Choose one:" may an option have several effects. An "otherwise" sentence has only effects or a choice. It answers a sentence that has conditions, or else "you may" or a cost, but not both.

Full wording spells out each option, as in "Destroy an enemy or destroy an item." If each is one effect, and they're all alike apart from their last target, compact wording says the shared words once: "Destroy 1 foe or 1 item." [NOTES.md](NOTES.md) has the two rare cases that stay spelled out, because their short form wouldn't read back.

A *branch* is an option, an "otherwise" sentence, or the costs and effects of the sentence that it answers. What a branch chooses is *out of reach* outside it, unless its sentence's own condition asks about it. So "Heal an ally or draw a card. Ready that ally" is refused, and "Choose an ally. Heal it or move it. Ready it" is accepted. A target out of reach still fits pronouns, and keeps its position.

A condition on a group's state asks about every one of them. "If they are wounded" needs all of them to be, and "if they are not wounded" needs none to be. "Unless they are wounded" could be taken either way, so it's refused.

A pronoun *fits* an earlier target in the same ability if they agree in number and its verb can take that target. For "it" and "them", that rules out a target that the verb has already. "That unit" fits what the text has called a unit, as in "an enemy unit". Full wording never uses "it" or "them". Compact wording does where that's clear. Where a player could take "that ally" for what a condition counts, both give a position, as in "When an ally enters, if you control a wounded ally, heal the first ally." For a group, they say "the first group of allies".

## Limits
### Text that would print a different card
These are refused, with their place and how to reword them. The text can't always settle what was meant, so each rule is simple, and both refuses some clear cards and lets some unclear ones through.

| Refused | Limits |
|-|-|
| A pronoun or a phrase that could mean a noun in the trigger's event, which is treated like what a condition counts. Nor does "it" fall back to this card past one that its verb could take. *When this attacks an enemy, destroy it.* | Only the game's nouns are found, in the event's name and in the synonym that was written. So after "attacks" alone, "destroy it" still means this card. Any word that's spelled like a noun is taken for one, and a number is only read where a count could have it, or as in "one of your allies". No words can make that noun a target. |
| "If you do" without its comma. *If you do discard a card, draw two cards.* | It's refused even where no cost is repeated. After the comma, a repeated cost is an effect. |
| "Target" after "each", "every" or "all", with or without "other". *Deal 2 damage to each target enemy.* | Anywhere else, "target" means a new choice, even if one was made earlier. |
| A pronoun or a phrase that would mean a place that counts as one of the game's nouns. *Discard the top card of your deck, then return it to your hand.* If another target fits too, the place has a reading, but that reading's text is refused. | This goes by the words of the place's name, short form and synonyms. So "the top of your deck" isn't a card, and in a game with the noun "deck", "Search your deck, then shuffle it" is refused. Naming a place twice is accepted. |
| A condition or a trigger at the end that would be moved to the front, if it and the effect both choose or count a noun, and either says "other" or "another" of that. *Destroy an ally unless you control another ally.* | Nouns aren't kinds of each other, so "Destroy an ally unless you control another unit" is accepted, though not with "a friendly unit". So is "Choose an ally. Destroy it unless you control another ally", whose effect chooses nothing. A record doesn't say what "other" sets aside. |
| A phrase that would pick a target by an adjective that only a condition gave it, outside the sentence that needed that to hold. *If it is wounded, heal it. Otherwise, move the wounded ally.* | Verbs don't remove adjectives, so an ally that was chosen as wounded is still "the wounded ally" once it's healed. A condition's adjective still makes a phrase ambiguous in later sentences, and still counts toward "the second wounded ally". |

### Other known limits
- A label on an event that can't happen to this card parses, but then full wording and `Fit` fail.
- In a game with the label "Choose one", some choices parse and can't be written, such as "You choose one: draw a card and pass; or pass."
- A place written "the deck" takes over the phrase that points back at "a deck". So "Search a deck, then shuffle the deck" shuffles the place.
- "It" can fall to a trigger's or a cost's "this" past a target that it doesn't fit, as in "Exhaust this: Choose an opponent, then deal 1 damage to it". It can also do so in the "otherwise" of "unless you control a wounded ally".
- "To" before a verb always ends a cost, even in "Choose an opponent to discard a card".
- A comma can make an intended cost an option, so "Pay 1 gold, draw a card or gain 1 VP" is a choice of three.
- "That coin" means the whole amount, even after "gain 3 coins".
- An ambiguity may advise words that are then refused, such as those for a target out of reach.
- `cardproof` doesn't show where an ability ends.

## What's proved, and what is only tested
[SPEC.md](SPEC.md) makes three promises.

1. **A pronoun that could mean two earlier targets is reported with both readings.** That is proved for the targets that the parser has noted, as long as one of them is in reach. That it notes the right targets, and words each reading correctly, is only tested.
2. **Full and compact wording both read back as the same record.** That is checked on every call, and it's proved that no wording is returned without passing the check. That valid records pass it is only tested, and two of the limits above are cases where they don't.
3. **Text that won't fit is refused, without dropping a cost or a condition.** It's proved that a fitted card stays inside its box and has the whole wording of its record, and that a refusal for size has the whole compact wording. That each cost and condition in a designer's text reaches the record is only tested.

The Go code is only tested. The rest of this section gives the details.

### What the proofs leave out
The proofs are about calls that return, so they don't rule out a panic, which Go gets as an error.

The rules for pronouns, triggers, conditions and branches share one gap. They're proved of what the parser has noted about the text, and the noting is only tested: which words are a target, a group, a pronoun, a cost, a condition, a trigger or an option, what each verb can take, which nouns an event names, which places count as a noun, and which adjectives a sentence needs or only a condition gave.

### Pronouns
These rules are proved:
- "It" fits a single thing that isn't a person, and "them" fits a group or a person. Both fit a mass noun, such as "gold". Neither fits what its verb can't take.
- A pronoun or a phrase such as "that ally" or "the second ally" never means a target out of reach. If all that it fits is out of reach, it's refused as unreadable, and doesn't fall back to a trigger's "this".
- If two or more targets fit a pronoun or a phrase such as "that ally", and any is in reach, the text is refused as ambiguous, with one reading for each target.
- If just one fits, and it's in reach, it's picked. If none fits, a trigger's "this" is picked where that fits, and otherwise the text is refused.
- Even then, a pronoun is refused if it's doubtful:
  - "It" or "them" isn't accepted if it fits what a condition counts, or what the trigger's event names.
  - "That ally" or "those allies" isn't accepted if a count of allies that agrees with it in number, in a condition or in the event, comes after its target.
  - "It" doesn't fall back to a trigger's "this" if its verb or adjective could take an earlier target, apart from one that the verb has already, or anything that the event names.
  - No pronoun or phrase, with or without a position, means a place that counts as a noun.
  - No phrase picks a target by an adjective that only a condition gave it, unless its own sentence needs that to hold.
  - "It" or "that enemy" isn't accepted if it could be each one of an earlier "each enemy".
  - "Them" never leaves out an earlier effect's target that its verb could take, and "those allies" never leaves out an earlier effect's ally, apart from one that the verb has already.
- Apart from such a place or adjective, a pronoun is only doubtful if its verb or its noun suits something else in the ability: what a condition counts or the event names, an earlier "each", a second target, or a group or a person that "it" would pass over.
- "The second ally" can only mean the second target that fits its words, and "the first ally" never skips a group of allies.
- The exported `parse` returns each of these refusals unchanged.

Only tests cover which targets a phrase such as "that unit" fits, which counts a pronoun or a phrase fits, the rest of the rules for plurals and for "each", each reading's words, and putting the picked target in the record. A picked target is still refused if its verb can't take it, or if "it" or "them" turns out to be a later target of the same verb. The test compares the parser with [a separate model](src/pronoun_model.tests) on generated abilities in the sample game, with nouns added to its events and places.

### Triggers and conditions
These rules are proved:
- An ability whose trigger was read from the end of its sentence has no cost, condition, choice or "otherwise", and no more than one effect.
- "Unless" is never accepted before a condition on a group's state.

Only tests check that a condition is recorded the right way round, with or without "not", that other triggers and conditions are accepted, that a cost with a colon is refused in a later sentence, and [the refusals that keep "other" from changing its meaning](src/reordering.tests).

### Branches
These rules are proved:
- A choice has two or more options.
- An "otherwise" is only accepted after a sentence that has conditions, or else "you may" or a cost, but not both, and that has no "otherwise" yet.
- After a choice, every target that its options chose is marked as out of reach.
- After an "otherwise", so is every target that it chose. So are those of the sentence that it answers, unless that sentence's condition asks about them.
- That mark is never removed.

Only tests check that a choice is all the effects of its sentence, what an option that is only a target repeats, which sentence an "otherwise" answers, and the other refusals around "or" and "otherwise". The same goes for the rest of reach: that each branch is marked before the next is read, which targets a condition asks about, and that pronouns are kept from just the marked targets. [A separate check](src/reach.tests) follows each branch of finished records, to test that none points at a target from outside the branch that chose it.

### Shortened choices
It's proved that a choice is only picked for shortening if the wording is compact, each option is one effect, and all have the same verb. That the short form still shows every option, in its order, is checked on every call, as described below.

Only tests check that the options also share their prepositions and their targets before the last, that alike options do get shortened, and which words are written. [The test](src/short_choices.tests) compares the verbs in each wording with a separate model, on generated records.

### Fitting
These rules are proved:
- The lines of a fitted card are its whole wording, with nothing dropped or reordered, and they stay inside the box.
- Compact wording is only used if the full wording won't fit, even with as many words as possible on each line. A card is only refused as too large if neither fits that way.
- That refusal has the whole compact wording, and the number of lines that it needs.

Only tests check that no other line breaks would have fitted, and how wide a character is.

### Skipping nothing
It's proved that an ability is only accepted once the parser has come to the end of its line. That the words on the way reach the record is only tested. [Generated records](src/phrasings.tests) are put in designers' phrasings and have to come back exactly, and [damaged text](src/nothing_skipped.tests) has to be refused or keep each of its verbs, costs, conditions, triggers, options and "otherwise" sentences.

### Checks on every call
Two things are checked on every call, and it's proved that no answer gets around either check:
- Wording is parsed again before it's returned, and is refused unless it gives the same record, with every cost, condition, option and "otherwise". So house wording is never text that the parser refuses. That valid records always pass is only tested, on generated records and vocabularies.
- The place that the parser gives for a refusal lies within the text. That it's the right place is only tested.

The round trip can't show that a designer's text was understood, since it starts from the record.

### Everything else
These are only tested too: what a trigger, condition or cost covers, the refusal of "If you do" without its comma, of "each target enemy", of vocabularies and of invalid UTF-8, the JSON itself, how the exported `write` and `fit` pass on their answers, and all the Go code.

## Working on it
[NOTES.md](NOTES.md) has the rules that must always hold, and the finer ones that this page leaves out. After a change, run `stet prove --thorough` and then `stet test --thorough --scripts`, which runs the Go tests too.

| To change | Look in |
|-|-|
| The functions that Go calls | cardrules.stet and hosts/go |
| A game's terms, or the record | src/terms.stet, src/vocabulary.stet and src/record.stet |
| What text is read, and how it's refused | src/parser.stet and its parts |
| What a pronoun can mean | src/mentions.stet, src/noun_uses.stet, and src/context.stet and its parts |
| House wording, or how it's fitted | src/writer.stet and its parts, and src/layout.stet |

Each file of tests in src is named for its module or its topic, such as costs.tests or reach.tests. The helpers and games that they share are in samples.tests. The generators and the model are in random_cards.tests, phrasings.tests and pronoun_model.tests.
