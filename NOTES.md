# Notes

## Open questions about the spec
- **Does a place count as a card if only a spelling that wasn't written says so?** For now it does, as it's the same place. That could be limited to its name and the words that were written, as it is for an event.
- **Do "a friendly unit" and "another unit" have the same noun?** For now they do, as "a friendly unit" counts units elsewhere. So "Destroy a friendly unit unless you control another unit" is refused, though it's accepted with "an ally".

## Rules that must always hold
1. A pronoun is never guessed. If it could mean two earlier targets, and either is in reach, I'm shown every reading.
2. A pronoun that can mean only one earlier target is taken to mean that one, if it's in reach and rule 7 doesn't refuse it.
3. Full and compact wording both read back as the record that they were written from, with every option and "otherwise" in its place. That includes a record that an earlier version stored.
4. No cost, condition, option or other word is dropped to make a card fit. Text that won't fit is refused.
5. Text that's accepted for a card stays inside its box, and is compact only if the full wording won't fit.
6. Text that isn't understood is refused, and I'm shown where. No part of it is skipped.
7. These are always refused, with their place and how to reword them, and house wording never prints them. The other rules give the details.
   - A cost with a colon, after the first sentence of its line.
   - "It" that falls back to a trigger's "this" past a group or a person.
   - A trigger at the end of a sentence that has a cost or a condition.
   - "That ally", or another phrase without a position, that reaches back past a count of allies.
   - "Unless" with a condition on a group's state.
   - A pronoun or a phrase that could mean what the trigger's event names, and "it" that falls back to "this" past that.
   - "If you do" without its comma.
   - "Target" after "each", "every" or "all", with or without "other".
   - A pronoun or a phrase that would mean a place that counts as a noun.
   - A condition or a trigger at the end that house wording would move to the front, if it and the effect both choose or count a noun, and either says "other" or "another" of that.
   - A phrase that would pick a target by an adjective that only a condition gave it, outside a sentence that needs that to hold.
8. No accepted card, and no house wording, points at a target from outside the branch that chose it. A branch is an option, an "otherwise" sentence, or the costs and effects of the sentence that it answers.

## Other rules
- A condition, a cost or "you may" covers the rest of its sentence, and no more. After "then", it starts a new sentence, and is refused if the sentence already has one. So "Pass, then you may draw a card or gain 1 gold" is two sentences, and doesn't mix "or" with "then".
- Everything that "and" or a comma joins before "to" is a cost. Between effects, "and" means "then".
- A choice has two or more options, in their written order, and is all the effects of its sentence. The trigger, conditions, "you may" and costs before it cover all of it. An option has none of those, and no choice of its own.
- "Or" is refused beside "and" or "then" among a sentence's effects, unless they're inside an option after "Choose one:". It's also refused between costs, conditions, triggers, bare verbs or numbers. A condition or a trigger is refused after a choice.
- A list of options may have a comma before any "or". Once it has had an "or", a comma alone is refused, as "A or B, C or D" may be two choices. "Either" only goes before the first verb.
- After "Choose one:", semicolons separate the options, with "or" before at least the last. That colon isn't a cost's, so it may be in any sentence.
- An option that is only a target repeats the option before it, with that as its last target. What it repeats is chosen afresh, and takes no position, as it isn't written. "It" there is never one of the targets that it repeats. After "Choose one:", it's refused if the option before it has several effects, since it might repeat all of them or just the last.
- House wording shows every option, in its order. It says "A or B" or "A, B, or C" if each is one effect, and else "choose one: A; B; or C", with ", then" inside an option in both styles.
- Full wording spells out every option. Compact wording gives each one after the first as just its last target, if every option is one effect with a target, and all are alike. Otherwise it spells them all out, and never mixes the two forms.
- A choice stays spelled out where its short form wouldn't read back. That happens in two cases:
  - A later option's last target is one that the same option has just chosen, as in "swap an ally with this or swap an ally with the second ally". The short form leaves out that ally, so no words can point at it.
  - The second of three or more options ends in a place whose compact name begins with "at". After the comma, that would be read as a trigger.
- Options are alike if they have the same verb, prepositions and targets before the last. Two new targets are the same if their amount, "other", adjectives and noun are. So are two that each point back at the same one of their own option's targets.
- What a shortened choice leaves out takes no position, so "the third ally" of full wording may be "the second ally" in compact. A shared target isn't called "it" or "them" if it's also some option's last target.
- A sentence that begins with "Otherwise" happens just when the one before it doesn't, and has only effects or a choice. The one before needs conditions, or else "you may" or a cost, and is refused with neither or both. The comma may be left out.
- "If you don't," and "If you do not," mean "Otherwise" after "you may" or a cost, and house wording says "If you don't," there. They need their comma, and are refused after conditions.
- A target that a branch chooses is out of reach outside it, unless its sentence's own condition asks about it. "This" and places aren't chosen, so they're always in reach.
- A target out of reach still fits pronouns and phrases, and keeps its position. If everything that one fits is out of reach, it's refused as unreadable, and doesn't fall back to a trigger's "this".
- A game's own terms come first. A verb that begins with "either" or "otherwise" is read as that verb, and a label "Choose one" as that label.
- A cost with a colon is refused in any sentence but the first of its line, with or without a trigger, since it may be meant as a new ability. It's also refused after a "then" in its own sentence, or before another sentence, even an "otherwise", since games differ on what it pays for.
- The comma after a trigger may be left out, unless the trigger could then end in two places, as it could in a game with the events "attacks" and "attacks you".
- A vocabulary is refused if a label could also be read as a cost, as "Rest:" could beside a verb "rest" that takes no target.
- A condition at the end of a sentence is refused after a cost or several effects. A trigger there is refused after several effects, or any cost or condition, since it may only be meant to delay the last effect. "You may" alone is fine.
- For "other", two nouns are the same if either is written as the other, so "a friendly unit" shares one with "another ally" and "another unit", but not with "another enemy unit". A trigger has the nouns of its subject and its event. An event says "other" of the next noun in its words. Conditions aren't moved if one asks about a target that their effect chooses.
- "If you have two cards" means two or more. A condition that always holds, or never does, is refused.
- "Unless" is refused with any condition on a group's state, even one with "not". It's accepted for one thing, one person or a count. An amount of a mass noun is one thing, even if it's written as "3 coins".
- "Target ally" is the same as "an ally". "This card" always means the card that the text is on.
- A pronoun means a trigger's "this" only when nothing else fits. Anywhere else, "this" counts like any other target, as it does once an earlier "it" has meant it.
- "It" is refused if it would fall back to a trigger's "this" past a group or a person that its verb could take, or its adjective describe. A target that comes before it in the same verb doesn't count, as in "swap two enemies with it". Once "this" is a target too, "it" isn't falling back, and means this card.
- What a condition counts isn't a target, and takes no position. "It" or "them" is refused if it could mean that.
- A phrase without a position, such as "that ally", "the wounded ally" or "those allies", is refused if a count of its noun agrees with it, and stands between it and the words that chose its target. Adjectives make no difference, and "a friendly unit" counts units as well as allies. House wording then says "the first ally" or "the first group of allies".
- A count of one, or of a mass noun, agrees with a singular or a plural, a larger count only with a plural, and a count of none with neither. "Unless you control an ally" is a count of none.
- A noun in an event's name, or in the synonym that was written, is like what a condition counts. The name's nouns count after a label or a synonym too. They stand after the trigger's subject and before every other target, even if the trigger is written last.
- Such a noun has the number that its words would have in a count, as in "no enemies" or "one of your allies". If they give none, it's a count of one in the singular, and a larger count in the plural. "It" never falls back to "this" past one that its verb could take, whatever its number, and even if it's a person.
- "It" or "them" is never another target of the same verb. One that comes before it is ruled out, as in "swap an enemy with it". If it would mean one that comes after, as in "swap it with that enemy", it's refused.
- "It" or "that enemy" is refused if it could mean each one of an earlier "each enemy" or "every enemy", even across sentences. After "all enemies" it can't mean that.
- "Them" or "those allies" is refused if it could mean several targets together, as after "heal an ally and ready two other allies", even across sentences. "The first group of allies" means just the two. A plural only leaves out a target that it could cover if no effect named that one, and the trigger, condition or cost that did came before the group. So in "exhaust this to move two allies, then heal them" it means the two allies.
- "That unit" finds each unit, and anything else that the text has called one, such as "an enemy unit" or "a unit in reserve", if its verb can take that. Nouns aren't kinds of each other, and it never means "this unit".
- A place counts as a noun if its name, its short form or any synonym calls it one, as "the top card of your deck" is called a card, whichever of them was written. It still fits pronouns and phrases, and keeps its position. Its reading says "the first card" or the like, which is refused in turn, or keeps "it" if the text hasn't called it by a noun.
- Positions are counted as the text is written, so a trigger at the end of its sentence is counted last.
- "The first ally" is refused if a group of allies comes before the one that it would mean. "The first single ally" leaves groups out, so no noun or adjective may begin with "single".
- "The wounded ally" finds a target that was chosen as a wounded one, or that a condition has needed to be wounded, as the "otherwise" after "unless it is wounded" does. Verbs don't give adjectives, so "exhaust an ally" doesn't make it "the exhausted ally".
- A sentence needs an adjective from its condition on, and "If you do," goes on with that sentence. Afterward the target still fits the adjective and keeps its position by it, so a phrase that fits a second target too is ambiguous.
- If "gold" is "coin" for short, compact wording still says "that gold", since "that coin" would be just one.
- "Draw 2 card" and "draw 0 cards" are refused as likely slips.
- An adjective's `describes` list limits what can be said to be, say, wounded in a condition. Before a noun, any adjective is accepted.
- The room on a card is a number of lines and of fixed-width columns, so a proportional font needs a cautious number of columns.
- One card has one style, and never mixes full and compact wording.
- Only the first problem in a card's text is reported, so a reading's text may still have a later one. An event at the end of its sentence is read first.
- A record that's built by hand has to be one that parsing could return: ids count from 1, adjectives are in the vocabulary's order, and two plain clauses in a row are joined.
