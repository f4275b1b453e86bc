# Notes

## Rules that must always hold
1. A pronoun is never guessed. If it could mean two earlier targets, and either is in reach, I'm shown every reading.
2. A pronoun that can mean only one earlier target is taken to mean that one, if it's in reach and rule 7 doesn't refuse it.
3. Full and compact wording both read back as the record that they were written from, with every option and "otherwise" in its place. That includes a record that an earlier version stored.
4. No cost, condition, option or other word is dropped to make a card fit. Text that won't fit is refused.
5. Text that's accepted for a card stays inside its box, and is compact only if the full wording won't fit.
6. Text that isn't understood is refused, and I'm shown where. No part of it is skipped.
7. These are always refused, with their place and how to reword them, and house wording never prints them. README.md and the rules below give the details.
   - A cost with a colon, after the first sentence of its line.
   - "It" that falls back to a trigger's "this" past a group or a person.
   - A trigger at the end of a sentence that has a cost or a condition.
   - "That ally", or another phrase without a position, that reaches back past a count of allies.
   - "Unless" with a condition on a group's state.
   - A pronoun or a phrase that could mean what the trigger's event names, and "it" that falls back to "this" past that.
   - "If you do" without its comma.
   - "Target" after "each", "every" or "all", with or without "other".
   - A pronoun or a phrase that would mean a place that counts as a noun.
   - A condition or a trigger at the end that house wording would move to the front, if it and the effect both choose or count a noun, and either says "other" or "another" of that.
   - A phrase that would pick a target by an adjective that only a condition gave it, outside a sentence that needs that to hold.
8. No accepted card, and no house wording, points at a target from outside the branch that chose it.

## Other rules
These add to what SPEC.md and README.md say.

### Sentences, costs and triggers
- A condition, a cost or "you may" covers the rest of its sentence, and no more. After "then", it starts a new sentence, and is refused if the sentence already has one. So "Pass, then you may draw a card or gain 1 gold" is two sentences, and doesn't mix "or" with "then".
- Everything that "and" or a comma joins before "to" is a cost. Between effects, "and" means "then".
- A cost with a colon is refused after a "then" in its own sentence, and before or after any other sentence of its line, even an "otherwise", since games differ on what it pays for. The colon of "Choose one:" isn't a cost's, so it may be in any sentence. A vocabulary is refused if a label could be read as a cost, as "Rest:" could beside a verb "rest" that takes no target.
- A condition or a trigger at the end of a sentence may follow "you may", but not a choice.
- The comma after a trigger may be left out, unless the trigger could then end in two places, as it could in a game with the events "attacks" and "attacks you".
- A game's own terms come first. A verb that begins with "either" or "otherwise" is read as that verb, and a label "Choose one" as that label.

### Conditions
- "If you have two cards" means two or more. A condition that always holds, or never does, is refused.
- "Unless" is refused before a group's state even with "not". It's accepted for one thing, one person or a count. An amount of a mass noun is one thing, even if it's written as "3 coins".
- An adjective's `describes` list limits what can be said to be, say, wounded in a condition. Before a noun, any adjective is accepted.
- For "other", two nouns are the same if either is written as the other, so "a friendly unit" shares one with "another ally" and "another unit", but not with "another enemy unit". A trigger has the nouns of its subject and its event. An event says "other" of the next noun in its words. Conditions aren't moved to the front if one asks about a target that their effect chooses.

### Choices and "otherwise"
- A choice has two or more options, in their written order. An option has no trigger, condition, "you may", cost or choice of its own.
- "Or" is refused beside "and" or "then" among a sentence's effects, unless they're inside an option after "Choose one:".
- A list of options may have a comma before any "or". Once it has had an "or", a comma alone is refused, as "A or B, C or D" may be two choices. "Either" only goes before the first verb. After "Choose one:", semicolons separate the options, with "or" before at least the last.
- An option that is only a target repeats the option before it, with that as its last target. What it repeats is chosen afresh, and "it" there is never one of those targets. They aren't written, so they take no position, and "the third ally" of full wording may be "the second ally" in compact. After "Choose one:", such an option is refused if the one before it has several effects, since it might repeat all of them or just the last.
- House wording says "A or B" or "A, B, or C" if each option is one effect, and else "choose one: A; B; or C", with ", then" inside an option in both styles.
- Compact wording shortens all of a choice or none of it. Options are alike if they have a last target, and the same verb, prepositions and targets before that. Two new targets are the same if their amount, "other", adjectives and noun are. So are two that each point back at the same one of their own option's targets. A shared target isn't called "it" or "them" if it's also some option's last target. Alike options stay spelled out in two cases, where the short form wouldn't read back:
  - A later option's last target is one that the same option has just chosen, as in "swap an ally with this or swap an ally with the second ally". The short form leaves out that ally, so no words can point at it.
  - The second of three or more options ends in a place whose compact name begins with "at". After the comma, that would be read as a trigger.
- A sentence that begins with "Otherwise" happens just when the one before it doesn't, and its comma may be left out. "If you don't," and "If you do not," mean the same after "you may" or a cost, where house wording says "If you don't,". They need their comma, and are refused after conditions.

### Targets and pronouns
- "Target ally" is the same as "an ally". "This card" always means the card that the text is on. "This" and places aren't chosen, so they're always in reach.
- "Draw 2 card" and "draw 0 cards" are refused as likely slips.
- A pronoun means a trigger's "this" only when nothing else fits. Even then, "it" is refused if it would pass over something that its verb could take, or its adjective describe: a group, a person, or anything that the event names. A target that comes before it in the same verb doesn't count, as in "swap two enemies with it". Anywhere else, "this" counts like any other target, as it does once an earlier "it" has meant it.
- "It" or "them" is refused if it would mean a later target of the same verb, as in "swap it with that enemy".
- "It" or "that enemy" is refused if it could mean each one of an earlier "each enemy" or "every enemy", even across sentences. After "all enemies" it can't mean that.
- "Them" or "those allies" is refused if it could mean several targets together, as after "heal an ally and ready two other allies", even across sentences. "The first group of allies" means just the two. A plural only leaves out a target that it could cover if no effect named that one, and the trigger, condition or cost that did came before the group. So in "exhaust this to move two allies, then heal them" it means the two allies.
- "That unit" finds each unit. It finds anything else that was called one, such as "an enemy unit" or "a unit in reserve", only if its verb can take that. It never means "this unit".
- Positions are counted as the text is written, so a trigger at the end of its sentence is counted last. "The first ally" is refused if a group of allies comes before the one that it would mean. "The first single ally" leaves groups out, so no noun or adjective may begin with "single".
- "The wounded ally" finds a target that was chosen as a wounded one, or that a condition has needed to be wounded, as the "otherwise" after "unless it is wounded" does. A sentence needs an adjective from its condition on, and "If you do," goes on with that sentence. Verbs don't give adjectives, so "exhaust an ally" doesn't make it "the exhausted ally".
- A place counts as a noun if its name, its short form or any synonym calls it one, whichever of them was written. It still fits pronouns and phrases, and keeps its position. Its reading says "the first card" or the like, or keeps "it" if the text hasn't called it by a noun.
- Where a place is named again without a noun or an adjective that the text had given it, a plural with that word doesn't cover it there, unless the text gives it a new one then or later. So if "the top card" is also "the top", "When the top card enters, discard the top, draw two cards, then discard those cards" means just the two.

### Counts
- A *count* is what a condition counts, or a noun in the trigger's event. It isn't a target, and takes no position. "It" or "them" is refused if it could mean one. A phrase without a position, such as "that ally", "the wounded ally" or "those allies", is refused if a count of its noun agrees with it, and stands between it and the words that chose its target. Adjectives make no difference, and "a friendly unit" counts units as well as allies.
- A count of one, or of a mass noun, agrees with a singular or a plural, a larger count only with a plural, and a count of none with neither. "Unless you control an ally" is a count of none. An event's noun that has no number is a count of one in the singular, and a larger count in the plural.
- The nouns in an event's name count after its label or a synonym too. An event's nouns stand after the trigger's subject and before every other target, even if the trigger is written last.

### Wording, fitting and records
- If "gold" is "coin" for short, compact wording still says "that gold", since "that coin" would be just one.
- The room on a card is a number of lines and of fixed-width columns, so a proportional font needs a cautious number of columns.
- One card has one style, and never mixes full and compact wording.
- Only the first problem in a card's text is reported, so a reading's text may still have a later one. An event at the end of its sentence is read first.
- A record that's built by hand has to be one that parsing could return: ids count from 1, adjectives are in the vocabulary's order, and two plain clauses in a row are joined.
