# Notes

## Open questions about the spec
- **Does "if you control a friendly unit" count units?** For now it does, as "that unit" would find a target that was called so. So "When a unit attacks, if you control a friendly unit, heal that unit" is refused. It could be accepted, as it is with "an ally".
- **Is an amount of a mass noun a group?** For now "3 gold" is one thing, even if it's written as "3 coins", so "unless they are cursed" is accepted of it. It could be refused, as it is of "two allies".
- **Should "it" be refused as a slip once "this" is a target too?** For now only the fallback to a trigger is, so in "When this enters, heal it, choose two enemies, then deal 1 damage to it" this card takes the damage. It does after "exhaust this" as well.

## Rules that must always hold
1. A pronoun is never guessed. If it could mean two earlier targets, I'm shown every reading.
2. A pronoun that can mean only one earlier target is taken to mean that one.
3. Full and compact wording both read back as the record that they were written from, including a record that an earlier version stored.
4. No cost, condition or other word is dropped to make a card fit. Text that won't fit is refused.
5. Text that's accepted for a card stays inside its box, and is compact only if the full wording won't fit.
6. Text that isn't understood is refused, and I'm shown where. No part of it is skipped.
7. These are always refused, with their place and how to reword them, and house wording never prints them. The other rules give the details.
   - A cost with a colon, after the first sentence of its line.
   - "It" that falls back to a trigger's "this" past a group or a person.
   - A trigger at the end of a sentence that has a cost or a condition.
   - "That ally", or another phrase without a position, that reaches back past a count of allies.
   - "Unless" with a condition on a group's state.

## Other rules
- A condition, a cost or "you may" covers the rest of its sentence, and no more. After "then", it starts a new sentence, and is refused if the sentence already has one.
- Everything that "and" or a comma joins before "to" is a cost. Between effects, "and" means "then".
- A cost with a colon is refused in any sentence but the first of its line, with or without a trigger, since it may be meant as a new ability. It's also refused after a "then" in its own sentence, or before another sentence, since games differ on what it pays for.
- The comma after a trigger may be left out, unless the trigger could then end in two places, as it could in a game with the events "attacks" and "attacks you".
- A vocabulary is refused if a label could also be read as a cost, as "Rest:" could beside a verb "rest" that takes no target.
- A condition at the end of a sentence is refused after a cost or several effects. A trigger there is refused after several effects, or any cost or condition, since it may only be meant to delay the last effect. "You may" alone is fine.
- "If you have two cards" means two or more. A condition that always holds, or never does, is refused.
- "Unless" is refused with any condition on a group's state, even one with "not". It's accepted for one thing, one person or a count.
- "Target ally" is the same as "an ally". "This card" always means the card that the text is on.
- A pronoun means a trigger's "this" only when nothing else fits. Anywhere else, "this" counts like any other target, as it does once an earlier "it" has meant it.
- "It" is refused if it would fall back to a trigger's "this" past a group or a person that its verb could take, or its adjective describe. A target that comes before it in the same verb doesn't count, as in "swap two enemies with it".
- What a condition counts isn't a target, and takes no position. "It" or "them" is refused if it could mean that.
- A phrase without a position, such as "that ally", "the wounded ally" or "those allies", is refused if a count of its noun agrees with it, and stands between it and the words that chose its target. Adjectives make no difference. House wording then says "the first ally" or "the first group of allies".
- A count of one, or of a mass noun, agrees with a singular or a plural, a larger count only with a plural, and a count of none with neither. "Unless you control an ally" is a count of none.
- "It" or "them" is never another target of the same verb. One that comes before it is ruled out, as in "swap an enemy with it". If it would mean one that comes after, as in "swap it with that enemy", it's refused.
- "It" or "that enemy" is refused if it could mean each one of an earlier "each enemy" or "every enemy", even across sentences. After "all enemies" it can't mean that.
- "Them" or "those allies" is refused if it could mean several targets together, as after "heal an ally and ready two other allies", even across sentences. "The first group of allies" means just the two. A plural only leaves out a target that it could cover if no effect named that one, and the trigger, condition or cost that did came before the group. So in "exhaust this to move two allies, then heal them" it means the two allies.
- "That unit" finds each unit, and anything else that the text has called one, such as "an enemy unit" or "a unit in reserve", if its verb can take that. Nouns aren't kinds of each other, and it never means "this unit".
- Positions are counted as the text is written, so a trigger at the end of its sentence is counted last.
- "The first ally" is refused if a group of allies comes before the one that it would mean. "The first single ally" leaves groups out, so no noun or adjective may begin with "single".
- "The wounded ally" finds a target that was chosen as a wounded one, or that a condition has needed to be wounded. Verbs don't give adjectives, so "exhaust an ally" doesn't make it "the exhausted ally".
- If "gold" is "coin" for short, compact wording still says "that gold", since "that coin" would be just one.
- "Draw 2 card" and "draw 0 cards" are refused as likely slips.
- An adjective's `describes` list limits what can be said to be, say, wounded in a condition. Before a noun, any adjective is accepted.
- The room on a card is a number of lines and of fixed-width columns, so a proportional font needs a cautious number of columns.
- One card has one style, and never mixes full and compact wording.
- Only the first problem in a card's text is reported, so a reading's text may still have a later one. An event at the end of its sentence is read first.
- A record that's built by hand has to be one that parsing could return: ids count from 1, adjectives are in the vocabulary's order, and two plain clauses in a row are joined.
