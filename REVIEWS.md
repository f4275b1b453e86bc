# Reviews

## 2027-01-09, at af0b0eb
I called the built library from Go, with over 100 hand-written cards and 240,000 generated ones. Half of those were in the sample game, and half in a larger one with overlapping nouns, optional prepositions and odd places. Each of the 64,000 that were accepted could be written in both styles, and none panicked. I found nothing wrong with shortened choices. These were fine too: 16 goroutines on one vocabulary, tiny memory limits, extreme boxes and numbers, invalid UTF-8, 8,000 terms, and cards of 800 options or 2,400 sentences (under 0.2 s).

### Bugs, worst first
The first four are accepted without warning, and print a card that plays differently.

1. **"If you do" with its verb repeated makes the player pay twice.** This is in the sample game.
   - Input: "You may discard a card. If you do discard a card, draw two cards."
   - Right: "You may discard a card to draw two cards", or a refusal, as "If you don't discard a card, …" gets. The designer asks for one discard.
   - Got: "You may discard a card to discard a card, then draw two cards." Likewise, "You may pay 1 gold. If you do pay 1 gold, draw a card" becomes "You may pay 1 gold to pay 1 gold, then draw a card."

2. **"It" passes over a thing that the trigger's event names, and turns the effect on its own card.** Add the event `{"name": "attacks an enemy", "subjects": ["this", "ally"]}` to the sample game, which still loads.
   - Input: "When this attacks an enemy, destroy it."
   - Right: the enemy is destroyed, or the text or the vocabulary is refused. A pronoun is never guessed, and only means a trigger's "this" when nothing else fits (NOTES.md).
   - Got: "When this attacks an enemy, destroy this."
   - House wording makes a clear card unclear, too. "When an ally attacks an enemy, exhaust that ally" has the compact wording "When an ally attacks an enemy, exhaust it."

3. **A pronoun for "the top card of your deck" is printed as the next card.** Add the place `{"name": "the top card of your deck"}`, which src/vocabulary.tests uses too, to the sample game, and to the `objects` of "discard" and "return".
   - Input: "Discard the top card of your deck, then return it to your hand", or the same with "that card".
   - Right: wording that returns the card that was discarded, or a refusal.
   - Got: "Discard the top card of your deck, then return the top card of your deck to your hand." That takes two cards off the deck, and the two texts have one record.

4. **Moving a condition to the front changes what "other" means.** This is in the sample game.
   - Input: "Destroy an ally unless you control another ally."
   - Right: wording in which "another" still follows the ally that it sets aside, or a refusal. As written, a lone ally is destroyed.
   - Got: "If you control no other allies, destroy an ally." There "other" can only mean other than this card, so a lone ally that isn't this card is safe. No document says what "other" is measured from.

5. **An accepted card can't be written, in a game with the label "Choose one".** It's rare, and fails with an error. Change the sample game's label "Dawn" to "Choose one", as src/choices.tests does.
   - Input: "You choose one: draw a card and pass; or pass."
   - Right: both wordings read back (rule 3), or the text or the vocabulary is refused.
   - Got: `Parse` accepts it, and `Write` fails in both styles with "invalid record: its wording … can't be read back".

### For the owner to decide
These follow NOTES.md, but could hurt.
- **A slip of "it" still reaches this card through a cost.** "Exhaust this: Choose an opponent, then deal 1 damage to it" prints "… deal 1 damage to this". After "When this enters," in place of the cost, it's refused as a likely slip. "When an ally enters, choose two enemies, then deal 1 damage to it" likewise damages the ally.
- **A comma after a cost makes it an option.** "Pay 1 gold, draw a card or gain 1 VP" prints as a choice of three, "Pay 1 gold, draw a card, or gain a victory point", though it may mean paying for a choice of two.
- **An ambiguity may advise words that are then refused.** "Choose an ally. Heal an enemy or move it" offers "that enemy", which is out of reach, and doesn't say so.

The two kinds of choice that stay spelled out (top of NOTES.md) behave as it says. They only cost room.
