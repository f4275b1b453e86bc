# Reviews
Each review describes the commit that it names. Of their bugs, three are still open: the first review's 5, and the second's 2 and 3.

## 2027-01-09, at af0b0eb
I called the built library from Go, with over 100 hand-written cards and 240,000 generated ones. Half of those were in the sample game, and half in a larger one with overlapping nouns, optional prepositions and odd places. Each of the 64,000 that were accepted could be written in both styles, and none panicked. I found nothing wrong with shortened choices. These were fine too: 16 goroutines on one vocabulary, tiny memory limits, extreme boxes and numbers, invalid UTF-8, 8,000 terms, and cards of 800 options or 2,400 sentences (under 0.2 s).

### Bugs, worst first
The first four are accepted without warning, and print a card that plays differently.

1. **"If you do" with its verb repeated makes the player pay twice.** This is in the sample game.
   - Input: "You may discard a card. If you do discard a card, draw two cards."
   - Right: "You may discard a card to draw two cards", or a refusal, as "If you don't discard a card, …" gets. The designer asks for one discard.
   - Got: "You may discard a card to discard a card, then draw two cards." Likewise, "You may pay 1 gold. If you do pay 1 gold, draw a card" becomes "You may pay 1 gold to pay 1 gold, then draw a card."

2. **"It" passes over a thing that the trigger's event names, and turns the effect on its own card.** Add the event `{"name": "attacks an enemy", "subjects": ["this", "ally"]}` to the sample game, which still loads.
   - Input: "When this attacks an enemy, destroy it."
   - Right: the enemy is destroyed, or the text or the vocabulary is refused. A pronoun is never guessed, and only means a trigger's "this" when nothing else fits (NOTES.md).
   - Got: "When this attacks an enemy, destroy this."
   - House wording makes a clear card unclear, too. "When an ally attacks an enemy, exhaust that ally" has the compact wording "When an ally attacks an enemy, exhaust it."

3. **A pronoun for "the top card of your deck" is printed as the next card.** Add the place `{"name": "the top card of your deck"}`, which src/vocabulary.tests uses too, to the sample game, and to the `objects` of "discard" and "return".
   - Input: "Discard the top card of your deck, then return it to your hand", or the same with "that card".
   - Right: wording that returns the card that was discarded, or a refusal.
   - Got: "Discard the top card of your deck, then return the top card of your deck to your hand." That takes two cards off the deck, and the two texts have one record.

4. **Moving a condition to the front changes what "other" means.** This is in the sample game.
   - Input: "Destroy an ally unless you control another ally."
   - Right: wording in which "another" still follows the ally that it sets aside, or a refusal. As written, a lone ally is destroyed.
   - Got: "If you control no other allies, destroy an ally." There "other" can only mean other than this card, so a lone ally that isn't this card is safe. No document says what "other" is measured from.

5. **An accepted card can't be written, in a game with the label "Choose one".** It's rare, and fails with an error. Change the sample game's label "Dawn" to "Choose one", as src/choices.tests does.
   - Input: "You choose one: draw a card and pass; or pass."
   - Right: both wordings read back (rule 3), or the text or the vocabulary is refused.
   - Got: `Parse` accepts it, and `Write` fails in both styles with "invalid record: its wording … can't be read back".

### For the owner to decide
These follow NOTES.md, but could hurt.
- **A slip of "it" still reaches this card through a cost.** "Exhaust this: Choose an opponent, then deal 1 damage to it" prints "… deal 1 damage to this". After "When this enters," in place of the cost, it's refused as a likely slip. "When an ally enters, choose two enemies, then deal 1 damage to it" likewise damages the ally.
- **A comma after a cost makes it an option.** "Pay 1 gold, draw a card or gain 1 VP" prints as a choice of three, "Pay 1 gold, draw a card, or gain a victory point", though it may mean paying for a choice of two.
- **An ambiguity may advise words that are then refused.** "Choose an ally. Heal an enemy or move it" offers "that enemy", which is out of reach, and doesn't say so.

The two kinds of choice that stay spelled out (top of NOTES.md) behave as it says. They only cost room.

## 2027-01-09, at a9e9bf5
I looked where the review above didn't, again from Go. The code is the same, so its five bugs are still open. Besides about 80 hand-written cards, I tried these, and found nothing wrong:
- **Stored records.** I built five earlier versions and this one, and had them parse generated cards. Today's library wrote all 445,000 records in both styles. On 400,000 texts, many with choices, it accepts the same ones as before shortened choices, with the same records and full wording.
- **Readings.** For 14,900 ambiguous texts, I parsed each reading's text again. None was still ambiguous at that place, and no two gave one record.
- **Damaged records.** Each of 330,000 was refused with a `RecordError`, or written so that it read back exactly.
- **Other games.** In 26,000 generated vocabularies with overlapping terms, all 523,000 accepted cards could be written in both styles.
- **Memory and time.** Memory stayed level over 18,000 loads and 135,000 other calls. Time grew with the square of a line's length, as README.md says, and an ambiguity with 2,000 readings took 1.4 s.

### Bugs, worst first
The first two are accepted without warning, and print a card that plays differently.

1. **"Each target enemy" loses "target", and hits every enemy.** This is in the sample game.
   - Input: "Choose up to two enemies. Deal 2 damage to each target enemy."
   - Right: "… deal 2 damage to those enemies", or a refusal, as "the target ally" gets. The designer limits the damage to the chosen enemies, and no part of a text may be skipped (rule 6). NOTES.md only says that "target ally" is "an ally".
   - Got: "Choose up to two enemies, then deal 2 damage to each enemy", with the same record as if "target" weren't there. Likewise, "Exhaust two target enemies, then destroy all target enemies" becomes "Exhaust two enemies, then destroy each enemy."

2. **A place written like "the deck" takes over the phrase that points back at "a deck".** In the sample game, add the noun `{"name": "deck", "plural": "decks"}`, and put it in the `objects` of "search" and "shuffle". Give "your deck" the synonym "the deck". It still loads.
   - Input: "Search a deck, then shuffle the deck."
   - Right: "… shuffle that deck", as it is without the synonym, or both readings, or a refusal of the vocabulary. README.md lists "the *ally*" as an earlier target, and says that terms that could be confused are refused on loading. NOTES.md's "A game's own terms come first" only gives verbs and a label.
   - Got: "Search a deck, then shuffle your deck." A player who searches an opponent's deck shuffles their own.
   - It needs no synonym. With a noun "discard pile" beside the sample's place, "Choose a discard pile, then shuffle the discard pile" records the place, and is compactly "Choose 1 discard pile; shuffle discards."

3. **A label is accepted for an event that can't happen to this card, and the card then can't be printed.** Add the event `{"name": "is drawn", "label": "Drawn", "subjects": ["card"]}` to the sample game, which still loads. It fails with an error.
   - Input: "Drawn: Gain 1 gold."
   - Right: both wordings read back (rule 3), or the vocabulary or the text is refused, as "When this is drawn, gain 1 gold" is.
   - Got: `Parse` accepts it, and compact wording works. Full wording fails, and so does `Fit`, with a `RecordError`: "its wording, "When this is drawn, gain 1 gold.", can't be read back". That error is meant for a record that `Parse` couldn't have returned.

### For the owner to decide
These follow README.md or NOTES.md, but could hurt. All are accepted without warning.
- **"It" becomes this card when its verb can't take the target just before it.** "When this enters, destroy an enemy, then return it to your hand" prints "… then return this to your hand", as the sample's "return" doesn't list enemies. One noun missing from a verb's list is enough.
- **"It" becomes this card in the "otherwise" of "unless you control …".** "When this enters, draw a card unless you control a wounded ally. Otherwise, heal it" prints "Otherwise, heal this", though that branch runs just when there's a wounded ally. The same card written with "if you control a wounded ally, heal it" is refused.
- **"To" is always a cost, even where it says who acts.** "Choose an opponent to discard a card" is compactly "Choose 1 opponent → discard 1 card", which tells the player to discard. Its full wording is unchanged, so the designer may not notice.
- **One coin becomes the whole amount.** "Gain 3 coins, then pay the first coin", or "that coin", prints "… pay that gold". With an adjective "cursed" for gold, "Pay each coin if it is cursed" prints "Pay all gold if that gold is cursed", though "Destroy each item if it is cursed" is refused.
- **`cardproof` doesn't show where an ability ends.** In 30 columns, "When this enters, draw a card. You may heal an ally." prints the same two lines whether it's one ability or two. README.md's Go example prints paragraphs the same way.
