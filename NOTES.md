# Notes

## Open questions about the spec
- **Is the "this" of a trigger an earlier target?** If it were, the spec's own "When this enters, discard a card to move an ally, then heal it" would be ambiguous. So a pronoun means a trigger's "this" only when nothing else fits. Anywhere else, "this" counts like any other target.
- **How is the room on a card measured?** For now it's a number of lines and of fixed-width columns. A proportional font needs a cautious number of columns.
- **May one card mix full and compact wording?** For now it may not, since the spec asks for consistent wording.

## Rules that must always hold
1. A pronoun is never guessed. If it could mean two earlier targets, I'm shown every reading.
2. A pronoun that can mean only one earlier target is taken to mean that one.
3. Full and compact wording both read back as the record that they were written from.
4. No cost, condition or other word is dropped to make a card fit. Text that won't fit is refused.
5. Text that's accepted for a card stays inside its box, and is compact only if the full wording won't fit.
6. Text that isn't understood is refused, and I'm shown where. No part of it is skipped.
