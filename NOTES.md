# Notes

## Open questions
- **Does trim that's lying on a table count as used?** The brief records only draws, hand-backs and
  finished costumes, so here it does, until it's handed back. In the middle of a batch the pace
  therefore looks higher, and the suggested amount lower, than they'll turn out to be. That errs on
  the safe side. The screens also show what tables have drawn since they last finished a costume,
  and the best case, in which all of that counts as remaining.
- **May the designer record for a table, or correct its entries?** Only by being named as one of its
  leaders, which shows on the table's page.
- **What about a second costume, or next year's?** A server holds one prototype. Another one needs
  its own data folder.

## Rules that must always hold
Who may see and do what:
- Only people who were invited can sign in, and a visitor sees nothing of the workroom.
- Everyone who is signed in sees the prototype, the forecast, the tables and the ledger. Only
  designers and admins see email addresses.
- A **leader** records draws, hand-backs and finished costumes only for their own tables.
- Only a **designer** changes the costume, its trims, their supply, the tables and who leads them.
  Designers also invite leaders.
- An **admin** can do what a designer can, and gives out roles.

The store:
- Nobody draws more than the store has, so two tables can't both draw the last of a trim.
- A table never hands back more of a trim than it has drawn.
- The tables never finish more costumes than are to be made.
- Every total is the sum of the ledger's entries that haven't been struck out.
- An entry is never changed or removed, and it bears the name of whoever made it. A mistake is
  struck out, by someone who could have recorded it, and stays on show.

The forecast:
- The suggested amount is rounded down, so giving it to every remaining costume never needs more
  than the store has.
- The costume at which a trim runs out is the first that can't have all of it, at the real pace.
- Buying what the shopping list says is enough to reach the last costume at that pace.

## Other rules
- Pieces and grams are whole numbers, and meters go to the centimeter. A trim's unit can't change.
- The real pace is all that was drawn and not handed back, divided by the costumes finished. Until a
  costume is finished and some of the trim is used, the prototype's amount stands in for it.
- No two trims have the same name. A trim is never deleted: the designer drops it from the costume,
  which takes it out of the forecast and frees its name. It can then be handed back, but not drawn.
- No two tables have the same name. A table may have several leaders, and a person may lead several.
- A table that's in the ledger can't be removed, and the number of copies can't go below the number
  that are finished.
- A leader's slip may have several trims. If one line is refused, none of it is saved.
- A trim "only just lasts" if it has less than a twentieth to spare.
- A table is told to use the prototype's amount, or the suggested amount if that's less.
- An entry can't be struck out if the store, or its table, would then have less than nothing.
- People can change their own name, and the ledger then shows the new one on all their entries.
