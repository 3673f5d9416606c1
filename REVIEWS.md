# Reviews

## 2027-01-09, at 054d534
I found one minor bug, and no lost data, panic, wrong total or way into another's table. The larger risks are six gaps, where the app follows its written rules and still misleads.

### What I tried
- 200 random seasons on the built server, against a model of my own of NOTES.md, with batches, corrections, strike-outs, new amounts and dropped trims. The server agreed after every step, and so did 736 trim screens in Chromium, up to 100,000 copies.
- Twelve tables racing for the last piece, corrections racing strike-outs, kills in mid-write, and data saved by the first release.
- A visitor, another table's leader, a disabled leader, and invitations to a taken address or a higher role.
- On the page: double clicks, lost and late replies, reloading a half-typed slip, rows that move under a dialog, two people editing one trim, odd numbers and dates, a Brazilian browser and a phone's width.
- 61 trims and 65,000 entries, with eleven batches open. The slowest screen opened in 2 seconds.

### Bug
**Two dropped trims with one name can't be told apart (minor).**
- *Input:* Window draws 100 Plumes. The designer drops them, and adds another Plumes of the same kind, color and unit. Window draws 100 of those, and the designer drops them too.
- *Right answer:* Ana can tell which one she's handing back. README.md says that "people or trims with one name can be told apart".
- *What it did:* the hand-back slip has two lines that both read "Plumes (dropped) 100 pcs drawn and kept". The ledger's filter offers "Plumes (dropped)" twice, and both draws read "100 pcs of Plumes (dropped)".

### Gaps, for the owner to decide
README.md or NOTES.md allows each of these, so I don't count them as bugs. I saw them all, and the worst is first. There are 100 copies, with 10 Plumes on the prototype and 1,050 in the store unless it says otherwise.

1. **Should the suggested amount hold for a batch that draws as it goes?** SPEC.md says that it never needs more than remains, and NOTES.md leaves this case out. There are 600 Plumes. Window starts a batch of 100, draws 500, and uses them all on 50 costumes. Only 100 remain, which is 2 each. The app says "each can have 6 pcs, which leaves none over", and that needs 300. With a batch of 20, 100 drawn and 10 finished, it says 6, which needs 540 of the 500.
2. **Should leftovers from before a new amount be able to hide a shortage?** Both cases say "Yes, everything will last", with no warning. README.md warns only of handing back from a batch that was open at the change.
   - Window's batch of 20 draws 300, finishes and closes. The amount changes to 15, and Window hands back its 100 left over. Its next batch draws 150, finishes 10 and closes. The pace shows as 5. It's really 15, and they run out at costume 77.
   - Window's batch draws 200, the amount changes to 12, and Window closes it with none finished. Its next batch draws the other 40, finishes 20 and closes. The pace shows as 2. It's really 12, and they run out at costume 88.
3. **Should a long batch that's wasting trim get a warning?** Window starts a batch of 100, draws 900, and uses them all on 60 costumes. The app says "Yes, everything will last", with "+300 pcs in batches". Once the batch is closed, they run out at costume 71, with 450 to buy.
4. **Should costumes count at a table that has drawn none of the trim?** There are 400 Plumes. Door draws 10 and finishes 1, and then Window records 20 that it made before it joined. The verdict is "Lasts", at 0.5 each, and they really run out at costume 61. README.md's case of a struck-out draw does the same, at 0.9 each.
5. **Should starting a batch hide the trim that's already on the table?** Window's batch of 20 draws 200 and finishes 5, and the verdict is "Lasts". It closes that and starts a batch of 15, as README.md advises when a trim is added. The app then says that they run out at costume 27, and to buy 2,950. It shows no best case, and "Fill in the amounts" gives 120 more, though the table has the 150 that it needs.
6. **Should a name that only looks like another be refused?** Beto is "Beto Silva", and Ana renames herself the same with two spaces in the middle. That's accepted, and the ledger shows "Beto Silva" on all her entries. "Beto" with a zero-width space or a soft hyphen is accepted too. A doubled space also gives two trims that both show as "Gold stones".
