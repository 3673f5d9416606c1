# Reviews

## 2027-01-09, at 054d534
I found one minor bug, and no lost data, panic, wrong total or way into another's table. The larger risks are six gaps, where the app follows its written rules and still misleads.

### What I tried
- 200 random seasons on the built server, against a model of my own of NOTES.md, with batches, corrections, strike-outs, new amounts and dropped trims. The server agreed after every step, and so did 736 trim screens in Chromium, up to 100,000 copies.
- Twelve tables racing for the last piece, corrections racing strike-outs, kills in mid-write, and data saved by the first release.
- A visitor, another table's leader, a disabled leader, and invitations to a taken address or a higher role.
- On the page: double clicks, lost and late replies, reloading a half-typed slip, rows that move under a dialog, two people editing one trim, odd numbers and dates, a Brazilian browser and a phone's width.
- 61 trims and 65,000 entries, with eleven batches open. The slowest screen opened in 2 seconds.

### Bug
**Two dropped trims with one name can't be told apart (minor).**
- *Input:* Window draws 100 Plumes. The designer drops them, and adds another Plumes of the same kind, color and unit. Window draws 100 of those, and the designer drops them too.
- *Right answer:* Ana can tell which one she's handing back. README.md says that "people or trims with one name can be told apart".
- *What it did:* the hand-back slip has two lines that both read "Plumes (dropped) 100 pcs drawn and kept". The ledger's filter offers "Plumes (dropped)" twice, and both draws read "100 pcs of Plumes (dropped)".

### Gaps, for the owner to decide
README.md or NOTES.md allows each of these, so I don't count them as bugs. I saw them all, and the worst is first. There are 100 copies, with 10 Plumes on the prototype and 1,050 in the store unless it says otherwise.

1. **Should the suggested amount hold for a batch that draws as it goes?** SPEC.md says that it never needs more than remains, and NOTES.md leaves this case out. There are 600 Plumes. Window starts a batch of 100, draws 500, and uses them all on 50 costumes. Only 100 remain, which is 2 each. The app says "each can have 6 pcs, which leaves none over", and that needs 300. With a batch of 20, 100 drawn and 10 finished, it says 6, which needs 540 of the 500.
2. **Should leftovers from before a new amount be able to hide a shortage?** Both cases say "Yes, everything will last", with no warning. README.md warns only of handing back from a batch that was open at the change.
   - Window's batch of 20 draws 300, finishes and closes. The amount changes to 15, and Window hands back its 100 left over. Its next batch draws 150, finishes 10 and closes. The pace shows as 5. It's really 15, and they run out at costume 77.
   - Window's batch draws 200, the amount changes to 12, and Window closes it with none finished. Its next batch draws the other 40, finishes 20 and closes. The pace shows as 2. It's really 12, and they run out at costume 88.
3. **Should a long batch that's wasting trim get a warning?** Window starts a batch of 100, draws 900, and uses them all on 60 costumes. The app says "Yes, everything will last", with "+300 pcs in batches". Once the batch is closed, they run out at costume 71, with 450 to buy.
4. **Should costumes count at a table that has drawn none of the trim?** There are 400 Plumes. Door draws 10 and finishes 1, and then Window records 20 that it made before it joined. The verdict is "Lasts", at 0.5 each, and they really run out at costume 61. README.md's case of a struck-out draw does the same, at 0.9 each.
5. **Should starting a batch hide the trim that's already on the table?** Window's batch of 20 draws 200 and finishes 5, and the verdict is "Lasts". It closes that and starts a batch of 15, as README.md advises when a trim is added. The app then says that they run out at costume 27, and to buy 2,950. It shows no best case, and "Fill in the amounts" gives 120 more, though the table has the 150 that it needs.
6. **Should a name that only looks like another be refused?** Beto is "Beto Silva", and Ana renames herself the same with two spaces in the middle. That's accepted, and the ledger shows "Beto Silva" on all her entries. "Beto" with a zero-width space or a soft hyphen is accepted too. A doubled space also gives two trims that both show as "Gold stones".

## 2027-01-09, at f941c18
A second look, where the first didn't. I found four minor bugs, all in what the screens show, and no lost data, panic, wrong total or way into another's table. There are also four more gaps.

### What I tried
- Mail, through a relay that refuses, defers, hangs or is down over a restart. An invitation from its link to a first draw, over plain HTTP on a local network.
- Two admins demoting each other at once, other values of ADMIN_EMAIL, odd addresses, and a disabled person's invitation.
- Each data file cut short, damaged or missing, the folder through a link, and two servers on one folder.
- In Chromium: a shared tablet, a session that ends or a leader who is taken off in mid-slip, a refusal that comes after a change of tab, "Fill in the amounts" while the trims change, and two leaders resizing one batch. Also 21 ways to write a number in English and Portuguese, far time zones, odd ledger addresses, long names at five widths, and the shopping list as a PDF.
- 22 screens open on 31,000 entries, while 20 tables recorded at once. The forecast followed within a third of a second, and caught up after a restart.
- I couldn't try the Dockerfile or out/backup, since `stet deploy docker` needs a tool that isn't on this machine.

### Bugs
There are 100 copies, with 10 Plumes on the prototype and 1,050 in the store, unless it says otherwise.

**1. Two people with one name can't be told apart in the ledger (minor).**
- *Input:* The designer invites a second Ana, as NOTES.md allows, and both lead Window. One draws 11 Plumes, and the other 12.
- *Right answer:* The designer can tell who drew which. README.md says that "people or trims with one name can be told apart".
- *What it did:* The ledger says "Ana" for both, even to the designer. The table's screen says "Led by Ana, Ana", and "Drawn by Ana" twice. A second ADMIN_EMAIL likewise makes a second "Admin".

**2. The advice contradicts itself when the pace is just above the prototype's amount (minor).**
- *Input:* There are 500 copies and 5,010 Plumes. Window draws 1,004 and finishes 100.
- *Right answer:* At 10 each, the other 400 need 4,000 of the 4,006, so there's nothing to buy. It's at 10.04 each that 10 more are needed, and the screen should show that difference.
- *What it did:* The trim's screen says "each can have 10 pcs, which leaves 6 pcs over", and then "To go on at 10 pcs each, buy 10 pcs more". The shopping list has "Buy 10 pcs at 10 pcs each" beside "Nothing at 10 pcs each". The forecast says "Runs out at costume 500", with a real pace of "10 pcs" and no percentage.

**3. Two more texts speak of a batch where there's none (minor).**
- *Input:* Nobody ever starts a batch. Window draws 100, finishes 10 and draws 50.
- *Right answer:* The 50 are on a table. The ticket had two labels reworded for this same reason.
- *What it did:* The trim's screen says "Another 50 pcs went to batches that aren't finished". The forecast calls its figures cautious "until those batches are finished". There's no batch to finish or close.

**4. Long text pushes controls off the screen (cosmetic).**
- *Input:* A delivery's note is a supplier's link of 120 characters. Or Ana's table has a name of 56 characters. Both are within the limits.
- *Right answer:* The text wraps, and the rest of the screen stays in view.
- *What it did:* In a window 1,280 wide, every "Correct" and "Strike out" on that page of the ledger is out of sight until it's scrolled sideways. At 800 wide, a link of 60 characters does that. On a phone 360 wide, "Record for …" makes the whole forecast scroll sideways.

### Gaps, for the owner to decide
No written rule forbids these. I saw them all, and the worst is first.

1. **Should a strike-out be possible to undo?** One by mistake brings back the ticket's own problem. In its case 1, Ana corrects the 24 to 420 by a slip, and strikes out that correction to take it back. The 24 stays struck out too, and neither can be corrected. She records the 240 again, and it goes in the open batch. The forecast says "Yes, everything will last" and "Only just lasts", when they run out at costume 88.
2. **Should "Drop" ask first?** It's one click, beside "Edit". Window draws 200, the designer drops Plumes by mistake, and Window records 20 finished before they're restored. It then draws 200 and finishes 20 more. Every costume took 10, but the pace is 20, and the app says that they run out at costume 73, and to buy 550. None are needed.
3. **Should a trim that ran out be said to have lasted?** There are 500 Plumes. Window draws them all and finishes 50, and they rightly "run out at costume 51". It finishes the other 50 without any. The app then says "The sequins lasted!", and Plumes are marked "Lasted".
4. **Should the ledger's search find an amount?** Someone who is looking for a mistyped draw would try it. With rows that read "240 pcs of Plumes" and "Correction of 24 pcs", a search for "240", "24" or "correction" finds nothing. The screen doesn't say that it searches only names and notes.
