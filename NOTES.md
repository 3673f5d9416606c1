# Notes

## Open questions
1. **Should closing a batch also warn of trim beyond its need?** Today the question lists only what
   the batch *holds*, as the ticket says. If a batch of 10 draws 600 Plumes at 10 each, it names 100,
   though all 600 will count as used. Once those 10 are finished, nothing is asked, and the screen
   only says to hand back what's left over.
2. **Should the best case be held to the prototype's amount too?** Today only a verdict that a trim
   lasts gets that warning. Beside one that it runs out, the screens may still say that it would last
   counting what's on the tables, at a pace that's below the prototype's amount.

## Rules that must always hold
Who may see and do what:
- Only people who were invited can sign in, and a visitor sees nothing of the workroom.
- Everyone who is signed in sees the prototype, the forecast, the tables and the ledger. Only
  designers and admins see email addresses.
- A **leader** records draws, hand-backs and finished costumes, and starts, resizes and closes
  batches, only for their own tables. A designer does any of that, or corrects a table's entries,
  only as one of its leaders.
- Only a **designer** changes the costume, its trims, their supply, the tables and who leads them.
  Designers also invite leaders.
- An **admin** can do what a designer can, and gives out roles.
- Nobody changes their own name to one that someone else has.

The store:
- Nobody draws more than the store has, so two tables can't both draw the last of a trim.
- A table never hands back more of a trim than it has drawn.
- The tables never finish more costumes than are to be made.
- Every total is the sum of the ledger's entries that haven't been struck out.
- An entry is never changed or removed, and it bears the name of whoever made it. A mistake is
  struck out, by someone who could have recorded it, and stays on show.
- An entry that's accepted has the amount that was typed.
- Of two corrections of one entry, one at most is accepted.
- A dropped trim can't be drawn.
- No two tables have the same name, and nor do two trims that are in the costume.

Batches:
- The finished costumes and all those that open batches have to go never exceed the copies, so two
  tables can't both take on the last costumes.
- A table has one open batch at most, and can't be removed while it does.
- A batch never closes by itself, or reopens.
- A workroom that has never started a batch has the figures that it had before there were batches.

The forecast:
- The suggested amount is rounded down, so giving it to every remaining costume never needs more
  than the store has. No table has to use another's trim for that, so long as a batch's finished
  costumes took no more than an even share of its trim.
- If open batches' finished costumes took no more than the forecast's pace, the lower "Each can have"
  never needs more than remains.
- The costume at which a trim runs out is the first that can't have all of it, at the real pace.
- No trim is said to last without a warning, if it would run out at the prototype's amount.
- Buying what the shopping list says is enough to reach the last costume at that pace.
- Costumes that were finished while a trim wasn't in the costume never change its real pace.
- Correcting a count changes the forecast only as typing the right count in the first place would have.
- Correcting a draw or a hand-back never changes which costumes count for a trim. Apart from that,
  the forecast is as if the right amount had been typed at first.
- Recording, striking out or correcting costumes that don't count for a trim leaves its real pace as
  it was.
- An open batch's use and costumes are in no pace.

## Other rules
- A server holds one costume. Another one needs its own data folder.
- Pieces and grams are whole numbers, and meters go to the centimeter. A trim's unit can't change.
- A trim's real pace is the use that counts, divided by the costumes that count. Until there's some
  of both, the prototype's amount stands in.
- A pace is shown to the nearest tenth of a piece, gram or centimeter, with a half rounded up. If
  that would look whole when it isn't, it has the fewest decimals that show the difference.
- Costumes count if they were recorded as finished after the trim was added and its amount last
  changed, while it wasn't dropped and some table had use of it that counted, and they aren't struck
  out. Open batches are the exception, below. They go on counting if the only draw before them is
  struck out.
- The use that counts is all that was drawn and not handed back, until the trim's amount is changed.
  At each table it's then what was on it at that moment, plus later draws, less later hand-backs,
  and never below nothing. The workroom's is their sum. Struck-out draws and hand-backs count for
  nothing, but striking out older costumes doesn't change what was on the table at that moment.
- If an older draw is struck out, or corrected to less than was handed back of it, more use can count
  than a table has in all. The chart's line then starts at no less than nothing.
- Putting an amount back before any more costumes are finished restores the pace that it had, even
  by way of a third amount. Costumes that are struck out by then don't prevent that, and nor do
  those that were finished while the trim was dropped. No other edit restarts a pace.
- A table's pace follows the same rule. Costume numbers and the suggested amount go by all the
  finished costumes.
- Where a table's pace leaves out some of its costumes or use, the trim's screen and the table's own
  show what it goes by, as "100 pcs on 10 costumes". "None yet" has no such note.
- If some finished costumes don't count for a trim, even all of them, its screen says how many do.
- Costumes that were saved before the app kept track of this count for every trim that was saved by
  then, even a dropped one, and for none that's added later. Costumes and changes of amount that
  were saved before it looked for use, or restarted paces, keep the figures that they had.
- Trim that's lying on a table counts as used until it's handed back. The screens also show what
  tables have drawn since they last finished a costume that has the trim, and the best case,
  which is as if each table handed all of that back. Both leave out tables with an open batch, and
  so does the "Trim on the table" badge.
- If all of a trim's use that counts is on the tables, and its real pace is below the prototype's
  amount, the screens warn that the pace may be too low, and don't call their figures cautious.
- If a trim lasts, even only just, but would run out at the prototype's amount, the forecast and the
  trim's screen say at which costume. Where the pace is warned of as too low, that warning is the
  only one. Either way, the answer is "Yes, if the tables keep to this pace", unless another trim
  runs out.
- The chart's "Like the prototype" line starts at the number of costumes, and the amount of use,
  that the pace leaves out, less what batches hold at the prototype's amount. From there it rises by
  that amount. The lines that look ahead stay level for as long as what batches hold would last.
- A trim is never deleted: the designer drops it from the costume, which takes it out of the
  forecast and frees its name. It can still be handed back, and its entries can be struck out or
  corrected, but no draw to more than it was. Slips and the ledger then call it "Plumes (dropped)".
- Names are compared without regard to capitals, or to spaces at their ends.
- A table may have several leaders, and a person may lead several. The designer chooses them by name
  and email address, since two people may have one name.
- A table that's in the ledger can't be removed, and the number of copies can't go below the number
  that are finished or under way.
- A draw doesn't say how many costumes it's for, and there's no limit on how much one person records.
- A leader's slip may have several trims. If one line is refused, none of it is saved. It can't
  have more lines than there are trims.
- A search of the ledger is at most 200 characters.
- A trim "only just lasts" if it has less to spare than a twentieth of what the remaining costumes
  need. In whole pieces, grams or centimeters, the first is rounded down and the second up.
- A table is told to use the prototype's amount, or the suggested amount if that's less. With an
  open batch, "Fill in the amounts" gives what its costumes to go need at that amount, less what it
  holds. Without one, it asks for the "Costumes to draw for", and cuts that to the remaining ones
  that no batch has.
- Whoever may strike out a table's entry may instead correct it: finished costumes to 1 or more, and
  a draw or a hand-back to more than nothing, typed as on a slip. Its trim, table and kind stay the
  same. Deliveries and write-offs can't be corrected.
- A correction strikes out the old entry and adds one in the corrector's name, both or neither. The
  ledger lists it as the newest entry, with "Correction of 50 costumes" or "Correction of 24 pcs".
  For every pace, what's on the table, what batches hold and the chart, it stands in the old one's
  place. A correction can be corrected in turn.
- Only the difference has to fit, and it's judged by today's totals. So an entry that can't be struck
  out may still be corrected. A correction that's refused gives the reason, and changes nothing.
- An entry can't be struck out if the store, or its table, would then have less than nothing.
- People can change their own name, and the ledger then shows the new one on all their entries.
  Someone who is only invited, or is disabled, still has their name. A designer may invite two people
  under one name, and each may keep it or change its capitals.

Batches:
- A batch is of 1 or more costumes. Starting, resizing and closing one aren't ledger entries.
- What its table draws, hands back and finishes while it's open belongs to it, unless that's struck
  out. A correction belongs where the old entry did.
- Its costumes *to go* are its size less those that it has finished, and never below none. So it may
  finish more than its size, or be made smaller than what it has finished.
- It may be closed with costumes to go, which the screen asks about first. Any table can then take
  those on. The question lists what the batch holds at the forecast's pace, and says that it will
  count as used unless it's handed back first.
- The screen asks in the same way before a batch is started at a table that has trim on it. Both
  questions list just the trims that are in the costume, rounded down, and leave out any that comes
  to nothing. They go by what's recorded when the button is pressed.
- Once it's closed, its use and costumes count toward the pace as they would have without it. But if a
  trim's amount changed while it was open, only what that table records after closing it counts for
  the trim. A pace that's restored leaves out just the batches that it left out before.
- While all the use of a trim is in other tables' open batches, a table's new costumes wait until one
  of those is closed. They then count as they would have with no batches.
- At an amount per costume, an open batch *holds* its draws, less its hand-backs, less that amount
  for each costume that it has finished, even one that it finished without the trim or before
  drawing it. That's kept between nothing and what its costumes to go need. Its draws less its
  hand-backs are taken to be no more than its table has in all, which only matters if an older draw
  is struck out, or corrected to less than was handed back of it.
- What's *available* is the store and what the batches hold. The verdict, the run-out costume, the
  shopping list, "Try an amount" and what's left over go by it, and are rounded only at the end. The
  suggested amount is the largest whole one at which it covers every remaining costume.
- The *lower amount* is the largest whole one that's covered if open batches' finished costumes took
  the forecast's pace, with no batch holding more than its costumes to go need at that amount. If
  it's less than the suggestion, it's shown with its condition beside every "Each can have", and in
  the trim's advice. The slips, the chart and the best case go by the suggestion alone.
- "+190 pcs in batches" is what's held at the forecast's pace. "Open batches drew 500 pcs more than
  they need" adds up each batch's own excess over its finished costumes and those to go, so one
  that's short doesn't offset another. Both are rounded down. Neither is shown if it's nothing, and
  nor is the banner's "19 under way".
