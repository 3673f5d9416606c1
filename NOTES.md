# Notes

## Rules that must always hold
Who may see and do what:
- Only people who were invited can sign in, and a visitor sees nothing of the workroom.
- Everyone who is signed in sees the prototype, the forecast, the tables and the ledger. Only
  designers and admins see email addresses.
- Only a table's **leaders** record for it, mend its entries, and start, resize and close its
  batches. That goes for a designer too.
- Only a **designer** changes the costume, its trims, their supply, the tables and who leads them.
  Designers also invite leaders.
- An **admin** can do what a designer can, and gives out roles.
- Nobody changes their own name to one that someone else has. No two tables have the same name, and
  nor do two trims that are in the costume.

The store and the ledger:
- Nobody draws more than the store has, and a table never hands back more of a trim than it drew.
- A dropped trim can't be drawn, and no draw of it can be corrected to more than it was.
- Every total is the sum of the ledger's entries that haven't been struck out.
- An entry has the amount that was typed and the name of whoever made it, and is never changed or
  removed. A mistake is struck out, by someone who could have recorded it, and stays on show.
- A correction strikes out the old entry and adds a new one, both or neither. Of two corrections of
  one entry, one at most is accepted.
- After a correction, the forecast is as if the right count or amount had been typed at first,
  except that correcting a draw or a hand-back never changes which costumes count for a trim.

Costumes and batches:
- The finished costumes and all those that open batches have to go never exceed the copies, so two
  tables can't both take on the last costumes.
- A table has one open batch at most, and can't be removed while it does.
- A batch never closes by itself, or reopens.

The forecast:
- Giving the suggested amount to every remaining costume never needs more than the store has. No
  table has to use another's trim for that, so long as a batch's finished costumes took no more than
  an even share of its trim.
- If open batches' finished costumes took no more than the forecast's pace, the lower "Each can have"
  never needs more than remains.
- The costume at which a trim runs out is the first that can't have all of it, at the real pace.
  Buying what the shopping list says is enough to reach the last costume at that pace.
- No trim's verdict is that it lasts, with no warning, if it would run out at the prototype's amount.
- Costumes that don't count for a trim, such as those that were finished while it wasn't in the
  costume, never change its real pace, whether they're recorded, struck out or corrected.
- An open batch's use and costumes are in no pace.

## Other rules
People, tables and trims:
- A server holds one costume. Another one needs its own data folder.
- Pieces and grams are whole numbers, and meters go to the centimeter. A trim's unit can't change.
- Names are compared without regard to capitals, or to spaces at their ends.
- People can change their own name, and the ledger then shows the new one on all their entries.
  Someone who is only invited, or is disabled, still has their name. A designer may invite two people
  under one name, and each may keep it or change its capitals.
- A table may have several leaders, and a person may lead several. The designer chooses them by name
  and email address. A table that's in the ledger can't be removed.
- A trim is never deleted: the designer drops it from the costume, which takes it out of the
  forecast and frees its name. It can still be handed back, and its entries can be mended. Slips and
  the ledger then call it "Plumes (dropped)".

Recording and mending:
- A slip may have several trims, but no more lines than there are trims. If one line is refused,
  none of it is saved. There's no limit on how much one person records.
- Finished costumes can be corrected to 1 or more, and a draw or a hand-back to more than nothing,
  typed as on a slip. Deliveries and write-offs can't be corrected.
- A correction bears the corrector's name, and is listed as the newest entry, with "Correction of 24
  pcs" or "Correction of 50 costumes". It keeps the old entry's trim, table, kind and batch, and
  stands in its place for every figure and the chart. It can be corrected in turn.
- A strike-out or a correction is refused, with the reason, if today's totals couldn't take the
  difference. So an entry that can't be struck out may still be corrected.
- A search of the ledger is at most 200 characters.

The pace:
- A trim's real pace is the use that counts, divided by the costumes that count. Until there's some
  of both, the prototype's amount stands in. A table's pace follows the same rule. Costume numbers
  and the suggested amount go by all the finished costumes.
- Costumes count if they were recorded as finished after the trim was added and its amount last
  changed, while it wasn't dropped and some table had use of it that counted, and they aren't struck
  out. Those in data from before the app kept track of this count for every trim that was saved by
  then, even a dropped one, and for none that's added later.
- The use that counts is all that was drawn and not handed back, until the trim's amount is changed.
  At each table it's then what was on it at that moment, plus later draws, less later hand-backs,
  and never below nothing. The workroom's is their sum. Struck-out draws and hand-backs count for
  nothing, so more can count than a table has in all. But striking out older costumes doesn't change
  what was on the table at that moment.
- Putting an amount back before any more costumes are finished restores the pace that it had, even
  by way of a third amount. Costumes that are struck out by then don't prevent that, and nor do
  those that were finished while the trim was dropped. No other edit restarts a pace.
- What's *on a table* is what it has drawn and kept since it last finished a costume that has the
  trim, and is nothing while it has an open batch. The screens show it, and the *best case*, which
  is as if each table handed all of that back.

Batches:
- A batch is of 1 or more costumes. Starting, resizing and closing one aren't ledger entries.
- Its costumes *to go* are its size less those that it has finished, and never below none. So it may
  finish more than its size, or be made smaller than what it has finished.
- It may be closed with costumes to go, which the screen asks about first. Any table can then take
  those on.
- The questions before starting or closing a batch list just the trims that are in the costume,
  rounded down, and leave out any that comes to nothing. They go by what's recorded when the button
  is pressed.
- Once it's closed, its use and costumes count toward the pace as they would have without it. But if a
  trim's amount changed while it was open, only what that table records after closing it counts for
  the trim. A pace that's restored leaves out just the batches that it left out before.
- While all the use of a trim is in other tables' open batches, a table's new costumes wait until one
  of those is closed. They then count as they would have with no batches.
- At an amount per costume, an open batch *holds* its draws, less its hand-backs, less that amount
  for each costume that it has finished, even before drawing the trim. That's kept between nothing
  and what its costumes to go need. Its draws less its hand-backs are taken to be no more than its
  table has in all.

The figures:
- What's *available* is the store and what the batches hold. The verdict, the run-out costume, the
  shopping list, "Try an amount" and what's left over go by it, and are rounded only at the end. The
  suggested amount is the largest whole one at which it covers every remaining costume.
- The *lower amount* is the largest whole one that's covered if open batches' finished costumes took
  the forecast's pace, with no batch holding more than its costumes to go need at that amount. If
  it's less than the suggestion, it's shown with its condition beside every "Each can have", and in
  the trim's advice. The slips, the chart and the best case go by the suggestion alone.
- A trim "only just lasts" if it has less to spare than a twentieth of what the remaining costumes
  need. In whole pieces, grams or centimeters, the first is rounded down and the second up.
- A table is told to use the prototype's amount, or the suggested amount if that's less. With an
  open batch, "Fill in the amounts" gives what its costumes to go need at that amount, less what it
  holds. Without one, it asks for the "Costumes to draw for", and cuts that to the remaining ones
  that no batch has.

The screens:
- A pace is shown to the nearest tenth of a piece, gram or centimeter, with a half rounded up. If
  that would look whole when it isn't, it has the fewest decimals that show the difference.
- If some finished costumes don't count for a trim, even all of them, its screen says how many do.
  Where a table's pace leaves out some of its costumes or use, the trim's screen and the table's own
  show what it goes by, as "100 pcs on 10 costumes". "None yet" has no such note.
- If all of a trim's use that counts is on the tables, and its real pace is below the prototype's
  amount, the screens warn that the pace may be too low, and don't call their figures cautious.
- If a trim lasts, even only just, but would run out at the prototype's amount, the forecast and the
  trim's screen say at which costume. Where the pace is warned of as too low, that warning is the
  only one. Either way, the answer is "Yes, if the tables keep to this pace", unless another trim
  runs out.
- "+190 pcs in batches" is what's held at the forecast's pace. "Open batches drew 500 pcs more than
  they need" adds up each batch's own excess over its finished costumes and those to go, so one
  that's short doesn't offset another. Both are rounded down. Neither is shown if it's nothing, and
  nor is the banner's "19 under way".
- The chart's "Like the prototype" line starts at the number of costumes, and the amount of use,
  that the pace leaves out, less what batches hold at the prototype's amount, and never below
  nothing. From there it rises by that amount. The lines that look ahead stay level for as long as
  what batches hold would last.
