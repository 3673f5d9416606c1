# Will the Sequins Last

The trim store of a carnival workroom that's making hundreds of copies of one prototype costume. The designer lists the prototype's feathers, stones and braid, and the supply of each. Table leaders record what they draw, what they hand back and how many costumes they finish. Everyone sees at which costume each trim will run out at the real pace, how much each remaining costume can have, and what to buy instead.

    ADMIN_EMAIL=you@example.com ADMIN_PASSWORD=… stet run --watch

Open http://127.0.0.1:8081 and sign in, and the first screen lists what to set up. People join by invitation, and `stet run` prints the mail that it would send them. Admins give roles, and can demote or disable each other. It needs Node 22.15 or later, and test/season.py needs Python 3.

A trim's pace is measured on the costumes that were recorded as finished while it was in the costume and some of it was in use. Changing its amount on the prototype starts the pace afresh. The app can't know whether earlier costumes get a new trim or amount afterwards, and assumes that they don't. If they do, the forecast sets nothing aside for them, and what's drawn for them makes the pace look higher.

## Batches
A table's leaders tell the app which costumes are under way by starting a batch on its screen, **before they draw for it.** What the table draws, hands back and finishes then belongs to the batch, until they close it. They can change its size, but it never closes by itself or reopens. No other table can take on or finish the costumes that it has to go.

An open batch is left out of the pace. The forecast supposes that its finished costumes took the usual amount, and counts the rest of its trim toward its costumes to go, as "+190 pcs in batches". Anything beyond their need is of no use to other tables until it's handed back.

**So waste shows in the pace only once a batch is closed.** Keep batches short, hand back what's left over, and close each one when it's done. If a trim's amount changes while a batch is open, only what that table records after closing it counts for the trim. Handing back that batch's leftovers afterwards would make the new pace too low.

**Trim doesn't carry over into a batch, or out of one.** What a batch holds counts as used once it's closed, and so does what's on a table when it starts one. The screen lists that trim and asks first, so cancel, hand it back, and draw it again for the next batch.

A table doesn't have to use batches. Without one, all that it draws counts as used at once, and the screens show a best case too.

## Mistakes
**Mend a mistyped amount or count with "Correct",** on the table's screen or in the ledger. A table's leaders can do that to its draws, hand-backs and finished costumes. The old entry is struck out, and the new one takes its place and its batch, however late the mistake is noticed. Keep "Strike out" for an entry that shouldn't be there at all, and for a wrong delivery or write-off.

## Limits
**The app knows only the order in which things are recorded.** Outside a batch, it doesn't know which costumes a draw or hand-back was for. So:
- **If your workroom joins in mid-season, record its finished costumes before its first draw.** Otherwise they seem to have been made from that draw, and the pace is far too low.
- An entry that's recorded late, or struck out and recorded again, counts as if it had only just happened, and belongs to the batch that's open then.
- Correcting a draw or a hand-back never changes which costumes count. If they were recorded when none of the trim seemed to be in use, they stay out of its pace.
- A batch is taken to have put every trim on all of its finished costumes. So if the designer adds a trim in mid-batch, **hand back all that isn't sewn on,** and then close the batch. Start another for the rest, and only then draw the new trim, and the others again.
- **Costumes go on counting if the only draw before them is struck out.** Unless that draw is recorded again, the pace is then too low. With 400 plumes, a draw made by mistake, 20 finished, that draw struck out, 20 drawn and 2 more finished, the verdict is "Lasts", at 0.9 each, with a warning that the prototype's amount would run out.

**Nor does it know what a costume really took.** So:
- **A pace can be too low.** A trim that lasts at the real pace, but wouldn't at the prototype's amount, comes with a warning, and the answer is only "Yes, if the tables keep to this pace". The app can't tell thrift from a false pace, so it warns of both. If costumes take more than both the pace and the prototype's amount, a trim can still run out with no warning.
- **"Each can have" can be too high while a batch is open,** since it supposes that the batch's finished costumes took that amount too. Where less would remain if they took the forecast's pace, that lower amount is shown beside it. If they took more than the pace, even that can be too high. The slip and "Fill in the amounts" don't go by the lower amount.
- **The question before closing a batch is an estimate.** It lists what the batch holds at the forecast's pace, which leaves out anything beyond what its costumes to go need. Before starting one, it lists only what was drawn since the table's last finished costumes. So hand back what's really there. If you go ahead without doing so, the pace and the amount to buy can be far too high.

[NOTES.md](NOTES.md) has the rules. In the code, start with share/forecast.stet for the arithmetic, and src/state.stet and src/rules.stet for the data. The page is in site/src/.

## What's proved
`stet prove` shows what follows, taking Stet's store, sign-in and experimental pages on trust. A proof says nothing of a call that panics, and such a call saves nothing.

**The proofs go by what was recorded, and not by what the costumes really take.** In the cases under Batches and Limits, a trim that's short can still be said to last.

**Of every change that's saved,** including any kind that's added later (src/rules.stet). None can skip these proofs, and the rules are also checked as each change is saved.
- Leaders record, strike out entries, and start, resize and close batches, only for their own tables.
- Only a designer or an admin changes the costume, its trims, their supply, the tables or someone else's name.
- Nobody changes their own name to someone else's, no table takes another's name, and no trim takes that of another that's in the costume. Capitals and outer spaces make no difference, but a name that only looks the same, as with a doubled space, is accepted.
- The store never has less than nothing, no table hands back more than it drew, and no more costumes are finished or under way than are to be made.
- A table has one open batch at most, and can't be removed while it does. A batch never reopens. A new entry belongs to the batch that's open at its table, and a batch's finished costumes are the sum of its entries.
- Every saved total is the sum of the entries that aren't struck out. Deliveries and hand-backs add to the store, and draws and write-offs take from it.
- An entry bears its author's account, and all that can happen to it is to be struck out, once. Its trim and its table exist, and a trim keeps its unit.
- A dropped trim can't be drawn, and no draw of it can be corrected to more than it was.
- Finished costumes have just the trims that were in the costume when they were recorded, and never gain or lose one.
- A correction strikes out a table's entry that wasn't yet struck out. It takes that entry's kind, table, batch and place, and its trim or trims.
- Nothing but a new amount restarts a trim's pace.

**Of what people can do today** (src/recording.stet, src/ledger.stet, src/batches.stet, src/trims.stet, src/account.stet and src/people.stet):
- A draw, a hand-back, finished costumes, a delivery or a write-off is accepted exactly when it's valid and fits, and so is striking one out. The ledger gains an entry for each line that was filled in, and the totals move by just the amounts that the server was sent. A new trim's first supply and amount per costume are saved as they were sent too.
- A corrected count is accepted exactly when it's of finished costumes that the person could strike out, and the new count fits. It adds one entry, and the new count replaces the old in just the paces that had it.
- A corrected draw or hand-back is accepted exactly when the person leads its table, it isn't struck out, the amount is valid in the trim's unit, the difference fits, and it draws no more of a dropped trim. It adds one entry, and the totals move by just the difference. The same costumes count for every trim. The sums of draws and hand-backs behind each pace, table and batch are as if the right amount had been typed at first.
- Of two corrections of one entry, one at most is accepted.
- A leader can start a batch exactly when the table has none open and that many costumes are left that no batch has. So two tables can't both take on the last costumes.
- The first call that "Start a batch" makes changes nothing if any of the costume's trims is on the table, and otherwise starts the batch by that same rule. The question that follows is only tested.
- A leader can always close their table's open batch, and can resize it only to a size that fits. A screen that still shows an earlier batch can do neither. Starting, resizing or closing one never touches the ledger or another table's batch.
- Finished costumes come off what their batch has to go, and finishing them never closes it.
- Once the batches are closed, finished costumes count for just the trims that were in the costume and in use when they were recorded. They don't count for one whose amount had changed during their batch.
- Costumes count for nothing while their own batch is open. They also wait if a trim is in use only in other tables' open batches, though which of those they wait for is only tested.
- Recording, striking out or correcting costumes never changes the use that counts. So costumes that don't count for a trim leave its pace as it was.
- After a change of amount, no earlier costume counts for the trim. But putting an amount back, with no costume made with the trim since, restores the pace that was kept for it. It's only tested that the right pace is kept, and that the change notes its moment, each table's last costumes and its open batch.
- Two draws that are both accepted never add up to more than the store had, so two tables can't both draw the last of a trim.
- Nobody can join by themselves, and only an admin can set a role or invite anyone but a leader. No role is given but the one that was asked for.

**Of the figures that the server sends** (src/overview.stet, src/trim_report.stet, src/mid_batch.stet and src/waiting.stet):
- The forecast lists every trim that's in the costume, and no other. A table's screen has every trim that it may draw or hand back. For the forecast, the shopping list and a trim's or a table's screen, each trim is sent with its own name and figures, and each table with its own use. A table's screen is also sent what's on that table. The Prototype screen's figures and the tables' cards are only tested.
- What's on a table is what it drew and didn't hand back since its last costumes with that trim, kept between nothing and all that it has used. It's nothing if the table has an open batch. What a batch has kept is what the table drew and didn't hand back since it started, within the same bounds. Both go by the order of recording, which is taken from the store, with a correction in the old entry's place.
- The use that counts at a table is all that it drew and didn't hand back, apart from its open batch. After a change of amount, it's what was on the table then, plus later draws, less later hand-backs, and never below nothing. If the table had a batch open then, only what it records after closing that counts. Struck-out entries count for nothing. The workroom's use is the tables' sum, up to the most that the store can count.
- A pace is measured on just the finished costumes that count for the trim, in the workroom and at each table. **This rests on one step that's only tested:** that the store's indexes add up each table's costumes correctly (`made_at` in src/designs.stet).

**Of the forecast,** for any figures (share/forecast.stet):
- At any amount per costume, a batch holds what it has kept, less that amount for each costume that it has finished, between nothing and what its costumes to go need. What's available is the store and what the batches hold. The verdict, the run-out costume, the amount to buy and what's left over go by it, with nothing rounded before the end. With no open batch, they go by the store alone.
- The suggested amount is the largest at which what's available covers every remaining costume. Giving it to them all never needs more than the store has, with no table using another's trim. **That holds only if each open batch's finished costumes took no more than an even share of what it drew.** If a batch draws as it goes, the suggestion can need more than remains.
- The lower amount is the largest that's covered if open batches' finished costumes took the forecast's pace, and there is one exactly when the suggestion isn't covered then. If they took no more than that pace, the lower of the two never needs more than the store has, with no table using another's trim.
- A table with no batch that follows the suggestion never lowers it for the costumes that come after, once its own are recorded as finished. Until then the draw counts as used, and other tables are told less. The same is only tested for a batch, and only holds if it has drawn that much for the costumes that it has already finished.
- The real pace is the use that counts, divided by the costumes that count for the trim. Until there's some of both, the prototype's amount stands in. Its difference from the prototype is right to the nearest percent.
- The costume at which a trim runs out is the first that can't have its share, at that pace.
- A trim that lasts, even only just, is marked for a warning exactly when it would run out at the prototype's amount, with the first costume that would go short. That the screens then show a warning is only tested.
- The amount to buy is the least that reaches the last costume.
- A trim "only just lasts" exactly when it lasts with less than a twentieth to spare. One that lasts with no warning would still do so if every remaining costume took a twentieth more.
- "Fill in the amounts" goes by the prototype's amount or the suggested one, whichever is less. A batch gets what its costumes to go need, less what it holds. Any other table gets that amount for each costume, up to those that no batch has, and as much each is still available for the rest. The store has either amount.
- What's shown as held in batches, and as drawn beyond their need, is the exact sum rounded down. What one batch holds is rounded down too, and is nothing if it has none to go.
- The best case moves what's on the tables to the store, takes the part that counted off the pace, and changes nothing else. It never suggests less. Nor does it run out sooner or need more bought, unless the forecast is marked as hopeful. That's only when all the use that counts is still on the tables, and is less than the prototype's amount for the costumes that count.

## What's only tested
`stet test --scripts` covers the rest:
- The page: that a form sends what was typed, that what's filled in is written on the slip as it would be typed, and that each screen shows the right figure, with the chart, the warnings, the lower amount, the questions before starting or closing a batch, and the words of refusals. A pace's decimals are checked by reading generated ones back. Also that the shopping list prints whole, and that people or trims with one name can be told apart.
- The ledger's screen, and that a valid change to the costume, a trim, a table, a batch's size or an account is accepted and takes effect.
- That a correction leaves the whole forecast, with what's on the tables and the chart, as typing the right count or amount at first would have, apart from which costumes count.
- The indexes' sum that's named above. It's compared with the ledger on generated entries, and in the scenes. Generated days and seasons, with batches and without, are also compared with two plain models, from end to end. That's what shows that a closed batch leaves the figures as they'd have been without it. Each season ends by checking the screens' warnings, amounts and questions.
- Races, a slip that's refused whole, screens that are out of date, lost replies, crashes, and a season of 20,000 entries on the built server, where outsize searches and slips have to be answered or refused quickly.
- That a visitor sees nothing, and a leader sees no email addresses. The compiler also keeps all but the account modules from reading the accounts directly (package.stet). No table is private, since everyone who was invited may see the whole workroom.

Data that another release saved isn't covered by the proofs until it has been checked. So the first start on it checks its totals, references, names and designs, and refuses to run if they're wrong.

## Stet's parts
The page uses Stet's look, data tables, dialogs, tabs, toasts, icons and MultiSelect. The forecast's rows and a leader's slip aren't data tables: the first is a bar chart in a fixed order, and the second a form that's saved whole, where the table's `grid` saves cell by cell. There's no part for charts, so site/src/use_chart.stet draws its own.

## Putting it online
Stet's pages are experimental, and `stet doc KNOWN.pages` lists their known bugs.

For a hosting service, run `stet release --verify --target x86_64-linux-gnu` and then `stet deploy docker`, which adds a Dockerfile and out/backup. Ship everything in out/, and give it these settings. `stet doc DEPLOY BACKUPS` has the rest.
- HOST=0.0.0.0 serves other machines, and PORT is 8080 by default. HOSTS lists the names that people call it by, separated by commas, such as notes.example.com or a router's nas.lan or nas.fritz.box. The server refuses any other, apart from an address or a local name such as localhost.
- STET_BEHIND_PROXY=https says that a proxy in front of it handles TLS. With no proxy, as on a local network, set it to `none`. Passwords and cookies then travel unencrypted.
- DATA is the folder that it saves in, which has to be on a disk that lasts. After the first start, set DATA_THERE=1, so that it won't start empty if that disk is missing. Back it up with `out/backup --from FOLDER --to NEW_FOLDER`, and never with cp.
- ADMIN_EMAIL and ADMIN_PASSWORD add an admin. Use an address that's yours, since its mail can reset the password. If no admin can sign in, a new address adds another.
- SMTP is the mail relay's HOST:PORT, and SMTP_LOGIN is user:password@HOST if it needs a login. MAIL_FROM is the sender's address, and SITE_URL is where a mail's links lead.
