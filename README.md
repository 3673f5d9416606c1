# Will the Sequins Last

This web app keeps the trim store of a carnival workroom that's making hundreds of copies of one prototype costume. The designer lists the prototype's feathers, stones and braid, and the supply of each. Table leaders record what they draw, what they hand back and how many costumes they finish. Everyone then sees at which costume each trim will run out at the real pace, how much each remaining costume can have, and what to buy instead.

## Your first forecast
You need Stet and Node 22.15 or later. Start the app from this folder:

    ADMIN_EMAIL=you@example.com ADMIN_PASSWORD=feathers-and-braid stet run --watch

1. Open http://127.0.0.1:8081, and sign in with that address and password.
2. Under **Prototype**, press "Describe the costume". Name it Firebird, with 100 copies to make, and save it.
3. Press "Add a trim", and add Plumes, with 10 on one costume and a supply of 1050. **Forecast** now says "Yes, everything will last".
4. Under **Tables**, press "Add a table", and add Window, with yourself (Admin) as its leader.
5. Open Window, and start a batch of 20. Record a draw of 250 Plumes. Under "Finish", record 20 costumes, and then press "Close the batch".
6. **Forecast** now says "Plumes will run out at costume 85":

| In the store | Prototype | Real pace | Each can have |
|-|-|-|-|
| 800 pcs | 10 pcs | 12.5 pcs +25% | 10 pcs |

So the last 80 costumes can have 10 each, or you can buy more. **To buy** shows "Buy 200 pcs at 12.5 pcs each" beside "Nothing at 10 pcs each".

## Day to day
**Invite the others under People.** On your own machine, `stet run` prints the mail that it would send them. Admins give roles, and can demote or disable each other.

**Start a batch before you draw for it.** It tells the app which costumes are under way, and what the table records belongs to it until it's closed. Waste shows in the pace only once a batch is closed, so keep batches short, and hand back what's left over before you close one. A table can work without batches, but all that it draws then counts as used at once.

**Mend a mistyped amount or count with "Correct",** on the table's screen or in the ledger. Keep "Strike out" for an entry that shouldn't be there at all, or a wrong delivery or write-off.

[NOTES.md](NOTES.md) has the exact rules, and [AGENTS.md](AGENTS.md) is the guide to the code.

## Limits
**The app knows only the order in which things are recorded.**
- If you join in mid-season, record your finished costumes before your first draw, or the pace will be far too low.
- An entry that's recorded late, or struck out and recorded again, counts as if it had only just happened, in the batch that's open then.
- Costumes go on counting if the only draw before them is struck out, which makes the pace too low. Correcting a draw or a hand-back never changes which costumes count.
- A new trim or a new amount is measured only on later costumes. If earlier ones get it too, nothing is set aside for them, and the pace looks higher.
- A batch is taken to have put every trim on all of its finished costumes. If a trim is added while one is open, hand back all that isn't sewn on, close the batch, and start another before you draw again.
- If a trim's amount changes while a batch is open, handing back that batch's leftovers after closing it makes the new pace too low.

**It doesn't know what a costume really took.**
- It can't tell thrift from a false pace, so it warns of any trim that lasts at the real pace but wouldn't at the prototype's amount. If costumes take more than both, a trim can run out with no warning.
- The best case, which counts the trim on the tables as remaining, isn't held to the prototype's amount.
- "Each can have" can be too high while a batch is open. A lower amount is shown beside it if less would remain at the forecast's pace, but even that can be too high, and "Fill in the amounts" doesn't go by it.
- Trim doesn't carry over into a batch or out of one, and counts as used unless it's handed back first. The screen asks about that, but its list is an estimate. It leaves out what a batch drew beyond its need, or what a table drew before its last finished costumes. So hand back what's really there, or the pace and the amount to buy can be far too high.
- Once every costume is finished, every trim reads "Lasted", even one that ran out.

**The screens have some rough edges.**
- Two people with one name look alike in the ledger, and so do two dropped trims. A name that only looks like another, as with a doubled space, is accepted.
- A strike-out can't be undone, and striking out a correction doesn't bring back the old entry.
- "Drop" doesn't ask first, and costumes that are finished while a trim is dropped don't count for it.
- The ledger's search finds no amounts, and very long text makes a screen scroll sideways.

## What's proved
`stet prove` shows what follows, taking Stet's store, sign-in and pages on trust. The proofs go by what was recorded, and not by what the costumes really took. They say nothing of a call that panics, but such a call saves nothing.

- Nobody can join by themselves, and only an admin can set a role or invite anyone but a leader. Leaders record only for their own tables, and only a designer or an admin changes the costume, the trims, the supply or the tables.
- The store never has less than nothing, so two tables can't both draw the last of a trim. No table hands back more than it drew, and no more costumes are finished or under way than are to be made.
- Every total is the sum of the entries that aren't struck out. An entry bears its author's account, and all that can happen to it is to be struck out.
- An entry, a strike-out, a correction or a new batch is accepted exactly when it's allowed and fits. The totals then move by just the amounts that the server was sent. A correction takes the old entry's place, and a batch never reopens.
- The server sends every trim in the costume to the forecast, each with its own figures. A pace goes by just the use and the costumes that count, which leaves out open batches. One sum behind that is only tested, as is which other tables' batches new costumes wait for.
- The costume at which a trim runs out is the first that can't have its share at that pace. The amount to buy is the least that reaches the last costume.
- The suggested amount is the largest whole one that reaches the last costume, so it never needs more than remains. While a batch is open, that holds only if its finished costumes took no more than an even share of what it drew. The lower amount holds if they took no more than the pace.
- A trim that lasts is marked for a warning exactly when it would run out at the prototype's amount.

## What's only tested
`stet test --scripts` needs Python 3, and covers the rest.

- Tests check that each form sends what was typed, and that each screen shows the right figures, chart, warnings, questions and refusals. They include the example above.
- Generated seasons are compared with two plain models. That shows that a closed batch or a correction leaves the whole forecast as it should, and that putting an amount back restores the right pace.
- Tests check that a visitor sees nothing, that a leader sees no email addresses, and that valid changes to the costume, trims, tables, a batch's size and accounts take effect.
- Others try races, screens that are out of date, lost replies, crashes, and a season of 20,000 entries on the built server.

The proofs don't cover data that another release saved, so the server checks that on its first start, and refuses to run if its totals or references are wrong.

## Stet's parts
The page uses Stet's look, data tables, dialogs, tabs, toasts, icons and MultiSelect. The forecast's rows and a leader's slip aren't data tables, since the first is a bar chart in a fixed order, and the second is a form that's saved whole. There's no part for charts, so the page draws its own.

## Putting it online
Stet's pages are experimental, and `stet doc KNOWN.pages` lists their known bugs.

For a hosting service, run `stet release --verify --target x86_64-linux-gnu` and then `stet deploy docker`, which adds a Dockerfile and out/backup. Ship everything in out/, and give it these settings. `stet doc DEPLOY BACKUPS` has the rest.
- HOST=0.0.0.0 serves other machines, and PORT is 8080 by default. HOSTS lists the names that people call it by, separated by commas, such as notes.example.com or a router's nas.lan or nas.fritz.box. The server refuses any other, apart from an address or a local name such as localhost.
- STET_BEHIND_PROXY=https says that a proxy in front of it handles TLS. With no proxy, as on a local network, set it to `none`. Passwords and cookies then travel unencrypted.
- DATA is the folder that it saves in, which has to be on a disk that lasts. After the first start, set DATA_THERE=1, so that it won't start empty if that disk is missing. Back it up with `out/backup --from FOLDER --to NEW_FOLDER`, and never with cp.
- ADMIN_EMAIL and ADMIN_PASSWORD add an admin. Use an address that's yours, since its mail can reset the password. If no admin can sign in, a new address adds another.
- SMTP is the mail relay's HOST:PORT, and SMTP_LOGIN is user:password@HOST if it needs a login. MAIL_FROM is the sender's address, and SITE_URL is where a mail's links lead.
