# Will the Sequins Last

The trim store of a carnival workroom that's making hundreds of copies of one prototype costume. The designer lists the prototype's feathers, stones and braid, and the supply of each. Table leaders record what they draw, what they hand back and how many costumes they finish. Everyone sees at which costume each trim will run out at the real pace, how much each remaining costume can have, and what to buy instead.

    ADMIN_EMAIL=you@example.com ADMIN_PASSWORD=… stet run --watch

Open http://127.0.0.1:8081 and sign in, and the first screen lists what to set up. People join by invitation, and `stet run` prints the mail that it would send them. Admins give roles, and can demote or disable each other. It needs Node 22.15 or later, and test/season.py needs Python 3.

A trim's pace is measured only on the costumes that were recorded as finished while it was in the costume. The app can't know whether earlier costumes get a new trim afterwards, and assumes that they don't. If they do, the forecast sets nothing aside for them, and what's drawn for them makes the pace look higher. A batch that's recorded late, or struck out and recorded again, counts for the trims that are in the costume by then.

[NOTES.md](NOTES.md) has the rules. In the code, start with share/forecast.stet for the arithmetic, and src/state.stet and src/rules.stet for the data. The page is in site/src/.

## What's proved
`stet prove` shows these for every mutation, taking Stet's store and sign-in on trust:
- Leaders record, and strike out entries, only for their own tables.
- Only a designer or an admin changes the costume, its trims, their supply or the tables.
- The store never has less than nothing, so two tables can't both draw the last of a trim.
- No table hands back more than it drew, and no more costumes are finished than are to be made.
- Every saved total is the sum of its entries. Which way each kind of entry counts is only tested.
- An entry bears its author's account, and all that can happen to it is to be struck out, once.
- Finished costumes are recorded under the design, or set of trims, that's being made at the time. Adding, dropping or restoring a trim never changes which trims they had. That rests on the lookups in src/designs.stet, of a trim's designs and a design's costumes, which are only tested.

It shows these for any figures. That the right figures reach the screen is only tested.
- The suggested amount never needs more than the store has, and one more piece, gram or centimeter each would. Following it never lowers it for the costumes that come after.
- The real pace is what was used, divided by the costumes that count for the trim. Until there's some of both, the prototype's amount stands in. Finding which costumes count is only tested.
- The costume at which a trim runs out is the first that can't have its share, at that pace.
- The amount to buy is the least that reaches the last costume.

## What's only tested
`stet test --scripts` covers the rest:
- That an entry which fits is accepted, and saved with the amount that was typed. Generated days in the workroom are compared with a plain model.
- Which costumes count for a trim and for each table, as trims are added, dropped and restored. Generated seasons are compared with another plain model.
- The screens' figures, the chart, the best case for trim that's on the tables, and the words of refusals.
- Races, screens that are out of date, lost replies, crashes, and a season of 20,000 entries on the built server.
- That a visitor sees nothing, and a leader sees no email addresses. No table is private, since everyone who was invited may see the whole workroom. So leave `anyone_may_join` off in share/joining.stet.

That a trim keeps its unit, and that an entry's trim and table exist, is checked on every change.

## Stet's parts
The page uses Stet's look, data tables, dialogs, tabs, toasts, icons and MultiSelect. The forecast's rows and a leader's slip aren't data tables: the first is a bar chart in a fixed order, and the second a form that's saved whole, where the table's `grid` saves cell by cell. There's no part for charts, so site/src/use_chart.stet draws its own.

## Putting it online
Stet's pages are experimental, and `stet doc KNOWN.pages` lists their known bugs.

For a hosting service, run `stet release --verify --target x86_64-linux-gnu` and then `stet deploy docker`, which adds a Dockerfile and out/backup. Ship everything in out/, and give it these settings. `stet doc DEPLOY BACKUPS` has the rest.
- HOST=0.0.0.0 serves other machines, and PORT is 8080 by default. HOSTS lists the names that people call it by, separated by commas, such as notes.example.com or a router's nas.lan or nas.fritz.box. The server refuses any other, apart from an address or a local name such as localhost.
- STET_BEHIND_PROXY=https says that a proxy in front of it handles TLS. With no proxy, as on a local network, set it to `none`. Passwords and cookies then travel unencrypted.
- DATA is the folder that it saves in, which has to be on a disk that lasts. After the first start, set DATA_THERE=1, so that it won't start empty if that disk is missing. Back it up with `out/backup --from FOLDER --to NEW_FOLDER`, and never with cp.
- ADMIN_EMAIL and ADMIN_PASSWORD add an admin. Use an address that's yours, since its mail can reset the password. If no admin can sign in, a new address adds another.
- SMTP is the mail relay's HOST:PORT, and SMTP_LOGIN is user:password@HOST if it needs a login. MAIL_FROM is the sender's address, and SITE_URL is where a mail's links lead.
