# Thousandth Salmon Pool

A counting station's pool on the day that the season's thousandth fish passes. Each player claims a day, and a technician enters the daily counts. The chart shows the running total above the days on which each player would be nearest, with a forecast and the previous season. A player can move to a free day, but each move halves their points. The winners' points build into standings across seasons and species.

[NOTES.md](NOTES.md) has the rules, and the questions that the brief left open.

## Starting it
    ADMIN_EMAIL=you@example.com ADMIN_PASSWORD=a-long-password stet run --watch

Open http://127.0.0.1:8081, sign in, and open a pool. The server starts without those two settings too, but then nobody can open one. It needs Node 22.15 or later.

Anyone can join, with a code that's mailed to them, which `stet run` prints. Nothing stops one person from joining under two addresses, so to go by invitation only, change share/joining.stet. An admin makes someone a technician under People. Admins can demote or disable each other.

## What's proved, and what's tested
`stet prove --thorough` proves these, taking Stet's store on trust. Those about what's saved are also checked at every write.
- No mutation saves a claim or a move that's for a day someone holds, for a day that has begun or is outside the season, for another player, or after the entered counts have reached the target.
- No mutation erases a claim, a move or a counted figure, or changes the target, the prize or the time zone after the first claim.
- Only a technician or an admin changes pools and counts, and only an admin calls a pool off.
- Given the counts in order, the target's day is the first on which their total reaches the target.
- Given the guesses and that day, the nearest wins, and a tie goes to the earlier date. An exact guess never loses.
- Given the number of moves, the points are the prize halved that many times, rounded down.

These are only tested, by `stet test --thorough --scripts`:
- What feeds those proofs: reading a pool's counts and moves in order, replaying them, setting late ones aside, and finding the station's date. Generated seasons are compared with a plain model.
- The small helpers that the rules share with the mutations, which say what's in a season, what its stakes are, and whether it has a claim.
- That a valid move is accepted, and that it's charged once despite a race, a stale screen, a lost reply or a crash.
- The last day to join, the stretches, the standings, the forecast, and everything that the page shows.
- That visitors see no pools, and players no email addresses. No table is private, since every player may see all of the app's own rows.

## Reading the code
- src/state.stet is what's saved, src/rules.stet is how it may change, and src/access.stet says who may do what. After changing a saved type, run `stet accept`.
- src/contest.stet works out how a pool stands, with src/board.stet, src/scoring.stet and share/run.stet.
- site/src/app.stet starts the page.

The page uses Stet's look, tables, tabs, dialogs, menus, toasts and combobox. There's no part for a chart or a calendar, so those are drawn here. The chart leaves out extra/zoomable, since a season fits its width and zooming would push the names out of view. It leaves out tooltips too, since a line above the chart can follow the pointer without covering anything.

## Putting it online
Stet's pages are experimental, and `stet doc KNOWN.pages` lists their known bugs.

For a hosting service, run `stet release --verify --target x86_64-linux-gnu` and then `stet deploy docker`, which adds a Dockerfile and out/backup. Ship everything in out/, and give it these settings. `stet doc DEPLOY BACKUPS` has the rest.
- HOST=0.0.0.0 serves other machines, and PORT is 8080 by default. HOSTS lists the names that people call it by, separated by commas, such as notes.example.com or a router's nas.lan or nas.fritz.box. The server refuses any other, apart from an address or a local name such as localhost.
- STET_BEHIND_PROXY=https says that a proxy in front of it handles TLS. With no proxy, as on a local network, set it to `none`. Passwords and cookies then travel unencrypted.
- DATA is the folder that it saves in, which has to be on a disk that lasts. After the first start, set DATA_THERE=1, so that it won't start empty if that disk is missing. Back it up with `out/backup --from FOLDER --to NEW_FOLDER`, and never with cp.
- ADMIN_EMAIL and ADMIN_PASSWORD add an admin. Use an address that's yours, since its mail can reset the password. If no admin can sign in, a new address adds another.
- SMTP is the mail relay's HOST:PORT, and SMTP_LOGIN is user:password@HOST if it needs a login. MAIL_FROM is the sender's address, and SITE_URL is where a mail's links lead.
