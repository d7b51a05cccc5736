# Thousandth Salmon Pool

This web app runs a counting station's pool on the day that the season's thousandth fish passes. Each player claims a day, a technician enters the daily counts, and the nearest guess wins. A chart shows the running total above the days on which each player would be nearest. A player can move to a free day, but each move halves the points that they could win. The winners' points build into standings across seasons and species.

[SPEC.md](SPEC.md) is the owner's brief, and [NOTES.md](NOTES.md) has the rules that aren't given here.

## Trying it
You need Stet, and Node 22.15 or later. Run this in the project's folder to start an empty server with one admin. It saves in the folder data/, and prints its mail instead of sending it.

    ADMIN_EMAIL=you@example.com ADMIN_PASSWORD=a-long-password stet run

1. **Sign in.** Open http://127.0.0.1:8080, and sign in with that address and password.
2. **Open a pool.** Press "Open a pool", and enter Coho as the species. Choose today for "Counting starts" and "Last day to join", and a month from today for "Counting ends". Leave the target at 1,000 fish and the prize at 128 points, and press "Open the pool".
3. **Invite a player.** Under People, enter Ann and ann@example.com, and press "Invite". The terminal prints a link. Open it in a private window, set a password for Ann, and sign in with it.
4. **Claim a day.** As Ann, open the Coho pool, press tomorrow's date in the calendar, and press "Claim this day". The page says that she's playing for 128 points.
5. **Enter a count.** As the admin, open the pool, press "Enter a count", and save 400 fish for today. Ann's page now says "600 to go".
6. **Import a sheet of counts.** A sheet can only fill days that have begun, in a pool that exists. So open a second Coho pool for a past run, from September 1 to September 30, 2026, with September 1 as its last day to join. On the Pools screen, press "Import counts", and paste these lines. Then press "Preview" and "Save 3 counts". Ann's page now says that the 2026 run reached the target on September 2.

   ```
   Date,Coho,Notes
   2026-09-01,300,
   2026-09-02,"1,200","High water, weir open"
   2026-09-03,450,
   ```
7. **See who wins.** Tomorrow, enter 600 fish for that day, and Ann wins 128 points. If you reach the target today instead, nobody wins, since a claim only counts if it was made before the target's day.

## Who may do what
People join only by invitation, so a visitor can sign in or ask for a new password, and sees nothing else.
- **A player** sees every pool, count, guess and standing, and the other players' names. They claim and move their own guess, undo their own move, and change their own name and password.
- **A technician** also opens and edits pools, enters, imports and corrects counts, sees email addresses, and invites and disables players. They may play, even in a pool that they run.
- **An admin** also gives out roles, calls off pools, and can demote or disable any other admin.

Disabling or demoting someone withdraws each unaccepted invitation that they were the last to send, and restoring them doesn't bring those back. An early version didn't record who sent an invitation, so check People for any of those when you remove someone.

No two people can take names that differ only in case, spacing or invisible characters. The invisible ones are all control and format characters, those that Unicode calls default ignorable, U+FFFC and U+2800. A name that only looks like another, such as "Admin" with a Cyrillic "А", is allowed.

## What a station should know
- **Check the time zone before the first claim,** after which it can't change. Typing MST and pressing Enter chooses Europe/Amsterdam.
- **Moving a start back over New Year can change the season for good.** A pool's season is the year in which its counting starts, and once it has a guess or a count, its start can't move forward again.
- **A spring run may be compared with last fall's,** since the chart shows the species' latest run from an earlier year.
- **A rival can block an undo for free.** A player has five minutes to undo a move, if the day that they left is still free. A rival can move to that day, and undo their own move once the player's time is up.
- **A technician who plays is trusted,** since they can change the winner by correcting a count, or disable a rival. The pool's history shows a correction, but not a disabling.
- **Only the server's log tells of mail that the relay refuses.** The page still says that it's on its way.

## Writing a sheet
A sheet has a line for each day and a column for each species, as in step 6. You can paste it or choose its file, and nothing is saved until you've seen its preview.
- A sheet has up to 2,000 lines and 200,000 characters. Cells are separated by tabs if the header has one, and otherwise by commas, and may be quoted. Blank lines, spaces around cells and a byte order mark are ignored.
- **A ditto mark is ordinary text.** A cell that begins with `"`, with nothing but spaces after it before the next separator or the line's end, opens no quoted cell. The text can't always tell a ditto mark from a quote, so this has two limits. A quoted note can't begin with a separator or a line break, even after spaces. And any other opening quote, as in `" same`, runs to its closing one, even if that's a ditto mark on a later line.
- The header has a Date column, and the others are matched to the pools' species, ignoring case and spacing. Any other column is ignored, and the preview names it, so look there for a misspelled species.
- **Dates are written 2027-03-05,** in any order. Other forms are refused, since 03/05/2027 could be March 5 or May 3.
- A figure is a whole number from 0 to 10,000,000, with or without thousands commas. Between commas, "1,200" needs its quotes, or it's two cells. A blank cell leaves its day as it is, and isn't a zero.
- A file is read as UTF-8, or as UTF-16 if it's Excel's "Unicode Text". In an older encoding, a species whose name has an accent won't be matched.

## What's proved, and what's only tested
### What a player can rely on
`stet prove --thorough` proves these of the server, for every request that it could be sent.
- **Your day is yours.** No day has two owners, and nobody else can claim, move or undo for you.
- **You pay only what you agreed to.** A claim or a move is accepted just when the rules allow it and the request names its true price. Your first claim is free, and each move halves your points.
- **An undo gives back just what its move took.** It's accepted just when it's for your latest move, within five minutes, and the day that you left is free, in a pool that isn't decided or called off.
- **The nearest guess wins,** and a tie goes to the earlier date. A pool pays one player at most, and never more than its prize. The days on which you're said to be nearest are just those on which you'd win, and your points in the standings are the sum of what you've won.
- **Hindsight is no help.** Nobody claims, moves or undoes once the counts have reached the target. Whatever was done on or after the target's day is set aside, unless the server's clock is put back.
- **The stakes stay as they were.** After the first claim, the target, the prize and the time zone are fixed, the season can only grow, and a last day to join that has passed can't move.
- **Nothing is erased.** Every claim, move, undo and counted figure is kept. So is every edit or calling off of a pool, which its history lists.

These are proved too:
- Only a technician or an admin changes a pool or a count, and a count is only for a day of the season that has begun. Only an admin calls a pool off, before its target is reached, and nothing in it changes after that.
- A sheet in which a mistake was found isn't saved. Otherwise each figure goes to just the pools that take it, a count is replaced only if the technician asked, and each pool's total, target's day and winner are those of the preview.
- Nobody is given a name that has nothing to see, or that another account has, unless it's their own respelled.

The proofs take Stet's store, its sign-in, its time zones and the machine's clock on trust. They end at the server's answer, and don't cover a call that panics. Two rules are checked on every call instead: an undo's day is in the season, and a sheet fills no day that hasn't begun.

### What's only tested
`stet test --thorough --scripts` tests the rest. It plays generated seasons, sheets and invitations through the server, and compares them with pools and accounts that are kept by hand.
- **The page** is only tested. That covers all that it shows and sends, the offer to undo, and the steps under "Trying it".
- **Races, lost replies and crashes** are simulated, to check that a move, an undo or a sheet is saved once and whole. Each race is tried in about ten orders.
- **Reading a sheet** and finding its mistakes are only tested, and so is the rest of its preview.
- **Accounts** are only tested. That covers invitations, mailed links, who may change whose account, and that visitors see no pools and players no email addresses.
- **Which names count as the same** is only tested, for both people and species, as is which characters are invisible.
- **That a valid change is accepted** is only tested, unless it's a claim, a move or an undo. So is the reason that any refusal gives.
- **The server's other answers** are only tested. They include the name that's shown for a winner or a player, whether a pool is open or has fallen short, the earlier run, the rest of the history, and the standings' moves and average miss.

## Reading the code
- src/state.stet is what's saved, src/rules.stet is how it may change, and src/access.stet says who may do what. No table is private, since every player may see all that's in a pool. After changing a saved type, run `stet accept`.
- src/contest.stet works out how a pool stands, with src/board.stet, src/scoring.stet and share/run.stet.
- src/verdict.stet says how it should stand, for the proofs, and src/by_hand.tests does that for the tests. Keep both apart from the code that they check.
- src/picks.stet saves or refuses a claim or a move, and src/undos.stet an undo. The code calls all three *picks*.
- src/people.stet invites someone, src/account_mail.stet mails their link, and src/reset.stet takes the password that they choose.
- src/sheet.stet reads a station's sheet, src/imports.stet saves it, and src/preview.stet says what that would do.
- site/src/app.stet starts the page. Send any change that can later be reversed through site/src/saving.stet, and add it to the table in src/saves.tests.
- src/helpers/ has the samples, users and scenes that the tests share.

While you edit, `stet run --watch` serves the page at port 8081. A printed link still names port 8080, so change that before you open it.

The page uses Stet's look, tables, tabs, dialogs, menus, toasts, combobox, file button and code field, which numbers a sheet's lines. A sheet's file is read in the page so that it can be mended, and so doesn't use the upload queue. The offer to undo is a bar and not a toast, since it comes from the server and has to outlast a reload. There's no part for a chart or a calendar, so those are drawn here. The chart leaves out extra/zoomable, since a season fits its width and zooming would push the names out of view. It leaves out tooltips too, since a line above the chart can follow the pointer without covering anything.

## Putting it online
Stet's support for web pages is still experimental.

For a hosting service, run `stet release --verify --target x86_64-linux-gnu` and then `stet deploy docker`, which adds a Dockerfile and out/backup. Ship everything in out/, and give it these settings. `stet doc DEPLOY BACKUPS` has the rest.
- HOST=0.0.0.0 serves other machines, and PORT is 8080 by default. HOSTS lists the names that people call it by, separated by commas, such as pool.example.com or a router's nas.lan. The server refuses any other, apart from an address or a local name such as localhost.
- STET_BEHIND_PROXY=https says that a proxy in front of it handles TLS. With no proxy, as on a local network, set it to `none`. Passwords and cookies then travel unencrypted.
- DATA is the folder that it saves in, which has to be on a disk that lasts. After the first start, set DATA_THERE=1, so that it won't start empty if that disk is missing. Back it up with `out/backup --from FOLDER --to NEW_FOLDER`, and never with cp.
- ADMIN_EMAIL and ADMIN_PASSWORD add an admin. Use an address that's yours, since its mail can reset the password. If no admin can sign in, a new address adds another.
- SMTP is the mail relay's HOST:PORT, and SMTP_LOGIN is user:password@HOST if it needs a login. MAIL_FROM is the sender's address, and SITE_URL is where a mail's links lead. Nobody can be invited without them.
