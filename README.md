# Thousandth Salmon Pool

A counting station's pool on the day that the season's thousandth fish passes. Each player claims a day, and a technician enters the daily counts. The chart shows the running total above the days on which each player would be nearest, with a forecast and the previous season. A player can move to a free day, but each move halves their points. A move that was a slip can be undone for five minutes, if the day that it left is still free. The winners' points build into standings across seasons and species.

[NOTES.md](NOTES.md) has the rules. [REVIEWS.md](REVIEWS.md) has what reviews have found.

## Starting it
    ADMIN_EMAIL=you@example.com ADMIN_PASSWORD=a-long-password stet run --watch

Open http://127.0.0.1:8081, sign in, and open a pool. The server starts without those two settings too, but then nobody can open one. It needs Node 22.15 or later.

People join by invitation only. A technician or an admin invites them under People, and they choose a password by a mailed link, which `stet run` prints. An admin makes someone a technician there too. Admins can demote or disable each other.

Disabling or demoting someone withdraws each unaccepted invitation that they were the last to send, and restoring them doesn't bring those back. Accepted invitations stay. So do those whose sender was never recorded, because an earlier version sent them, so look for those under People when you remove someone.

No two people can take names that differ only in case, spacing or invisible characters. What shows depends on the font, so these are the characters that count as invisible: all control and format characters, those that Unicode calls default ignorable, U+FFFC and U+2800. Any other makes a different name, even if some font draws nothing for it. Names that were saved earlier stay as they are.

## Importing counts
A technician or an admin chooses "Import counts" on the Pools screen, pastes the station's sheet or chooses its file, checks the preview, and saves.

    Date,Coho,Pink,Notes
    2027-03-01,300,0,
    2027-03-02,"1,200",,"High water, weir open"

- A sheet has up to 2,000 lines and 200,000 characters. Cells are separated by tabs if the header has one, and otherwise by commas, and may be quoted. Blank lines, spaces around cells and a byte order mark are ignored.
- **A ditto mark is ordinary text.** A cell that begins with `"`, with nothing but spaces after it before the next separator or the line's end, opens no quoted cell. The text can't always tell a ditto mark from a quote, so this has two limits. A quoted note can't begin with a separator or a line break, even after spaces. And any other opening quote, as in `" same`, runs to its closing one, even if that's a ditto mark on a later line.
- The header has a Date column, and the others are matched to the pools' species, ignoring case and spacing. Any other column is ignored, and the preview names it, so look there for a misspelled species.
- **Dates are written 2027-03-05,** in any order. Other forms are refused, since 03/05/2027 could be March 5 or May 3.
- A figure is a whole number from 0 to 10,000,000, with or without thousands commas. Between commas, "1,200" needs its quotes, or it's two cells. A blank cell leaves its day as it is, and isn't a zero.
- A file is read as UTF-8, or as UTF-16 if it's Excel's "Unicode Text". In an older encoding, a species whose name has an accent won't be matched.

## What's proved, and what's tested
`stet prove --thorough` proves the following, taking Stet's store, its time zones and the machine's clock on trust.

**What can be saved.** These hold for every change that the server makes, and are checked again as each is saved.
- Nobody claims, moves or undoes for another player, or once the entered counts have reached the target.
- A claim or a move is for a free day of the season that hasn't begun. No first claim comes after the last day to join, and nobody moves more than 366 times in a pool, counting the moves that they've undone.
- Only a player's latest move can be undone, once, and within five minutes. The undo goes back to the day that the move left, which has to be free. That this day is in the season is checked on every call.
- No claim, move, undo or counted figure is erased.
- After the first claim, the target, the prize and the time zone don't change, the season can only grow, and the last day to join isn't moved from or to a day that has passed.
- A season lasts up to 366 days. A count is only entered for a day of it that has begun.
- Every edit of a pool's terms, and its calling off, is recorded with who made it and when. No such record is made up, changed or erased.
- Nobody is given a name that another account has, unless it's their own respelled. Nor is anyone given a name that's only spaces and invisible characters. Which names count as the same, and which characters as invisible, is only tested.
- Only a technician or an admin changes pools, counts or someone else's name. Only an admin calls a pool off, while the entered counts are under its target, and nothing in it changes after that.

**What follows from it.** These compare the server's answers with what's saved. A *pick* is a claim, a move or an undo.
- A claim or a move is accepted just when those rules allow it and the request names its true price. It saves one pick, for the day that was asked for.
- An undo is accepted just when those rules allow it and the request names the player's latest move. It gives back the day, the moves and the points that they had before that move, and changes nobody else's. Like any pick, it can later be set aside, and then the move may stand.
- An undo is offered just when it would be accepted, with the right day and points. Sending the offer to the page, and the time that it's said to have left, are only tested.
- The target's day is the first on which the total reaches the target. Every pick that was made before that day counts. Those made on it or later are set aside, and don't change who wins or how much. The exception is if the server's clock is put back: a pick that counts makes all those saved before it count too.
- Each player is listed once, on the day of their latest pick that counts. They play for the prize, halved and rounded down for each move that counts and isn't undone.
- A player's stretch is just the days of the season on which they'd win, as the guesses stand.
- The winner is the nearest guess, and a tie goes to the earlier date. A pool pays one player at most, and never more than its prize. One that's called off has no winner.
- In the standings, each player's points and wins are the sum over the pools of the chosen season and species, and equal points share a rank.
- A pool's history leaves out no recorded edit or calling off. Each has its author and time, and an edit has its old and new terms. The rest of the history is only tested.

**Saving a sheet.** These begin with the figures that were read from its text. Reading them, and finding its mistakes, is only tested, as is that a ditto mark changes no count.
- A sheet in which a mistake was found isn't saved. In one that is, each figure goes to every pool of its species whose season has that day, unless the pool is called off, and nothing else changes. Each count that it saves has the technician, the time and the mark "from a sheet".
- No count is erased. One is replaced only if the technician asked and the figure differs, and it keeps the old figure.
- The preview that they agreed to is true of what's saved. That covers each pool's target, new days, listed differences and total, and its target's day, winner, points and picks set aside, before and after. No pool that it leaves out changes, and no count is replaced that it didn't list.
- That a save is all or nothing, even in a crash, is the store's promise for any one change. That no figure is for a day that hasn't begun is checked on every call.

**Where the proofs stop.** They begin when a request reaches the server and Stet has said who sent it, and end at the server's answer. So they don't show that the page sends what someone chose, or tells them truly what happened. They go by accounts, so the name that's shown for a winner, a player or an author is only tested.

Nor do they cover a call that panics, as one would if a pool's saved picks were damaged. The rules keep such picks from being saved, and at start-up the server checks that they have no gaps and are in their season.

These are only tested, by `stet test --thorough --scripts`:
- That valid counts, corrections, edits and call-offs are accepted and saved as they were sent, and whether a pool is open or has fallen short. Generated seasons of two pools are played through the server, and compared at each step with pools that are kept by hand.
- That a sheet is accepted unless its preview has changed, that a preview saves nothing, and the rest of a preview: its titles, ignored columns, skipped figures, days that are the same, whether it lists every difference that stays, and whether a pool is open. Generated sheets are compared with the same pools that are kept by hand, and test/largest_sheet.py saves the fullest one that's allowed.
- That a sheet is saved once and nobody sees part of it, despite a race, a lost reply or a crash.
- That a move is charged once and an undo is saved once, despite a race, a lost reply or a crash, and that the loser of a race for a name or an edit is refused. Each race is tried in about ten orders.
- That a save whose replies were lost is carried out if it's reversed and asked for again, and is otherwise saved once. That's tried for each kind of save that can be reversed.
- Which role outranks which, and who may invite people, disable them or give them a role.
- That an invitation's sender is recorded, and that disabling or demoting them withdraws it. Generated invitations are compared with accounts that are kept by hand.
- Which names count as the same species, in the standings and in a sheet's headings.
- The reason that a refused undo gives. Generated undos are compared with the pools that are kept by hand.
- The date and the status that a page is sent, and whether it's told that the reader may pick or manage.
- That a free name is saved as it was sent, and which one a new admin gets.
- Who has been passed by, the standings' moves and average miss, the history's order, its picks and counts and their marks, such as "undone", the forecast and the previous season.
- Everything that the page does with the server's answers, including its warnings about days with no count, withdrawing an undo's offer on time, and keeping up when it's left open for days.
- That visitors can't join and see no pools, and players no email addresses. No table is private, since every player may see all of the app's own rows.

## Reading the code
- src/state.stet is what's saved, src/rules.stet is how it may change, and src/access.stet says who may do what. After changing a saved type, run `stet accept`.
- src/contest.stet works out how a pool stands, with src/board.stet, src/scoring.stet and share/run.stet.
- src/verdict.stet says how it should stand, for the proofs, and src/by_hand.tests does that for the tests. Keep both apart from the code that they check.
- src/picks.stet saves a claim or a move, and src/undos.stet an undo, which is one more pick.
- src/sheet.stet reads a station's sheet, src/imports.stet saves it, and src/preview.stet says what that would do.
- site/src/app.stet starts the page. Send any change that can later be reversed through site/src/saving.stet, and add it to the table in src/saves.tests.

The page uses Stet's look, tables, tabs, dialogs, menus, toasts, combobox, file button and code field, which numbers a sheet's lines. A sheet's file is read in the page so that it can be mended, and so doesn't use the upload queue. The offer to undo is a bar and not a toast, since it comes from the server and has to outlast a reload. There's no part for a chart or a calendar, so those are drawn here. The chart leaves out extra/zoomable, since a season fits its width and zooming would push the names out of view. It leaves out tooltips too, since a line above the chart can follow the pointer without covering anything.

## Putting it online
Stet's pages are experimental, and `stet doc KNOWN.pages` lists their known bugs.

For a hosting service, run `stet release --verify --target x86_64-linux-gnu` and then `stet deploy docker`, which adds a Dockerfile and out/backup. Ship everything in out/, and give it these settings. `stet doc DEPLOY BACKUPS` has the rest.
- HOST=0.0.0.0 serves other machines, and PORT is 8080 by default. HOSTS lists the names that people call it by, separated by commas, such as notes.example.com or a router's nas.lan or nas.fritz.box. The server refuses any other, apart from an address or a local name such as localhost.
- STET_BEHIND_PROXY=https says that a proxy in front of it handles TLS. With no proxy, as on a local network, set it to `none`. Passwords and cookies then travel unencrypted.
- DATA is the folder that it saves in, which has to be on a disk that lasts. After the first start, set DATA_THERE=1, so that it won't start empty if that disk is missing. Back it up with `out/backup --from FOLDER --to NEW_FOLDER`, and never with cp.
- ADMIN_EMAIL and ADMIN_PASSWORD add an admin. Use an address that's yours, since its mail can reset the password. If no admin can sign in, a new address adds another.
- SMTP is the mail relay's HOST:PORT, and SMTP_LOGIN is user:password@HOST if it needs a login. MAIL_FROM is the sender's address, and SITE_URL is where a mail's links lead. Nobody can be invited without them.
