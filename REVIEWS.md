# Reviews
The bugs below have since been fixed, and so have the cases of the removed admin and the ditto marks. The two questions that they cite from NOTES.md are now rules. The other cases for the owner stand.

## 2027-01-09, a second review, at 0bca841
The code is the same as in the review below, whose two bugs are still open. This one looked where that didn't: at accounts, the technicians' forms, the standings and the saved data. Two bugs were found, and neither miscounts a result. All was tried on the built server, and the page in Chromium.

### Bugs, worst first
**1. After lost replies, the page can say that a sheet, an invitation or a disabling was saved when it wasn't.** The review below saw this with a move, but it isn't only moves. In each case, a proxy let the first request through and dropped its replies for 50 seconds, so it was saved, and the page said "This may or may not have been saved." The page wasn't reloaded afterwards.
- Input, a sheet: Jan 7 has 100 fish. An admin saves `Date,Coho` and `2027-01-07,900` with "Replace counts that differ", and the replies are lost. A technician puts the count back to 100. The admin presses Preview, which says that 100 will be replaced by 900, and then "Save 1 count".
  - Right answer: Jan 7 has 900. NOTES.md says that a sheet is saved just as its preview showed, and that I'm told if it isn't.
  - What it did: it said "Saved 1 count." and went to the Pools screen. Jan 7 still had 100.
- Input, an invitation: an admin invites Di, and the replies are lost. They choose "Withdraw the invitation", which works, and invite her again with the same name, address and role. This takes nobody else.
  - Right answer: Di is listed, and is mailed a link that works, since her first one has been withdrawn.
  - What it did: it said "The invitation is on its way." Di wasn't listed, and no mail was sent.
- Input, a disabling: an admin disables Cy, and the replies are lost. A technician enables him, and the admin, whose list shows that, chooses Disable again.
  - Right answer: Cy is disabled.
  - What it did: Cy stayed enabled, and signed in.
- Each time, the page also said "That was the same as your earlier try, so it's been saved only once." Inviting or disabling once more did work. It didn't happen when the same page reversed a disabling or a correction, and then made it again.

**2. A no-break space splits one species in two.**
- Input: open a pool for "King Salmon" in January 2026, and one for January 2027 whose name has U+00A0 in place of the space, as a name that's pasted from a document may. Import `Date,King Salmon` with 1,000 fish for Jan 5 of each year.
- Right answer: they're one species. NOTES.md says that species are the same if their names differ only in case or spacing, and the sheet did fill both pools from its one column.
- What it did: the standings offered "King Salmon" twice, and the 2027 pool had no 2026 run or "Target, in 2026". U+3000 does the same. With two plain spaces, they're one species.

### For the owner to decide
None of these breaks a written rule, but each could hurt someone. All were tried.
- **An admin who's removed can get back in.** Eve invites a second address of hers as an admin, and is then disabled. The link still works, so she signs in by it and disables the admin who removed her. People lists the invitation, but not who sent it. Should disabling someone end the invitations that they sent?
- **A technician who plays can lock a rival out, and the history doesn't show it.** Ann moves by mistake, and Tess disables her. Ann can't sign in or undo until she's enabled again.
- **A technician can make their entries read as someone else's.** Tess enters a count, and renames herself "Аdmin", with a Cyrillic "А". The history then gives that name for her count, and doesn't list the renaming. A player can pass as "ann" in the same way, by U+202E followed by "nna".
- **Typing MST as the time zone, and pressing Enter, chooses Europe/Amsterdam.** EST chooses America/Creston, though MST and EST are both in the list. The field shows the change, but a second Enter opens the pool, whose page doesn't name its zone. After the first claim, it can't be changed.
- **A start that's moved back over New Year changes the season for good.** Once someone has claimed, changing Jan 1, 2027 to Dec 31, 2026 turns Coho 2027 into Coho 2026, with no warning. Changing it back is refused.
- **A species with a spring and a fall run is compared with the wrong one.** With Chinook pools for January to March 2026 and for September to November, a pool for January 2027 says "Target, in 2026: Oct 3", though the matching run reached it on Feb 1. Both past pools are titled "Chinook 2026".
- **Someone else's day can be labeled "You".** The calendar, and the chart on a phone, show only a name's first word. So You Chen is "You" to everyone, and only the color tells that day from the reader's own.
- **An invitation that can't be mailed is still accepted.** With a relay that takes only ASCII addresses, zoë@example.com got no mail, and only the server's log said so.

### What else was tried, and held
- **Accounts:** withdrawing or inviting again someone who has accepted, or who outranks the caller; a disabled invitee's link; odd and malformed addresses; restarting with ADMIN_EMAIL set to a player, an invitee, or a demoted or disabled admin; old sessions and links after a change of password; and signing out with a second tab open, and then going Back.
- **Saved data:** data from three earlier commits, including 371ef83, opened unchanged, and its moves could be undone. A journal that was halved or emptied was refused, and so were a second server on the same folder and DATA_THERE with no data.
- **Size:** with 100 pools of a year's counts, and 4,400 picks in one more, each query that was timed took under 0.1 s. So did sheets of 200,000 quotes or combining marks. A visitor's or a player's 60 MB sheet was refused at once.
- **The page:** a count's form after Cancel, Escape, a reload or Back; figures such as 1.200 and 12,5; jumping to another pool with a dialog open; a double click or a held Enter on a day; a half-erased last day to join; the same file chosen again after it changed; species with &, + or # in the standings' address; five other languages; and a lost reply to opening a pool.

## 2027-01-09, at 615f3d1
Two bugs were found. Neither loses saved data, or miscounts a result.

### Bugs, worst first
**1. After an undo, the page can say that a move was made when it wasn't.**
- Input: Ann holds Mar 10 for 100 points, and moves to Mar 20. The move is saved, but its replies are lost for 45 seconds, so the page says "This may or may not have been saved." She sees that it was, and presses "Undo my move", which works. Without reloading, she then chooses Mar 20 again, and confirms. In a scene, that's `before_a_slip()`, `tab.set_network(:lost_reply(100), only: "take_day")`, the move, `wait(45s)`, `:ok`, the undo, and the same move.
- Right answer: she holds Mar 20 for 50 points. It's a free day that's still to come, and she agreed to its price, so the rules allow the move. At the least, she mustn't be told that it's hers.
- What it did: it said "Mar 20 is yours." and "That was the same as your earlier try, so it's been saved only once." No move was saved. She still held Mar 10, as the banner and the calendar showed, and anyone could take Mar 20. Choosing it once more did move her.
- It happened in scenes, and in Chromium against the built server, behind a proxy that dropped those replies. It didn't after one lost reply and 45 seconds offline, or after a late reply.

**2. A player can take someone else's name by adding an invisible character.**
- Input: one player is named "ann". Another goes to Your account, and changes their name to "ann" followed by U+FFFC, U+FFF9 or U+2800. "Admin" followed by U+FFFC works too.
- Right answer: "Someone already has that name.", as with U+200B. NOTES.md says that names are the same if they differ only in invisible characters, and that nobody takes a name that someone else has.
- What it did: it saved all three. In Chromium, the Players table then had four rows that each read "ann". Control characters such as U+0001 and U+007F are accepted too, though Chromium drew a box for those. So is U+2800 by itself, which is a name with nothing to see.

### For the owner to decide
Each of these follows the rules as they're written, but could hurt a player. All were tried.
- **A rival can block an undo for free.** Ann slips from Mar 10 to Mar 20 at 12:00:00. Bo moves to Mar 10 at 12:00:20, so her undo is refused. He undoes his own move at 12:05:10, when it's too late for hers. He still plays for 100 points, and she for 50. This bears on the first question in NOTES.md, since his five minutes always outlast hers.
- **An accepted undo can be taken away.** Ann moves from Mar 10 to Mar 31 at 23:58 on Mar 9, and undoes it at 00:01. The target is reached on Mar 10, her own day, and Bo wins with Mar 16. That's the second question in NOTES.md.
- **Ditto marks in a sheet's notes drop a day.** Four lines have 100, 200, 300 and 400 fish, and the second and third have just `"` as their note. The two marks are read as one quoted cell, so the 300 is never saved, and a target of 600 is reached a day late. The preview has 3 new days, and lists no mistake and no skipped figure. Should a note that swallows a dated line be refused, or shown?
- **An unquoted 1,200 can be read as two species' counts.** Under `Date,Coho,Pink,Notes`, the line `2027-01-01,1,200,5` gives 1 Coho and 200 Pink, with no mistake. README.md warns of it, but the page doesn't.
- **A technician who plays can make themselves the winner.** With Ann's win on Mar 10 showing, Tess corrects that day from 1,000 to 999, enters 1 fish for her own day, and wins. Only the history shows it.
- **A pool with no last day to join rewards waiting.** With 990 of 1,000 fish counted, Cy claims the next day, and wins the whole prize.
- **Putting the server's clock back can let a late move win.** Bo moves on Mar 9, the clock goes back to Mar 7, and someone else moves. The target's day turns out to be Mar 8, but nothing is set aside, and Bo wins by his move.

### What else was tried, and held
- **The built server:** calls by visitors, players and technicians that aren't theirs to make; 16 moves to one day at once, and 16 undos at once, with a kill and a restart among them; two admins demoting each other at once; odd numbers for an undo; and seasons in the years 0 and 9999.
- **Sheets:** 1,500 written by Python's csv module, with commas or tabs and awkward notes, whose previews all had the right days and totals; unclosed quotes; one sheet pasted under another; empty, cut-off, binary and UTF-16 files; and 2,000 lines through Chromium. The fullest sheet that's allowed saved in under a second.
- **The page:** confirming a second move while the first is on its way, or after a move in another tab; moving and undoing over and over; going Back to an offer that has run out; lost replies to an undo and to a sheet; a count or a pool that changes while its form is open; time zones a day apart; and a phone's width.
