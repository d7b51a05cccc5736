# Reviews

## 2027-01-09, at 615f3d1
Two bugs were found. Neither loses saved data, or miscounts a result.

### Bugs, worst first
**1. After an undo, the page can say that a move was made when it wasn't.**
- Input: Ann holds Mar 10 for 100 points, and moves to Mar 20. The move is saved, but its replies are lost for 45 seconds, so the page says "This may or may not have been saved." She sees that it was, and presses "Undo my move", which works. Without reloading, she then chooses Mar 20 again, and confirms. In a scene, that's `before_a_slip()`, `tab.set_network(:lost_reply(100), only: "take_day")`, the move, `wait(45s)`, `:ok`, the undo, and the same move.
- Right answer: she holds Mar 20 for 50 points. It's a free day that's still to come, and she agreed to its price, so the rules allow the move. At the least, she mustn't be told that it's hers.
- What it did: it said "Mar 20 is yours." and "That was the same as your earlier try, so it's been saved only once." No move was saved. She still held Mar 10, as the banner and the calendar showed, and anyone could take Mar 20. Choosing it once more did move her.
- It happened in scenes, and in Chromium against the built server, behind a proxy that dropped those replies. It didn't after one lost reply and 45 seconds offline, or after a late reply.

**2. A player can take someone else's name by adding an invisible character.**
- Input: one player is named "ann". Another goes to Your account, and changes their name to "ann" followed by U+FFFC, U+FFF9 or U+2800. "Admin" followed by U+FFFC works too.
- Right answer: "Someone already has that name.", as with U+200B. NOTES.md says that names are the same if they differ only in invisible characters, and that nobody takes a name that someone else has.
- What it did: it saved all three. In Chromium, the Players table then had four rows that each read "ann". Control characters such as U+0001 and U+007F are accepted too, though Chromium drew a box for those. So is U+2800 by itself, which is a name with nothing to see.

### For the owner to decide
Each of these follows the rules as they're written, but could hurt a player. All were tried.
- **A rival can block an undo for free.** Ann slips from Mar 10 to Mar 20 at 12:00:00. Bo moves to Mar 10 at 12:00:20, so her undo is refused. He undoes his own move at 12:05:10, when it's too late for hers. He still plays for 100 points, and she for 50. This bears on the first question in NOTES.md, since his five minutes always outlast hers.
- **An accepted undo can be taken away.** Ann moves from Mar 10 to Mar 31 at 23:58 on Mar 9, and undoes it at 00:01. The target is reached on Mar 10, her own day, and Bo wins with Mar 16. That's the second question in NOTES.md.
- **Ditto marks in a sheet's notes drop a day.** Four lines have 100, 200, 300 and 400 fish, and the second and third have just `"` as their note. The two marks are read as one quoted cell, so the 300 is never saved, and a target of 600 is reached a day late. The preview has 3 new days, and lists no mistake and no skipped figure. Should a note that swallows a dated line be refused, or shown?
- **An unquoted 1,200 can be read as two species' counts.** Under `Date,Coho,Pink,Notes`, the line `2027-01-01,1,200,5` gives 1 Coho and 200 Pink, with no mistake. README.md warns of it, but the page doesn't.
- **A technician who plays can make themselves the winner.** With Ann's win on Mar 10 showing, Tess corrects that day from 1,000 to 999, enters 1 fish for her own day, and wins. Only the history shows it.
- **A pool with no last day to join rewards waiting.** With 990 of 1,000 fish counted, Cy claims the next day, and wins the whole prize.
- **Putting the server's clock back can let a late move win.** Bo moves on Mar 9, the clock goes back to Mar 7, and someone else moves. The target's day turns out to be Mar 8, but nothing is set aside, and Bo wins by his move.

### What else was tried, and held
- **The built server:** calls by visitors, players and technicians that aren't theirs to make; 16 moves to one day at once, and 16 undos at once, with a kill and a restart among them; two admins demoting each other at once; odd numbers for an undo; and seasons in the years 0 and 9999.
- **Sheets:** 1,500 written by Python's csv module, with commas or tabs and awkward notes, whose previews all had the right days and totals; unclosed quotes; one sheet pasted under another; empty, cut-off, binary and UTF-16 files; and 2,000 lines through Chromium. The fullest sheet that's allowed saved in under a second.
- **The page:** confirming a second move while the first is on its way, or after a move in another tab; moving and undoing over and over; going Back to an offer that has run out; lost replies to an undo and to a sheet; a count or a pool that changes while its form is open; time zones a day apart; and a phone's width.
