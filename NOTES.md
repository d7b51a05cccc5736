# Notes

## Open questions
There are none.

## Who may do what
- **A visitor** can sign in, and sees nothing else. Their page says to ask the station for an invitation.
- **A player** sees every pool, count, guess and standing, and the other players' names. They claim and move their own guess, undo their own move, and change their own name and password.
- **A technician** also opens and edits pools, enters, imports and corrects counts, sees email addresses, and invites and disables players. They may play, even in a pool that they run.
- **An admin** also gives out roles, and can call off a pool.

## Rules that always hold
- A day has only one owner, even when two people move at once.
- I hold one day in a pool, and nobody else can claim or move for me.
- I can only claim or move to a free day of the season that's after today, by the station's clock. An undo needs a free day too, but it may have begun or passed.
- If a pool has a last day to join, nobody makes a first claim after it. Once someone has claimed, no edit reopens it or moves it into the past.
- My first claim is free, and every move halves the points that I could win, unless it's undone.
- I never pay for a move that I didn't agree to, or pay twice for one.
- The page never tells me that something was saved when it wasn't, and a lost reply never charges me twice.
- An undo gives back exactly the day and the points that its move took, and never more.
- Only I can undo my move, only once, and only within five minutes.
- Nobody can claim, move or undo once the entered counts reach the target.
- No claim, move or undo that's made on or after the target's day, by the station's clock, changes the result, unless the clock is put back.
- The nearest guess to the day that the total first reaches the target wins. A tie goes to the earlier date.
- Everyone who holds a day is listed, with the days on which they'd be nearest.
- Only the winner scores, and the standings are the sum of what each player has won.
- Only a technician or an admin enters or imports counts, and only for a day of the season that has begun.
- No claim, move, undo or count is ever erased. A correction keeps the figure that it replaces.
- A sheet is saved whole, just as its preview showed, or not at all. Nobody ever sees part of one, even after a race or a crash.
- A ditto mark in place of a note changes no count.
- A sheet never erases a count, and replaces one only if I asked. It never opens a pool or changes its terms.
- Once someone has claimed a day, the target, the prize and the time zone can't change.
- Every change to a pool's terms is in its history, for good, and so is its calling off.
- Nobody takes a name that someone else has, even when two ask at once.
- People join only by invitation.
- Nobody joins by an invitation whose recorded sender has since been disabled or demoted.

## Other rules
- Claims, moves and undos are accepted and shown as usual until the entered counts reach the target. Those from the target's day on are then set aside, and the guesses count as they stood at the end of the day before.
- Before I confirm a claim or a move, I'm told that it won't count if the target is reached today. If it's set aside, the page doesn't say that the fish had passed, since a daily count can't tell.
- No result is final, unless the pool is called off. A correction can change the winner and the standings, and one that takes the total back under the target reopens the pool, with any moves and undos that had been set aside.
- If the server's clock is put back, a claim, a move or an undo that was saved before one that's in time is in time too, whatever its date.
- A day with no count adds no fish. If I've been passed by, I'm warned how many days up to the end of my stretch have no count, and that a late count could change this. Everyone gets that warning for the whole season if the run fell short, and for the days before the target's if it was reached.
- If the run falls short, nobody wins. A technician can lengthen the season.
- Counting can go on after the target.
- Halves round down, so 25 points become 12, and 1 becomes 0. A player with no points left can still move and still win.
- A player can move up to 366 times in a pool, so that nobody can fill the server with moves that cost nothing. An undone move still uses one up, and its undo doesn't, so the last can be undone too.
- A day that someone leaves, by a move or an undo, is free at once. Going back to it is another move, unless it's by an undo.
- The day that I left isn't kept for me during the five minutes. My undo is refused while someone else holds it, and I'm told who.
- An undo doesn't get past the target. It's refused once the entered counts reach it, and set aside if it was made on or after the target's day. So if I move at 23:58, undo it at 00:01, and the target is reached on that new day, the move stands, at its price.
- For five minutes after I move, the pool's page offers me "Undo my move", even after a reload or a restart, and the move's confirmation says so. The offer goes from an open page when time is up, or the pool is decided or called off. While someone else holds the day that I left, it says so in place of the button.
- The five minutes go by the server's clock, and exactly five is too late. If that clock is put back to before the move, they begin when it gets there again.
- Only my latest move in a pool can be undone, and undoing it doesn't offer the one before. A first claim can't be undone, and nor can an undo.
- An undo is for the move that my page showed, so it's refused if I've moved again since. A refused undo tells me why, and changes nothing.
- An undone move isn't counted in the Players table or the standings. The history marks it "undone", and lists the undo with my name, the time and the day that I went back to.
- If the station's date has changed since my move, the offer says that an undo won't count if the target is reached today. A move that stands because its undo was set aside isn't marked "undone". Wherever the claims and moves that are set aside are counted, undos are counted apart.
- A season lasts up to 366 days. Once it has a guess or a count, it can only grow.
- A pool's season, in the standings and on the chart, is the year in which its counting starts.
- Only the form for a new pool requires a last day to join. The server accepts a pool without one, and an edit can remove it, and then anyone can make a first claim for full points while it's open.
- Once someone has claimed, the last day to join can change only until it has passed, and only to today, a later day or none. After it, those who have a day can still move.
- The history gives each edit's author and time, and the old and new value of each term that changed. An edit that's refused or changes nothing adds nothing. Edits from before the app recorded them aren't listed.
- A pool can be called off until the entered counts reach its target. That's final, and nobody scores.
- Players with equal points share a rank.
- Species are the same if their names differ only in case or spacing, whatever kind of space is used.
- Names are the same if they differ only in case, spacing or invisible characters. A name that's only spaces and invisible characters is refused as a blank one is, but anyone who already has one keeps it. Disabled and invited accounts hold theirs too. A name that only looks like another, such as "Admin" with a Cyrillic "А", is allowed.
- The history shows today's names, and a name that's given up is free at once.
- I may respell my own name, and so may an invitation that's sent again. Accounts that already share a name keep it, until they change it.
- An admin who's added at start-up gets the first free name of "Admin", "Admin 2", "Admin 3" and so on.
- A disabled player's guesses and points stay.
- A page that's left open keeps up with other people's changes and with the station's date. It asks for a new sign-in 30 days after the last one.
- If a save's replies were lost and I ask for the same thing again, it's saved only once while its change still stands. If that has been reversed or changed since, my request is carried out as a new one, or I'm told why not. A pool that I opened stands until it's called off, even if it's been edited.
- The forecast carries on the pace of the seven days up to the latest count. It never affects a result.
- The chart also shows the species' latest earlier season, and its scale ends at about twice the target, however large the run.
- Each figure of a sheet goes to every pool of its species whose season has that day, unless the pool is called off. One that no pool takes is skipped. A blank or missing cell leaves its day as it is.
- A figure that equals the saved count changes nothing. One that differs is left out, unless I tick "Replace counts that differ", which starts unticked. Then it's a correction.
- Blank lines don't count toward a sheet's 2,000, and nor do line breaks inside a quoted cell. The header does. A mistake's line number counts them all, so that it matches the text.
- A line with a note but no date is refused, even if it has no figures. Only a line whose cells are all blank is ignored.
- Any mistake refuses the whole sheet, and my text is kept. The first 20 are listed, each with its line, its reason and any column. They are: no Date column; two columns for the date or for one species; a missing, bad or repeated date; a bad figure, even one that would be skipped; more cells than the header has, even blank ones; a quote that doesn't close properly; and a figure for a day that hasn't begun at the station of a pool that would take it.
- A sheet's preview saves nothing. It names the ignored columns, and counts the skipped figures. For each pool that a figure goes to, it gives the title and the target, how many days are new or the same, each day that differs, the total afterwards, and the result before and after. If nothing would change, it says so and offers no save.
- If the preview would read differently by the time my save arrives, nothing is saved, and I'm told and shown the new one. Other changes don't stop it. A lost reply never saves a sheet twice.
- An imported count is an ordinary count. The history lists it with my name and the time, marked "from a sheet".
