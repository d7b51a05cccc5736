# Notes
These add to the rules in SPEC.md and README.md. "Today" is always the date at the pool's station.

## Rules that always hold
- A day has only one owner, even when two people move at once. I hold one day in a pool, and nobody else can claim, move or undo for me.
- I can only claim or move to a free day of the season that's after today. Nobody makes a first claim after a pool's last day to join.
- My first claim is free, and every move halves the points that I could win, unless it's undone. I never pay for a move that I didn't agree to, or pay twice for one, even if a reply is lost.
- I can only undo my latest move, once, within five minutes, and while the day that it left is free. That gives back exactly the day and the points that the move took.
- Nobody can claim, move or undo once the entered counts reach the target. None that's made on or after the target's day changes the result, unless the server's clock is put back.
- The nearest guess to the day that the total first reaches the target wins, and a tie goes to the earlier date. Only the winner scores, and the standings are the sum of what each player has won.
- Everyone who holds a day is listed, with the days on which they'd be nearest.
- Once someone has claimed a day, the target, the prize and the time zone can't change, and no edit reopens the pool to newcomers or moves its last day to join into the past.
- Only a technician or an admin enters or imports counts, and only for a day of the season that has begun.
- No claim, move, undo or count is ever erased, and a correction keeps the figure that it replaces. Every change to a pool's terms is in its history for good, and so is its calling off.
- A sheet is saved whole and once, just as its preview showed, or not at all. Nobody sees part of one, even after a race or a crash. It replaces a count only if I asked, and never opens a pool or changes its terms. A ditto mark in place of a note changes no count.
- The page never tells me that something was saved when it wasn't.
- Nobody takes a name that someone else has, even when two ask at once.
- People join only by invitation, and never by one whose recorded sender has since been disabled or demoted.

## Other rules
### Claims and moves
- Halves round down, so 25 points become 12, and 1 becomes 0. A player with no points left can still move and still win.
- A player can move up to 366 times in a pool. An undone move still uses one up, and its undo doesn't, so the last can be undone too.
- A day that someone leaves, by a move or an undo, is free at once. Going back to it is another move, unless it's by an undo.
- Before I confirm a claim or a move, I'm told that it won't count if the target is reached today. A move's confirmation also says that I can undo it.

### Undos
- A first claim can't be undone, and nor can an undo. Undoing a move doesn't offer the one before, and an undo is for the move that my page showed, so it's refused if I've moved again since. A refusal tells me why, and changes nothing.
- The day that I go back to may have begun or passed.
- The five minutes go by the server's clock, and exactly five is too late. If that clock is put back to before the move, they begin when it gets there again.
- The pool's page offers me "Undo my move", even after a reload or a restart, until time is up or the pool is decided or called off. While someone else holds the day that I left, it says who, in place of the button. If the date has changed since my move, it says that an undo won't count if the target is reached today.
- An undone move isn't counted in the Players table or the standings. The history marks it "undone", and lists the undo with my name, the time and the day that I went back to.

### Results
- Once the target is reached, the guesses count as they stood at the end of the day before. Later claims, moves and undos are set aside, and the page says how many, counting the undos apart. It doesn't say that the fish had passed, since a daily count can't tell.
- So if I move at 23:58, undo it at 00:01, and the target is reached on that new day, the move stands at its price, and isn't marked "undone".
- If the server's clock is put back, a claim, a move or an undo that was saved before one that's in time is in time too, whatever its date.
- Counting can go on after the target, and no result is final unless the pool is called off. A correction can change the winner and the standings. One that takes the total back under the target reopens the pool, with whatever had been set aside.
- If the run falls short, nobody wins. A technician can lengthen the season.
- A day with no count adds no fish. If I've been passed by, I'm warned how many days up to the end of my stretch have no count, and that a late count could change this. Everyone gets that warning for the whole season if the run fell short, and for the days before the target's if it was reached.
- Players with equal points share a rank.
- The forecast carries on the pace of the seven days up to the latest count, and never affects a result. The chart's scale ends at about twice the target, however large the run.

### A pool's terms
- A season lasts up to 366 days. Once it has a guess or a count, it can only grow.
- Only the form for a new pool requires a last day to join. In a pool that has none, anyone can make a first claim for full points while it's open.
- Once someone has claimed, the last day to join can change only until it has passed, and only to today, a later day or none. After it, those who have a day can still move.
- The history gives each edit's author and time, and the old and new value of each term that changed. An edit that's refused or changes nothing adds nothing.
- Nobody scores from a pool that's called off.
- Species are the same if their names differ only in case or spacing, whatever kind of space is used.

### Sheets
- Each figure goes to every pool of its species whose season has that day, unless the pool is called off. One that no pool takes is skipped. The history marks each count that's saved "from a sheet".
- A figure that equals the saved count changes nothing. One that differs is left out, unless I tick "Replace counts that differ", which starts unticked. Then it's a correction.
- The header counts toward a sheet's 2,000 lines, but blank lines don't, and nor do line breaks inside a quoted cell. A mistake's line number counts them all, so that it matches the text. A line is only blank if all its cells are, so one with just a note lacks its date.
- Any mistake refuses the whole sheet, and my text is kept. The first 20 are listed, each with its line, its reason and any column. They are: no Date column; two columns for the date or for one species; a missing, bad or repeated date; a bad figure, even one that would be skipped; more cells than the header has, even blank ones; a quote that doesn't close properly; and a figure for a day that hasn't begun at the station of a pool that would take it.
- A preview counts the skipped figures. For each pool that a figure goes to, it gives the title and the target, how many days are new or the same, each day that differs, the total afterwards, and the result before and after. If nothing would change, it says so and offers no save.
- If the preview would read differently by the time my save arrives, nothing is saved, and I'm told and shown the new one. Other changes don't stop it.

### People
- A visitor's page says to ask the station for an invitation, and a request to join is refused.
- An invitation's link works for a week, and one for a forgotten password for an hour. If the server has no mail relay, asking for either is refused.
- A name that's only spaces and invisible characters is refused as a blank one is. Disabled and invited accounts hold their names too, and one that's given up is free at once. I may respell my own, even if an older account shares it, and so may an invitation that's sent again. The history shows today's names.
- An admin who's added at start-up gets the first free name of "Admin", "Admin 2", "Admin 3" and so on.
- A disabled player's guesses and points stay.

### An open page
- A page that's left open keeps up with other people's changes and with the station's date. It asks for a new sign-in 30 days after the last one.
- If a save's replies were lost and I ask for the same thing again, it's saved only once while its change still stands. If that has been reversed or changed since, my request is carried out as a new one, or I'm told why not. A pool that I opened stands until it's called off, even if it's been edited.
