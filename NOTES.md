# Notes

## Open questions
The brief leaves these open. Each says what the app does today.

- **May someone wait, and claim late for full points?** Yes, unless the pool has a last day to join. Set one to stop that. A new pool has none.
- **May the last day to join change once people have claimed?** Only until it has passed, and only to today, a later day or none. So nobody can be let in after it, even by agreement.
- **What is half of an odd number of points?** It's rounded down, so 25 becomes 12, and 1 becomes 0. A player with no points left can still move and still win.
- **What if the run never reaches the target?** Nobody wins. A technician can lengthen the season.
- **May a technician play?** Yes, though they know each count first, and can disable a rival or choose whether to lengthen a season. Everyone can see who entered and corrected each count, but not who edited a pool. The alternative is to bar them from the pools that they run.
- **Should a result ever be final?** None is. A technician can change a won pool's species, or start its season in the year before, which moves its points in the standings. An admin can correct it to under its target and call it off for good, and the history shows only the correction. The alternative is to lock a pool some days after it's decided.
- **Should anyone be able to join?** They can, so one person with several addresses can hold several days, or all of them. The alternative is to go by invitation, in share/joining.stet.
- **Must names differ?** No. Anyone can take another's name, and the history and the standings show only today's names. The alternative is to refuse a name that's in use.
- **Is a day with no count a day with no fish?** Until it's counted, yes. So a player can be told that they've been passed by, or that the run fell short, and still win by a late count. The alternative is to say neither until every day has a count.
- **Which season is a winter's run in?** The year in which its counting starts. So runs that start in January and the next December share a season in the standings, and the first isn't charted behind the second. The alternative is to have the technician name the season.

## Who may do what
- **A visitor** can join or sign in, and sees nothing else.
- **A player** sees every pool, count, guess and standing, and the other players' names. They claim and move their own guess, and change their own name and password.
- **A technician** also opens and edits pools, enters and corrects counts, sees email addresses, and invites and disables players.
- **An admin** also gives out roles, and can call off a pool.

## Rules that always hold
- A day has only one owner, even when two people move at once.
- I hold one day in a pool, and nobody else can claim or move for me.
- I can only take a free day of the season that's after today, by the station's clock.
- If a pool has a last day to join, nobody makes a first claim after it. Once someone has claimed, no edit reopens it or moves it into the past.
- My first claim is free, and every move halves the points that I could win.
- I never pay for a move that I didn't agree to, or pay twice for one.
- Nobody can claim or move once the entered counts reach the target.
- No claim or move that's made on or after the target's day, by the station's clock, changes the result, unless the clock is put back.
- The nearest guess to the day that the total first reaches the target wins. A tie goes to the earlier date.
- Everyone who holds a day is listed, with the days on which they'd be nearest.
- Only the winner scores, and the standings are the sum of what each player has won.
- Only a technician or an admin enters counts, and only for a day of the season that has begun.
- No claim, move or count is ever erased. A correction keeps the figure that it replaces.
- Once someone has claimed a day, the target, the prize and the time zone can't change.

## Other rules
- Claims and moves are accepted and shown until the entered counts reach the target. Those from the target's day on are then set aside, and the guesses count as they stood at the end of the day before.
- Before I confirm a claim or a move, I'm told that it won't count if the target is reached today. If it's set aside, the page doesn't say that the fish had passed, since a daily count can't tell.
- The result always follows the counts. A correction can change the winner and the standings, and one that takes the total back under the target reopens the pool, with any moves that had been set aside.
- If the server's clock is put back, a claim or a move that was saved before one that's in time is in time too, whatever its date.
- Counting can go on after the target.
- A player can move up to 366 times in a pool, so that nobody can fill the server with moves that cost nothing.
- A day that someone leaves is free at once. Going back to it is another move.
- A season lasts up to 366 days. Once it has a guess or a count, it can only grow.
- After the last day to join, those who have a day can still move.
- A pool can be called off until the entered counts reach its target. That's final, and nobody scores.
- Players with equal points share a rank.
- Species are the same if their names differ only in case or spacing.
- A disabled player's guesses and points stay.
- A page that's left open keeps up with other people's changes and with the station's date. It asks for a new sign-in 30 days after the last one.
- The forecast carries on the pace of the seven days up to the latest count. It never affects a result.
- The chart also shows the species' latest earlier season, and its scale ends at about twice the target, however large the run.
