# Notes

## Open questions
None.

## Rules that must always hold
1. Nobody is ever shown a satellite's period, phase or inclination, or the observer's latitude, in a reply or in the log, and they're never saved.
2. My error is how far I was from the true rise, in whole minutes with a half rounded up, whether I was early or late.
3. A worse guess never scores more, and no score is negative.
4. The puzzle is honest. The sightings are the satellite's last rises before the cutoff, in strictly increasing order and with none left out, and I'm scored against its very next one.
5. I get one guess at a round, and nobody sees the answer while it can still be guessed.
6. My best rounds and my total only change when a round is played under my name. Once I'm told that a round is among my best, only a better round can push it out.
7. My place is one more than the number of players with a higher total. A round under my name never moves me down the leaders' table, whoever plays it.
8. My key is never logged, or saved in a form that would let someone log in.
9. Everyone in a contest gets the same puzzles, and is scored against the same rises.
10. Until a contest closes, only its puzzles give any hint of its answers. Even the refusal of a guess tells me nothing that the puzzle didn't.
11. Only someone with my key can guess for me in a contest, once for each satellite, and only for the one that `contest` last told them about.
12. A contest guess is only entered if it's within the 24 hours from its cutoff, and the true rise is never refused.
13. A contest keeps its puzzles, its closing time and each guess that was said to be in, even through a crash. Once closed it never reopens, even if the clock is set back.
14. My best contest total is one that I really scored, in the contest that it names. It never falls, and only a higher total of mine replaces it.

## Other rules
**Rounds**
- An orbit is a circle around a planet with the Earth's size, mass and spin. Its period is 95 to 180 minutes, and its inclination 25° to 100°. The observer's latitude, north or south, is at most the inclination, and at most 65°. Each element is drawn evenly over its range.
- A rise is the first whole second at which the satellite is above a flat horizon, by day or night. A rise right at the cutoff is the answer.
- The cutoff is a whole minute on one of days 8 to 365. Working out the orbit from the sightings is fair play.
- Rounds are unlimited, and free to skip.
- Between equal rounds, the earlier stays ahead. Dates are in UTC.
- A round is saved even if the player has left. Its verdict is sent first, and the line about the save follows. While the disk hangs, that line and the connection's later commands wait, for as long as it takes.

**Guesses**
- A guess may start with the word `guess`. Its day is from 1 to 9999, and any other makes it a mistyped time, which isn't a guess.
- One round or contest satellite at most is pending, and a guess goes to that. With none, the reply points to `play`, and to `contest` too if the player is logged in.
- Starting a round, being shown a satellite, logging in or disconnecting drops what's pending, with no score and no answer shown. A refused command drops nothing. A `contest` that only gives a saved guess, or says that all five are in, drops a satellite but not a round.
- A contest guess ends its satellite if it's taken, late or not the first. It's late if it comes to be saved at or after the closing time. If the disk fails, the satellite stays pending, so the guess can be typed again.
- The refusal of a contest guess outside the 24 hours comes before any other reply to it, even once the contest has closed or while the disk hangs. Such a guess that an earlier build saved is scored like any other.

**Names**
- A name has 1 to 20 letters (a to z), digits, `-` or `_`, and a key has 16 letters and digits. Case is ignored in names, keys and commands.
- `results` shows the guesses of the connection's name, even without a login. `play` with no name, or with the login's own, stays logged in.
- An address's 500 names a day are counted since the server started. A name counts while it's being saved, and afterward only if it was added or may have been.
- Each registration is one of its address's 500 names, even if the name has rounds. A registered name is one of the 100,000 players, so its first round counts toward neither limit.
- Past either limit, or if the disk fails, the player is told that the round or the registration wasn't saved, or may not have been. A registration that may not have been saved shows its key, but doesn't log in.

**The leaders**
- Turns go by the order of the rounds, whatever the clock says. A round that leaves a total as it was leaves its turn too, even if it's kept among the best. Players who were saved before there were turns, and whose totals haven't changed since, come first among their equals, in the order that they had then.
- `top` and `results` list ten rows at most. The asker's own row, if they have one and it isn't among them, follows a line of `...`. Both stay quick with a full table, wherever the asker stands.

**Contests**
- The first contest opens when the server starts. Each closes at the first closing time after it opened, so none are held while the server is stopped.
- A contest is only closed once that's saved. If the disk fails at the closing time, `contest` and `results` say so, and no guess is taken, until it works again. If it hangs, they wait.
- A last guess sets its player's turn among equals even if it scored nothing.
- A best contest total may be 0. In data from before there were any, the contest that `results` showed counts, and so does an earlier one if the player's entry in it was still saved.
- If a player has a guess in a contest that's due to close, `best` for that player waits for the closing to be saved, but for a second at most. If the disk fails or hangs, it then answers without that contest.

**Connections and hosting**
- The server takes as many connections as fit in half of its memory, at 160 KB each, and in three quarters of its file descriptors. A newcomer is then told that it's full, unless there's a connection to drop that has sent nothing. A blank line, a byte order mark or an option request counts as something.
- A connection is closed after a minute of not reading a reply that's held up. An unknown command never closes it, even as its first line, and nothing that follows `quit` runs.
- Blank lines are ignored. So is a last line with no line ending, since it may be a guess that was cut short.
- Before its first line, a connection may send UTF-8 byte order marks and telnet's three-byte option requests (255, one of 251 to 254, and the option), in any order. They're ignored and never answered, and don't count toward the line's length. Later on, they're part of a line.
- A connection that begins as a web browser's does, with HTTP, TLS or STUN, is closed, and none of its lines runs.
- Only its owner can read the data folder. A server that can't listen on its address exits with status 1.
