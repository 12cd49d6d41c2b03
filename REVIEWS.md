# Reviews

## 2027-01-07, at 8d03e91
**No bug was found.**

### What was tried
These ran on the built server, apart from the clock jumps, which were simulated.
- **Input:** capitals, CR LF, odd names, malformed and huge times, lines of 1,024 and 1,025 bytes, an HTTP request, the server's own replies sent back to it, leaving straight after a guess, and half an hour of silence.
- **Rounds:** 100,000 from 50 connections at once. Their sightings, gaps, errors, scores and best rounds all agreed with a separate calculation. The rise times weren't checked against another model of the sky.
- **Contests:** seven one-minute contests against a separate model, with ties, totals of 0, names such as `an`, `ann` and `ann-2`, three guesses at once for each satellite, and kills. The first was saved by the previous build. Data from before turns were numbered kept its order too.
- **Faults:** kills and shutdowns under load, which lost nothing that had been confirmed. A disk that fails or hangs across a closing, a clock that jumps either way, a second server on the same folder, a linked folder, and each data file removed, cut short or altered.
- **Size:** floods of `play`, a full listener, an address's 500 names, and slow/full_contest.py with its 100,000 entrants.

### For the owner to decide
Each was seen, and could hurt a player. They look deliberate, or come from the library's store.
1. **A slip of the keys can spend a contest guess.** After `contest 4`, typing `4 16:15` gives "Your guess for satellite 4 is in: day 4 16:15:00", though the cutoff was on day 142. It's final, and too far off to score. `1 6:15`, for `16:15`, is likewise taken as day 1. Neither `help` nor README.md says that the word `day` may be left out. Should a contest refuse a guess before the cutoff, which can never be right?
2. **A guess can go to an earlier satellite.** With satellite 4 guessed, type `contest 1`, `contest 4` and `16:15`. The second reply only gives the saved guess, and the time then becomes the final guess for satellite 1, as NOTES.md allows.
3. **A name can be lost for good.** A stranger can register a name that someone else has rounds under. And if the client leaves or the server is killed just as a registration is saved, the name is taken and nobody has its key. Eight kills, each with 20 clients registering, left 47 such names.
4. **One person can fill the standings.** One address registered 498 names and spread their guesses two minutes apart, without studying the sightings. It scored 1,000 and took all ten rows. From 200 addresses, the table of 100,000 players was full in minutes, and nobody new could then register.
5. **Damage to the data folder can lose confirmed data with little warning.** After a kill, state.1 was cut to half its length. The server started with 7 of its 30 players, and a stranger could register a lost name. The log only said that 75 bytes of an incomplete line were removed. The same damage after a clean stop is refused. And when the folder was swapped for a copy while in use, one more registration was confirmed before saving stopped, and it was missing after a restart.
6. **A clock that's briefly a year fast stops the contests for a year.** The open contest closed at once, and the next was to close on 2028-03-01, even after the clock was put right and the server restarted. The ticket accepts that nothing ends a contest early.
7. **`best` leaves out the open contest,** though the ticket counts every contest with a guess. That's the open question in NOTES.md. Counting it would show how close a guess was, so leaving it out looks right.
