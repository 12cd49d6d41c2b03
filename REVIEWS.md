# Reviews

## 2027-01-07, at 8d03e91
**No bug was found.**

### What was tried
These ran on the built server, apart from the clock jumps, which were simulated.
- **Input:** capitals, CR LF, odd names, malformed and huge times, lines of 1,024 and 1,025 bytes, an HTTP request, the server's own replies sent back to it, leaving straight after a guess, and half an hour of silence.
- **Rounds:** 100,000 from 50 connections at once. Their sightings, gaps, errors, scores and best rounds all agreed with a separate calculation. The rise times weren't checked against another model of the sky.
- **Contests:** seven one-minute contests against a separate model, with ties, totals of 0, names such as `an`, `ann` and `ann-2`, three guesses at once for each satellite, and kills. The first was saved by the previous build. Data from before turns were numbered kept its order too.
- **Faults:** kills and shutdowns under load, which lost nothing that had been confirmed. A disk that fails or hangs across a closing, a clock that jumps either way, a second server on the same folder, a linked folder, and each data file removed, cut short or altered.
- **Size:** floods of `play`, a full listener, an address's 500 names, and slow/full_contest.py with its 100,000 entrants.

### For the owner to decide
Each was seen, and could hurt a player. They look deliberate, or come from the library's store.
1. **A slip of the keys can spend a contest guess.** After `contest 4`, typing `4 16:15` gives "Your guess for satellite 4 is in: day 4 16:15:00", though the cutoff was on day 142. It's final, and too far off to score. `1 6:15`, for `16:15`, is likewise taken as day 1. Neither `help` nor README.md says that the word `day` may be left out. Should a contest refuse a guess before the cutoff, which can never be right?
2. **A guess can go to an earlier satellite.** With satellite 4 guessed, type `contest 1`, `contest 4` and `16:15`. The second reply only gives the saved guess, and the time then becomes the final guess for satellite 1, as NOTES.md allows.
3. **A name can be lost for good.** A stranger can register a name that someone else has rounds under. And if the client leaves or the server is killed just as a registration is saved, the name is taken and nobody has its key. Eight kills, each with 20 clients registering, left 47 such names.
4. **One person can fill the standings.** One address registered 498 names and spread their guesses two minutes apart, without studying the sightings. It scored 1,000 and took all ten rows. From 200 addresses, the table of 100,000 players was full in minutes, and nobody new could then register.
5. **Damage to the data folder can lose confirmed data with little warning.** After a kill, state.1 was cut to half its length. The server started with 7 of its 30 players, and a stranger could register a lost name. The log only said that 75 bytes of an incomplete line were removed. The same damage after a clean stop is refused. And when the folder was swapped for a copy while in use, one more registration was confirmed before saving stopped, and it was missing after a restart.
6. **A clock that's briefly a year fast stops the contests for a year.** The open contest closed at once, and the next was to close on 2028-03-01, even after the clock was put right and the server restarted. The ticket accepts that nothing ends a contest early.
7. **`best` leaves out the open contest,** though the ticket counts every contest with a guess. That's the open question in NOTES.md. Counting it would show how close a guess was, so leaving it out looks right.

## 2027-01-07, at 3385179
**No bug was found.** This review looked where the one above didn't, and that one's seven points still stand.

### What was tried
All of it ran on the built server.
- **The sky:** a separate program fitted an orbit to the sightings of each of 3,000 rounds, and then watched it each second. No rise was left out or made up, every answer was within 6 seconds of its prediction, and the fitted elements agreed with the ranges in NOTES.md.
- **Input:** telnet's opening bytes, a byte order mark, CR alone, NUL, backspace, tabs, non-ASCII spaces and digits, signs and `_` in numbers, names such as `quit` and `12`, and registering several names on one connection.
- **Starting:** odd values for each option, IPv6, another time zone, and a data folder that holds other files or is a file.
- **Faults:** 29 kills while 20,000 entrants guessed through one-minute contests, 16 of them aimed at the store's rewriting of its log. No best contest total fell, and no confirmed guess in the open contest was lost. The server was also suspended across a closing.
- **Size:** 100,000 addresses with a name each. A memory limit of 24 MB, under which saves were refused with a clear reply, and every key still worked after a kill. A guess ten seconds before a closing, which was taken at once while 2,000 connections flooded `play`.

### For the owner to decide
Each was seen, and could hurt a player. They look deliberate, or involve an older build.
1. **Going back one release can lose a best contest total for good.** Ann scored 5,000. The previous build (da7eece) then opened that data with no warning, and she scored 0 in each of its next two contests. Back on today's build, `best ann` gave `Best contest total: 0`. README.md says that it's kept for good, and doesn't warn against going back.
2. **A short program wins everything.** That fit, which is about 20 lines of C, scored 1,000 in all 3,000 rounds, and 5,000 in a contest in 0.1 seconds. NOTES.md calls this fair play. But ties are listed by who was first, so the first ten names to do it hold the rows of `top` for good.
3. **A few idle clients can keep every newcomer out.** With 1,024 file descriptors, one address opened 704 connections and ten more addresses opened one each. Each sent just one blank line. Everyone else was told that the server was full, and still was 70 seconds later. Anyone kept out until a closing would miss that contest.
4. **Some ordinary clients are dropped at their first line.** If telnet's option bytes or a UTF-8 byte order mark come before `play ann`, the reply is "That isn't a command. Connect again", and the connection is closed. The player can't see those bytes, and connecting again sends them again. A first line of `help contest` or `top 10` is dropped too, as NOTES.md allows.
