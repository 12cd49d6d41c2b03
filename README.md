# Guess the Rise

A line-by-line game over TCP. The server invents a satellite, lists its last ten rises, and scores your prediction of the next one. It keeps each player's five best rounds, and holds a daily contest.

    stet build
    tmp/main --listen 127.0.0.1:7000 --data data

Then connect with any line client, such as `nc 127.0.0.1 7000`. A round goes like this:

    play ann
    A new satellite! Its last 10 rises were:
      day 211 09:54:36
      day 211 11:58:03   2h 03m 27s later
      day 211 14:06:02   2h 07m 59s later
      day 211 16:15:54   2h 09m 52s later
      day 211 18:24:15   2h 08m 21s later
      day 211 20:31:19   2h 07m 04s later
      day 211 22:40:25   2h 09m 06s later
      day 212 09:55:52  11h 15m 27s later
      day 212 11:59:35   2h 03m 43s later
      day 212 14:07:43   2h 08m 08s later
    The cutoff is day 212 15:33:00. When does it next rise? (HH:MM)
    16:15
    It rose on day 212 16:17:34, and you said day 212 16:15:00.
    You were 3 minutes early, for a score of 769.
    That's your best round yet! Type 'play' for another satellite.

| Type | To |
|-|-|
| `play [NAME]` | start a round. The name is only needed the first time |
| `16:15` or `16:15:30` | guess the first such time from the cutoff on |
| `day 212 16:15` | guess a time on a given day. The word `day` may be left out, as in `212 16:15` |
| `best [NAME]` | see your best rounds and best contest total, or another player's |
| `top` | see the ten players whose best rounds add up to the most, and your own place if you aren't among them |
| `register NAME` | claim a name for the contest, get its key, and log in |
| `login NAME KEY` | log in again. `play` under another name logs out |
| `contest` or `contest 4` | open the first contest satellite that you haven't guessed, or pick one |
| `results` | see the answers and standings of the last contest that had a guess, and your own guesses |
| `help`, `quit` | list the commands, or leave |

The score is 10,000 / (10 + minutes off), rounded down. So it's 1,000 if you're spot on, and 500 if you're ten minutes off.

Equal totals share a place, so places may run 1, 1, 3. Whoever reached the total first is listed first.

## The contest
Everyone gets the same five satellites, and one guess at each. The first guess that's saved is final, and there's no verdict until the contest closes:

    register ann
    You're registered and logged in as ann. Your key is nzwey4t2pt3uzlkf
    Keep it safe, since it won't be shown again. To log in, type 'login ann' and the key.
    contest 4
    Contest satellite 4 of 5. Entries close at 2027-03-02 00:00 UTC.
    Its last 10 rises were:
      …
    The cutoff is day 212 15:33:00. When does it next rise? (HH:MM)
    16:15
    Your guess for satellite 4 is in: day 212 16:15:00. Type 'contest' to go on, and 'results' once the contest has closed.

A contest guess has to be at or after its cutoff, and less than 24 hours after it, as a time with no day always is. Any other is refused: nothing is saved, and the satellite stays open. A round from `play` takes any day.

The standings go by the total of the scores. Among equals, whoever's last guess was saved first is listed first. Registering and contests don't change the best rounds or `top`, and anyone can still `play` under any name.

Once a contest that you have a guess in has closed, `best` ends with your highest total in any one contest, and that contest's closing time:

    Best contest total: 1500 (2027-03-02 00:00 UTC).

It's kept however many contests follow, and anyone can see it. Between equal totals, the earlier contest stays. The open contest doesn't count yet, since its total would hint at its answers.

A contest closes at midnight UTC, and the next one opens. With `--contest-minutes N`, they close every N minutes from midnight instead, where N has to be a positive divisor of 1,440. A contest that's already open keeps its closing time. There's no way to end a contest early, even one that opened while the clock was wrong.

- **A lost key is gone.** It's shown once, and the server only keeps a hash of it, so nobody can log in to that name again.
- **A name can be taken without anyone having its key.** That happens if you hang up, or the server crashes, after `register` is saved but before you've read the reply. The server can't know what you've read, so you then need another name.
- **Don't go back to an earlier build.** One from before there were best contest totals opens the same data without a warning, and can lose those totals for good.
- **One person could register several names,** and so get several tries at each satellite.
- Keys aren't encrypted on their way to or from the server, and the open contest's answers are in the data folder.

## What's proved
These gaps apply throughout:
- Every rule about saved data assumes that the library's store works.
- Reading your line is only tested. So is passing on the name or number that you type after `best`, `register` or `contest`.
- How a time is written is only tested, and so is a reply's wording, unless a rule below says what's in it.

**Secrets**
- A round keeps nothing of its satellite but the sightings and the answer, and the puzzle that you read depends on the satellite only through the sightings (src/secrecy.stet).
- Apart from the goodbye when it's cut off, a connection is sent nothing but fixed words, and the replies that were made for its commands, its guesses and its mistakes. The replies to `best` and `top` come from what's saved alone, and not from the open round.
- These proofs say nothing of how long a reply takes, or of a panic's message, which is logged.

**The connection**
- The game itself only hangs up when you type `quit`. The library's listener can still end a connection, as it does after silence, an overlong line or a browser's request, and that's only tested.

**The puzzle**
- Each round is about a satellite that was drawn for it, and neither that nor the cutoff is drawn a second time. The code that picks the period, inclination and latitude stays within the ranges in NOTES.md, and the cutoff is a whole minute on one of days 8 to 365. That the draws vary is only tested.
- Every round has ten sightings, strictly increasing and all before the cutoff, and its answer is never before the cutoff.
- The sightings and the answer are among the rises that were found for that satellite, and none between the first sighting and the answer is left out. Finding them is only tested.
- The reply to `play` has each sighting and the cutoff in it. Their order there, and the gaps between them, are only tested.

**The guess**
- Your guess is judged against the puzzle that your connection was last sent, and it ends the round.
- The error is the distance from the round's answer in whole minutes, with a half rounded up, and is the same early or late.
- A score never rises as the error grows, and is never negative. Only an error of 0 scores 1,000.
- The reply to a guess gives that round's answer, your guess, its error and its score.

**Best rounds**
- A guess records its own error and the date, once, under the name that you played as. That's tried even if the verdict can't be sent, unless your address is out of names. That nothing else is added to your own rounds along with it is only tested.
- Saving a round leaves every other player's best rounds and total as they were. No saved change edits two players' best rounds.
- A round's name only counts toward your address's limit if it was added, or you were told that it may have been. Whether a failed save gets "couldn't be saved" or "may not have been saved" is only tested.
- You're only told that a round is among your best once the store has saved it in that place, and only told that it isn't if you have five that are as good.
- A player's best rounds are in order. No saved change makes them worse, or removes one unless better rounds leave no room for it.

**The leaders**

Each player who reaches a new total is given a turn, and equal totals are listed by turn.
- No saved change lowers a player's total. One that leaves the total as it was leaves their turn among equals as it was too.
- A new turn is later than any that was given out before.
- Adding up a total, listing the players by total and turn, and counting their places are only tested.

**Names and keys**
- `login` succeeds exactly when your key matches the hash that's saved for that name. The hashing is only tested.
- `register` only logs you in once the store has saved the hash of the key that you're shown.
- When `login` or `register` is refused, your login and open round stay as they were.
- No saved change replaces or removes a key.
- `play` under another name logs out, and a connection that's logged in always has that name.
- Registering, guessing in a contest and closing one leave everyone's best rounds, total and turn as they were.

**The contest**
- Each puzzle is saved with its own answer, and `contest` replies with the saved puzzle, whoever asks. Its answer makes no difference to that reply.
- Your guess is entered under your login, and only for the satellite that `contest` last told your connection about. That no other guess is added along with it, for you or for anyone else, is only tested.
- A guess is only entered if it's within the 24 hours from the cutoff that you were shown. It's refused as one that can't be right exactly when it's outside them, whatever the answer is, and the satellite then stays open.
- A guess is only taken before its contest's closing time, and only if you haven't guessed that satellite. The code that decides this goes by nothing else, and so not by the answer. That it's given the right time, so that a guess in good time isn't called late, is only tested.
- You're only told that a guess is in once the store has saved it.
- No saved change alters a guess, or removes one before a later contest has results.
- Each total is the sum of its guesses' scores against that contest's rises.
- A contest's puzzles, rises and closing time never change. It's only replaced once its closing time has come, and only then do its rises go into the results.
- The rises, totals and guesses in `results` are all the closed contest's, and each error is measured from that satellite's rise. Listing the entrants in order, and counting their places, are only tested.
- That a contest is closed on time, and by the right schedule, is only tested.

**The best contest total**
- It's what you scored in the closed contest that it names.
- It's your highest total in the closed contests for which your guesses are still saved, and the earliest if there's a tie. If there's any such contest, you have a best total.
- No saved change lowers or removes it, and only a higher total of yours replaces it.
- The open contest's guesses and answers make no difference to it.
- If you have one, `best` ends with a line that gives it and its closing time. Otherwise it has no such line. Finding and listing the best rounds above that line, and the wait for a contest that's due to close, are only tested.

The compiler also enforces that:
- Only src/orbit.stet can look at the elements, which are sealed, and a satellite is only drawn by code that can't send or log anything.
- A round's answer is private to its module, and only a guess can have the round judged, which uses it up. The judged round can't be copied or dropped. The only other way to the answer is for drawing a contest, and only src/contest.stet can see the open contest's answers.
- Entering a guess takes a login, which only src/accounts.stet can make. A key's text is private to src/key.stet, apart from the two replies to `register` that show it.
- Playing logs nothing, apart from the listener's notices and whatever is logged while a round, a registration, a guess or a contest's closing is being saved.

## What's checked as it runs
That a satellite rises often enough for a round, and next rises within 24 hours of the cutoff. From that it's proved that each contest is drawn with answers that it wouldn't refuse. A failure would stop that round or contest from being made, and the proofs are about the ones that do get made. It's also tested, over the ranges and at their ends.

The store also checks each change before it's saved, against most of the proved rules about what no saved change may do.

## What's only tested
- The rise times, against a separate model that watches the sky each second.
- That each element is drawn anew, evenly over its whole range and apart from the others, and that cutoffs are spread over the year.
- That each command gets its reply, by comparing two connections with a plain model of the game. The built server's replies also have to match fixed patterns.
- Reading commands, writing times, the score's exact formula, the goodbye messages, and listing the best rounds.
- That a byte order mark and telnet's option requests are ignored at the start of a connection, however they're split, that a first line gets the same reply as a later one, and that none of a web browser's lines runs.
- That `top` has the right order, places and row of your own, against a plain model, with restarts and a clock that's set back. It also has to stay quick with a full table.
- That `contest`, guesses, `results` and the best contest totals agree with a plain model, with two connections, restarts, a changed schedule and a clock that jumps either way. `results` also has to stay quick with 100,000 entrants. slow/full_contest.py, which the gate doesn't run, holds three such contests on the built server, and times `best` and each closing.
- That keys are 16 random letters and digits, and never reach the log or the disk.
- That data from before turns were numbered opens in its old order and keeps it, that data from before there were contests opens, that the results in data from before there were best contest totals count toward them, and that a guess outside the 24 hours that an earlier build saved stays and is scored.
- The limits on names, from several addresses, with rounds that end at once, with registrations, and with a disk that fails.
- That a verdict arrives while the disk hangs, and so does the reply to `best`.
- That clients who never read their replies can't use up the server's memory.
- That a confirmed round survives crashes, power failures and disk faults, and that rounds which end at once are all counted.
- That a confirmed registration, guess, result or best contest total survives the same, and that only one of several registrations or guesses that arrive at once is taken.
