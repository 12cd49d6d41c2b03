# Guess the Rise

This is a guessing game for amateur sky watchers, who play it a line at a time over TCP. The server invents a satellite, keeps its orbit secret, and lists the last ten times that it rose above the horizon. You study the rhythm, and predict when it will next rise. The server keeps each player's five best rounds, and holds a daily contest.

## Start the server
    stet build
    tmp/main --listen 127.0.0.1:7000 --data data

The server saves everything in the folder `data`, which it creates if it has to. Connect from another terminal with any line client, such as `nc 127.0.0.1 7000`.

## Play a round
In these examples, you type what comes after `> `. Each satellite and its cutoff are drawn at random, so your times and your score will differ.

    > play ann
    A new satellite! Its last 10 rises were:
       day 89 15:43:15
       day 89 17:25:56   1h 42m 41s later
       day 90 07:04:41  13h 38m 45s later
       day 90 08:43:45   1h 39m 04s later
       day 90 10:24:13   1h 40m 28s later
       day 90 12:05:13   1h 41m 00s later
       day 90 13:46:16   1h 41m 03s later
       day 90 15:27:29   1h 41m 13s later
       day 90 17:09:52   1h 42m 23s later
       day 91 06:49:23  13h 39m 31s later
    The cutoff is day 91 08:00:00. When does it next rise? (HH:MM)
    > 08:30
    It rose on day 91 08:28:11, and you said day 91 08:30:00.
    You were 2 minutes late, for a score of 833.
    That's your best round yet! Type 'play' for another satellite.

The cutoff is the moment when the watching stopped, and you're guessing the first rise from then on. The score is 10,000 / (10 + minutes off), rounded down. So it's 1,000 if you're spot on, and 500 if you're ten minutes off.

| Type | To |
|-|-|
| `play [NAME]` | start a round. The name is only needed the first time |
| `16:15` or `16:15:30` | guess the first such time from the cutoff on |
| `day 212 16:15` or `212 16:15` | guess a time on a given day |
| `best [NAME]` | see your best rounds and best contest total, or another player's |
| `top` | see the ten players whose best rounds add up to the most, and your own place if you aren't among them |
| `register NAME` | claim a name for the contest, get its key, and log in |
| `login NAME KEY` | log in again. `play` under another name logs out |
| `contest` or `contest 4` | see the first contest satellite that you haven't guessed, or pick one |
| `results` | see the answers and standings of the last contest that had a guess, and your own guesses |
| `help`, `quit` | list the commands, or leave |

Equal totals share a place, so places may run 1, 1, 3. They're listed by turn, which means that whoever reached the total first comes first.

## Enter the contest
Everyone gets the same five satellites, and one guess at each. Your key and each contest's satellites are drawn at random, and the closing time depends on today's date.

    > register ann
    You're registered and logged in as ann. Your key is nzwey4t2pt3uzlkf
    Keep it safe, since it won't be shown again. To log in, type 'login ann' and the key.
    > contest
    Contest satellite 1 of 5. Entries close at 2027-03-02 00:00 UTC.
    Its last 10 rises were:
      day 211 05:40:44
      day 211 07:21:55   1h 41m 11s later
      day 211 09:04:05   1h 42m 10s later
      day 211 22:44:16  13h 40m 11s later
      day 212 00:22:47   1h 38m 31s later
      day 212 02:03:03   1h 40m 16s later
      day 212 03:43:59   1h 40m 56s later
      day 212 05:25:02   1h 41m 03s later
      day 212 07:06:10   1h 41m 08s later
      day 212 08:48:08   1h 41m 58s later
    The cutoff is day 212 15:33:00. When does it next rise? (HH:MM)
    > 22:30
    Your guess for satellite 1 is in: day 212 22:30:00. Type 'contest' to go on, and 'results' once the contest has closed.

The first guess that's saved is final, and there's no verdict until the contest closes. A guess has to be at or after its cutoff, and less than 24 hours after it, as a time with no day always is. Any other is refused, and you can type another.

The standings go by the total of the scores. Among equals, whoever's last guess was saved first is listed first. Once a contest that you have a guess in has closed, `best` ends with your highest total in any one contest, and that contest's closing time. Anyone can see it, and it's kept however many contests follow.

A contest closes at midnight UTC, and the next one opens. If the host starts the server with `--contest-minutes N`, they close every N minutes from midnight instead, where N has to be a positive divisor of 1,440. A contest that's already open keeps its closing time.

## Limits
If you play:
- **A lost key is gone.** It's shown once, and the server only keeps a hash of it, so nobody can log in to that name again.
- **A name can be taken without anyone having its key.** That happens if you hang up, or the server crashes, after `register` is saved but before you've read the reply. You then need another name.
- **A stranger can register a name that you have rounds under.** You then can't enter the contest under it. Anyone can also `play` under any name, even a registered one.
- **One person could register several names,** and so get several tries at each satellite.
- **Keys aren't encrypted** on their way to or from the server.
- **Names can run out.** The server holds 100,000 players, and one address may add 500 names a day. Past that, a new name can't register, and its rounds are scored but not saved.
- **The server hangs up** after 30 minutes of silence, or a line of over 1,024 bytes.

If you host:
- **Idle clients can fill the server.** Each only has to send a blank line now and then. Newcomers are then told that it's full, and may miss a contest.
- **A clock that's briefly far ahead holds up the contests.** The open contest closes at once, and the next stays open until that far-off date, even after the clock is put right. There's no way to end a contest early.
- **A data file that's cut short after a crash can lose confirmed data with little warning.** The server starts with what's left, and the log only says that it removed an incomplete line. A stranger could then register a lost name.
- **Don't go back to an earlier build.** One from before there were best contest totals opens the same data without a warning, and can lose those totals for good.
- **The open contest's answers are in the data folder,** so whoever can read it can win.

## What's proved, and what's only tested
`stet prove` proves these rules, on the assumption that the library's store works:
- A round keeps nothing of its satellite but the sightings and the answer, and its puzzle depends on the satellite only through the sightings.
- There are ten sightings, strictly increasing and all before the cutoff. No rise that was found between the first of them and the answer is left out.
- A guess ends its round, and is judged against the puzzle that you were last sent. The error is in whole minutes with a half rounded up, early or late. A score never rises as the error grows, and is never negative.
- You're only told that a round is among your best, that you're registered or that a contest guess is in once the store has saved it.
- No saved change makes your best rounds worse or lowers their total. Other players' rounds, registering and contests leave them as they were.
- `login` succeeds exactly when your key matches the saved hash, and no saved change replaces or removes a key.
- A contest's puzzles, answers and closing time never change. Its answers make no difference to the puzzle that you're shown or to any best total until it has closed.
- A contest guess is only entered under your login, for the satellite that `contest` last told you about, and within the 24 hours from its cutoff. No saved change alters it.
- A contest total is the sum of its guesses' scores. Your best one is what you scored in the closed contest that it names, and it never falls.

It's checked as each round or contest is drawn that the satellite rises often enough, and next rises within 24 hours of the cutoff.

These are only tested, by `stet test --scripts`:
- The rise times are right, the draws vary, and keys are hashed and never reach the log or the disk.
- Your line is read and passed on correctly, the score follows its exact formula, and each reply has the right words and times.
- Best rounds are added up and listed correctly, and players and entrants get the right order and places.
- A save adds no round or guess but the one that you made.
- Contests close on time, and a guess in good time isn't called late.
- What was confirmed survives crashes, power failures and disk faults, and data from earlier builds still opens.
- The limits on names and connections hold, and replies stay quick with 100,000 players.

The proofs say nothing of how long a reply takes, or of a panic's message, which is logged.
