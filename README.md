# Guess the Rise

A line-by-line game over TCP. The server invents a satellite, lists its last ten rises, and scores your prediction of the next one. It keeps each player's five best rounds.

    stet build
    tmp/main --listen 127.0.0.1:7000 --data data

Then connect with any line client, such as `nc 127.0.0.1 7000`. A round goes like this:

    play ann
    A new satellite! Its last 10 rises were:
      day 211 09:54:36
      day 211 11:58:03   2h 03m 27s later
      day 211 14:06:02   2h 07m 59s later
      day 211 16:15:54   2h 09m 52s later
      day 211 18:24:15   2h 08m 21s later
      day 211 20:31:19   2h 07m 04s later
      day 211 22:40:25   2h 09m 06s later
      day 212 09:55:52  11h 15m 27s later
      day 212 11:59:35   2h 03m 43s later
      day 212 14:07:43   2h 08m 08s later
    The cutoff is day 212 15:33:00. When does it next rise? (HH:MM)
    16:15
    It rose on day 212 16:17:34, and you said day 212 16:15:00.
    You were 3 minutes early, for a score of 769.
    That's your best round yet! Type 'play' for another satellite.

| Type | To |
|-|-|
| `play [NAME]` | start a round. The name is only needed the first time |
| `16:15` or `16:15:30` | guess the first such time from the cutoff on |
| `day 212 16:15` | guess a time on a given day |
| `best [NAME]` | see your best rounds, or another player's |
| `top` | see the ten players whose best rounds add up to the most |
| `help`, `quit` | list the commands, or leave |

The score is 10,000 / (10 + minutes off), rounded down. So it's 1,000 if you're spot on, and 500 if you're ten minutes off.

## What's proved
- The error is the distance from the round's answer in whole minutes, with a half rounded up, and is the same early or late.
- A score never rises as the error grows, and is never negative. Only an error of 0 scores 1,000.
- Every round has ten sightings, strictly increasing and all before the cutoff, and its answer is never before the cutoff.
- Of the rises that were found, none between the first sighting and the answer is left out. Finding them is only tested.
- A guess ends the round.
- A player's best rounds are in order, one only makes way for a better one, and no saved change makes them worse. That assumes that the library's store works.

The compiler also enforces that only src/orbit.stet can look at the elements, which are sealed, and that a round's answer is private until a guess uses the round up.

## What's only tested
- The rise times, against a separate model that watches the sky each second.
- That every satellite rises often enough for a round. That's also checked each time a round is made, and a failure would end just that connection.
- That src/orbit.stet gives out nothing but times: a round's replies have to match fixed patterns, and the log stays silent.
- Reading commands, wording replies, ranking the leaders, and the limits on names.
- That a confirmed round survives crashes, power failures and disk faults, and that rounds which end at once are all counted.
