# Notes

## Open questions
- **Should a name belong to one person?** The spec has no sign-in, so anyone can play under any name. That can only improve the name's best rounds, and never removes a better one.
- **May the true rise be shown once the guess is in?** It is, since a time isn't one of the elements. Someone who fits an orbit to the times can estimate the elements, as they could from the sightings alone.

## Rules that must always hold
1. Nobody is ever shown a satellite's period, phase or inclination, or the observer's latitude, in a reply or in the log.
2. My error is how far I was from the true rise, in whole minutes with a half rounded up, whether I was early or late.
3. A worse guess never scores more, and no score is negative.
4. The sightings are in strictly increasing order, and all come before the cutoff.
5. The puzzle is honest: the sightings are the satellite's last rises, with none left out, and I'm scored against its very next one.
6. I get one guess at a round, and nobody sees the answer before guessing.
7. Once I'm told that a round is among my best, only a better round of mine can push it out.
