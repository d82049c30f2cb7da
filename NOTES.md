# Notes

## Open questions

- **Should the start of a split word be held back?** After `no` and then `ob`, the first line has
  already been read. Holding back every line that could begin a word would delay ordinary chat, so
  lines go out at once, and the piece that finishes the word is masked.
- **When is a word with spaces in it the word?** `no ob` should be caught, and `no objection` and
  `piano oboe` should not. So a split word has to start where a word starts and end where one ends.
  The price is that `xn o o b` isn't recognized.
- **Which wins, where a blocked word and an innocent one overlap?** SPEC.md promises both. The
  innocent word stays, and the rest of the blocked one is masked: `dum bass` becomes `*** bass`. But
  if no letter would be left to mask, as when `dum` has gone out and the next line is `bass`, the
  innocent word is masked, for every category that's found in it.

## Rules that always hold

1. I'm never shown a recognized word from a category that I block, whether it's in a message or in
   a name, disguised, or split across lines.
2. A listed innocent word reaches me intact, even if it contains a blocked one. The only
   exception is the overlap above.
3. Whatever isn't masked reaches me exactly as it was typed. Other people's settings don't change
   my copy.
4. When something of mine is withheld, I'm told why, and nobody else is. Nobody is told whose
   settings did it.
5. Only moderators change the lists, and a change that was confirmed survives a crash.
6. My lines reach my own lobby only, in order, and a player who stops reading holds nobody up.
