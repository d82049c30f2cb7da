# Notes

## Open questions

None.

## Rules that always hold

README.md's limits say what isn't recognized, and where a very slow scan gets past rules 1 and 2.

1. I'm never shown a recognized word from a category that I hide, whether it's in a message or in a
   name, disguised, or split across lines. Letters that look the same in Latin, Greek or Cyrillic are
   a disguise, and so are flags between its letters, though a flag never stands for a letter.
2. Lines are never held back. The piece that finishes a split word is masked, whatever its sender's
   name is.
3. A listed innocent word reaches me intact, even if it contains a blocked one, unless keeping it
   would show me every letter of a word from a category that I hide, which reaches outside it.
4. Whatever isn't masked reaches me exactly as it was typed. Other people's settings don't change
   my copy.
5. A word with gaps, and any standalone entry (`BLOCKWORD`), starts where a word starts, and ends
   where one ends or before an ending. It never starts at the end of a contraction, but a blocked
   word that's typed after a contraction, plainly or in disguise, is still hidden from me.
6. Where a standalone entry does stand alone, plainly or in disguise, it's hidden from me just as a
   `BLOCK` entry is. It never masks a character that the same word under `BLOCK` wouldn't.
7. A blocked word that's already complete never takes in my next word or line as more of its last
   letter.
8. When something of mine is withheld, I'm told why, and nobody else is. No line says whose
   settings did it, though in a lobby of two I can work that out.
9. My lines reach my own lobby only, in order. A player who stops reading holds nobody up, and being
   slowed for sending too fast never gets me cut off for reading too slowly.
10. `WHO` lists everyone in my own lobby, once each, and nobody from another. If I start from it, and
    follow the `JOINED` and `LEFT` lines that come after it, I miss nobody and count nobody twice.
11. Only a signed-in moderator can edit the lists or use `TRY`. A change that was confirmed survives a
    crash.
12. `TRY` changes nothing, and tells the truth. Its copy is what a player who hides everything gets,
    and every character that it masks is within the places of a `BY` line.

## Other rules

These are the ones that neither SPEC.md nor README.md gives.

**Reading characters**

- Whether a letter looks like a Greek or Cyrillic one goes by the case that it's typed in, so `H`
  passes for `н` and `h` doesn't. A mirror image, as `N` is of `И`, doesn't pass.
- Each letter of an entry goes by its own alphabet, even if the entry mixes them. A digit or a symbol
  passes for a Greek or Cyrillic letter if both pass for the same Latin one, so `8` does for `б`.
- A sign that abbreviates several letters, such as `™`, is a symbol that can also pass for them.
- A flag letter with no partner is read like any styled capital, in a listed word too. An accent
  between two flag letters keeps them apart.
- A number is read as it looks, so styled digits and points count as plain ones, and an invisible
  character doesn't divide it. A listed number with gaps can't start or end inside a longer one.

**Finding words**

- The endings are s, es, ed, er, ers, ing, in and y. They're never masked, and their letters don't
  stretch across a gap.
- The end of a contraction is in plain letters, so `he'5 hit` and `he'ś hit` are masked. Invisible
  characters in it make no difference. It ends at any symbol, even another apostrophe.
- A word is complete even if an innocent word excuses it, but not if it's a mere number. Another copy
  of it may begin inside it, as in `t i t i t`, unless all that it lacks is the last letter.
- Each entry follows its own kind, even if another has the same word in another category, or is
  spelled alike, as `shut up` and `shutup` are.
- An invisible character before or after an innocent word leaves it innocent. One inside it doesn't.
- For rule 3, a letter would be shown if it, or a repeat of it, is in an innocent word or an earlier
  line, even one that was masked. So with `lick` and `me` allowed, `lick k me` is masked like
  `lick me`. With `ass` and `asshat` blocked and `hat` allowed, the lines `ass` and `hat` both arrive
  as `***`.
- The 60 seconds in which a line continues the sender's last one run from the start of one scan to the
  start of the next. Other players' lines in between make no difference, and two players' lines are
  never joined. A fragment is remembered only if it began some word that was blocked when it was sent.
- In a name, a letter that the word itself doubles isn't a repeat, so `kit_ee` gives two letters of
  `eejit`.

**Players**

- Names of players, lobbies and categories are 1 to 24 ASCII letters, digits or underscores, compared
  without case. A player's name is unique within its lobby, and a lobby holds 100 players.
- A new category starts out hidden. A word in several categories is masked if any of them is hidden.
  The sender's own copy follows the sender's settings.
- `SHOW` and `HIDE` refuse a category that doesn't exist, unless the player has it shown.
- A masked name is explained once for each category, at the first post or `WHO` reply in which it's
  withheld. The explanation doesn't say who asked.
- `SAY` and `WHO` go by the word lists as they were when their scan began. A `WHO` doesn't break a
  split word.
- After a burst of 50 messages, a player is slowed to 10 a second. One who falls 128 KiB behind in
  reading is disconnected.

**Moderators**

- A listed word is up to 64 bytes of letters and digits, with spaces, hyphens or apostrophes inside.
  It can't be both blocked and innocent. Listing it twice is harmless. It's saved in lower case, and
  without any Greek iota subscript, and has to fit in that form too. `UNBLOCK` and `DISALLOW` take
  only such words.
- There may be 32 categories, 50,000 blocked words of both kinds together, and 50,000 innocent ones.
  Switching a word's kind is one step, and works even when the lists are full.
- A word that was saved before there were kinds is a `BLOCK`.
- Nothing of a `TRY` is remembered or logged.

**Connections**

- A line with a control character, a direction mark or bad UTF-8 is refused. A line over 516 bytes is
  refused too, and ends any connection but a player's, even if it's a `TRY`. A player is told once
  the line has ended, and is sent the lobby's messages meanwhile.
- A player may stay silent for any time between lines. A moderator is disconnected after an hour of
  silence.
