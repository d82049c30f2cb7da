# Notes

## Open questions

None.

## Rules that always hold

README.md's limits say what isn't recognized, and where a very slow scan gets past rules 1 and 9.

1. I'm never shown a recognized word from a category that I block, whether it's in a message or in
   a name, disguised, or split across lines.
2. A listed innocent word reaches me intact, even if it contains a blocked one, unless keeping it
   would show me the whole of a word from a category that I hide, which reaches outside it.
3. Whatever isn't masked reaches me exactly as it was typed. Other people's settings don't change
   my copy.
4. When something of mine is withheld, I'm told why, and nobody else is. No line says whose
   settings did it, though in a lobby of two I can work that out.
5. Only a signed-in moderator can edit the lists or use `TRY`. A change that was confirmed survives a
   crash, and a `TRY` changes nothing.
6. My lines reach my own lobby only, in order, and a player who stops reading holds nobody up.
7. The end of a contraction is never joined to the next word or line as the start of a blocked word.
8. A blocked word that's typed after a contraction, plainly or in disguise, is still hidden from me.
9. Lines are never held back, and the piece that finishes a split word is masked.
10. A word with gaps, and any whole-word entry, starts where a word starts, but not at the end of a
    contraction. It ends where a word ends, or before a listed ending.
11. A word that my own lines spell out is hidden whatever my name is.
12. A flag never stands for a letter, and putting flags between a word's letters doesn't hide it.
13. A whole-word entry that stands as a word of its own, plainly or in disguise, is hidden from me
    just as a `BLOCK` entry is. It never masks a character that the same word under `BLOCK` wouldn't.
14. `TRY` tells the truth. Its copy is what a player who hides everything gets, and every character
    that it masks is within the places of a `BY` line.
15. `WHO` lists everyone in my own lobby, once each, and nobody from another.
16. The list fits with the lines around it. If I start from it, and follow the `JOINED` and `LEFT`
    lines that come after it, I miss nobody and count nobody twice.
17. A blocked word that's already whole never takes in my next word or line as more of its last
    letter.
18. A listed word is hidden from me when its letters are swapped for ones that look the same, in
    Latin, Greek or Cyrillic.
19. Being slowed for sending too fast never gets me cut off for reading too slowly.

## Other rules

- A word that starts earlier may run through the end of a contraction, as in `i'd iot`.
- A word is whole even if an innocent word excuses it, but not if it's a mere number. Another copy of
  it may begin inside it, as in `t i t i t`, unless all that it lacks is the last letter.
- Old lines aren't scanned again. A fragment is remembered only if it began some word that was
  blocked when it was sent.
- A symbol stretches only a letter that was typed as a symbol.
- A mask isn't a gap.
- Scans have no budget, so no line is refused or masked for being slow. One slow line, `WHO` or `TRY`
  holds up no other player, but many at once can.
- The limits follow a connection, and not an address.
- The broker is for languages that are written with spaces, in Latin, Greek or Cyrillic letters. A
  letter that looks like punctuation isn't a gap.
- Whether a letter looks like a Greek or Cyrillic one goes by the case that it's typed in, so `H`
  passes for `н` and `h` doesn't. A mirror image, as `N` is of `И`, doesn't pass.
- Each letter of an entry goes by its own alphabet, even if the entry mixes them. A digit or a symbol
  passes for a Greek or Cyrillic letter if both pass for the same Latin one, so `8` does for `б`.
- A line continues the sender's last one if it comes within 60 seconds, on the same connection.
  That's from the start of one scan to the start of the next, so a slow scan uses the time up.
  Other players' lines in between make no difference, and two players' lines are never joined.
- A letter that a word itself doubles isn't a repeat, so `kit_ee` gives two letters of `eejit`.
- A blocked word would be shown whole if each of its letters, or a repeat of it, is in an innocent
  word or an earlier line. So with `lick` and `me` allowed, `lick k me` is masked like `lick me`.
- An earlier line counts as shown even if it was masked. So with `ass` and `asshat` blocked and `hat`
  allowed, the lines `ass` and `hat` both arrive as `***`.
- A number is read as it looks, so styled digits and points count as plain ones, and an invisible
  character doesn't divide it. A listed number with gaps can't start or end inside a longer one either.
- Each entry follows its own kind, even if another has the same word in another category, or is
  spelled alike, as `shut up` and `shutup` are.
- An invisible character before or after an innocent word leaves it innocent. One inside it doesn't.
  It's never a gap, even if a font draws it as a space.
- Case is ignored by Unicode's general rules, and not by the Turkish ones.
- A sign that abbreviates several letters, such as `™`, is a symbol that can also pass for them.
- A flag is a gap like any other, so rule 10 applies to a word with flags in it.
- A flag letter with no partner is read like any styled capital, in a listed word too. An accent
  between two flag letters keeps them apart, as an invisible character does.
- The endings that may follow a split word or a whole-word entry are s, es, ed, er, ers, ing, in and
  y. They aren't masked. Their letters may be stretched as a word's may, but not across a gap.
- The end of a contraction is in plain letters, so `he'5 hit` and `he'ś hit` are masked. Invisible
  characters in it make no difference. It ends at any symbol, even another apostrophe.
- A category that's added later starts out hidden, except for a player who had shown an earlier one of
  that name. A word in several categories is masked if any of them is hidden. The sender's own copy
  follows the sender's settings.
- A masked name is explained once for each category, at the first post or `WHO` reply in which it's
  withheld. The explanation doesn't say who asked.
- `WHO` masks names for the asker, even if two then look alike. It goes by the word lists as they were
  when it was read, as `SAY` does. It isn't a message, so it isn't slowed and doesn't break a split word.
- A player whose connection closes during their own scan is in the lobby until that ends.
- `SHOW` and `HIDE` refuse a category that doesn't exist, unless the player has it shown.
- Names of players, lobbies and categories are 1 to 24 ASCII letters, digits or underscores, compared
  without case. A player's name is unique within its lobby.
- A listed word is up to 64 bytes of letters and digits, with spaces, hyphens or apostrophes inside.
  It can't be both blocked and innocent. Listing it twice is harmless. It's saved in lower case, and
  without any Greek iota subscript, and has to fit in that form too. `UNBLOCK` and `DISALLOW` take
  only such words, even if the first build saved another.
- A word has one kind in each category. The other command switches it in one step, even when the
  lists are full. A word that was saved before there were kinds is a `BLOCK`.
- A line with a control character, a direction mark or bad UTF-8 is refused. A line over 516 bytes is
  refused too, and ends any connection but a player's, even if it's a `TRY`. A player is told once
  the line has ended, and is sent the lobby's messages meanwhile.
- A `TRY` reaches no player, and nothing of it is remembered or logged.
- A lobby holds 100 players. There may be 32 categories, 50,000 blocked words of both kinds
  together, and 50,000 innocent ones.
- After a burst of 50 messages, a player is slowed to 10 a second. One who falls 128 KiB behind in
  reading is disconnected.
- A player may stay silent for any time between lines, and for a minute in the middle of one. A
  moderator is disconnected after an hour of silence.
