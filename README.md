# Chat with personal filters

A game chat broker that masks each message to suit each reader. Moderators keep lists of blocked
words by category, and of innocent exceptions. Each player chooses which categories to see. A
message is scanned once, through lookalike characters, stretched letters, inserted spaces and line
breaks, and a copy is made for each combination of settings in the lobby.

## Running it

    stet build
    MODERATORS=mia:change-this-to-a-random-token DATA=data tmp/main --listen 127.0.0.1:9000

`MODERATORS` holds `name:token` pairs, separated by commas. The lists are saved in the folder `DATA`,
and start empty. Chat and settings aren't saved. Nothing is encrypted, and players have no accounts.

Any client that sends lines over TCP will do. In bash, this lists some words, and then chats:

    talk() ( exec 3<>/dev/tcp/127.0.0.1/9000; printf '%s\n' "$@" QUIT >&3; cat <&3 )
    talk 'MOD change-this-to-a-random-token' 'BLOCK mean noob' 'BLOCK rude crap' 'ALLOW scrap'
    talk 'JOIN red ann' 'SHOW rude' 'SAY crap, a n 0 0 b took my scrap' 'SAY no' 'SAY ob'

The last command prints:

    OK
    JOINED ann
    OK
    MSG ann crap, a * * * * took my scrap
    WITHHELD mean 9-15 Masked for players who hide this category.
    MSG ann no
    MSG ann **
    WITHHELD mean 1-2 Masked for players who hide this category. It finishes a word that your last line or your name began.
    OK

## The protocol

Lines are UTF-8. The first is `JOIN` or `MOD`, and if it's refused the connection closes. A command
gets `OK` or `ERR code explanation`, except that `SAY` gets the sender's own copy in place of `OK`.

| A player sends | To |
|-|-|
| `JOIN lobby name` | Join a lobby, with every category hidden |
| `SAY text` | Send up to 512 bytes to the lobby |
| `SHOW category`, `HIDE category` | Change a setting, for all that arrives after the `OK` |
| `FILTERS` | List the settings, as in `OK mean=hidden rude=shown` |
| `QUIT` | Leave |

| A player is sent | When |
|-|-|
| `JOINED name`, `LEFT name`, `MSG name text` | Someone in the lobby joins, leaves or speaks |
| `WITHHELD category places explanation` | Something of theirs was masked for someone. `places` is `name`, or ranges of the message's Unicode characters counted from 1, as in `1-4,8-11` |

| A moderator sends | To |
|-|-|
| `MOD token` | Sign in |
| `BLOCK category word`, `UNBLOCK category word` | Edit a category, which exists while it has words. A word may be a phrase |
| `ALLOW word`, `DISALLOW word` | Edit the innocent words, which may be phrases too |
| `LIST` | Get `OK n`, and then the n commands that would build the lists again |
| `QUIT` | Leave |

## What's recognized

- **A blocked word,** even inside another, as in `xXnoobXx`.
- **Lookalikes:** any case, accents, styled alphabets, Cyrillic and Greek, digits and symbols, and
  invisible characters, as in `N00b`, `ñöób` and `cr@p`. A number such as `455` is left alone unless
  it's listed itself.
- **Stretched letters,** as in `nooooob`. A first or last letter doesn't stretch into the next word.
- **Spaces, punctuation and line breaks,** as in `n.o o b`, if the word starts where a word starts,
  and ends where one ends or before an ending such as `s` or `ing`. Lines are never held back, so
  across lines it's the piece that finishes the word that's masked.
- **An innocent word** only as a whole word, spelled as it's listed, in any case.

A word with gaps, line breaks included, never starts at the end of a contraction. That's `'` or `’`
directly after a letter or digit, then `s`, `t`, `d`, `m`, `ll`, `re` or `ve` in any case, and then
the end of the word. So `he's hit` arrives as typed. The limit is that `he's h i t` gets through
too, as `hes h i t` does. Anywhere else, an apostrophe is a gap.

**For moderators: `ALLOW` doesn't always keep a word intact.** Where keeping an innocent word would
show the whole of a blocked word that reaches outside it, the mask wins. With `dumbass` blocked and
`bass` allowed, `dum bass` arrives as `*** bass`. But once the line `dum` has gone out, the line
`bass` arrives as `****`.

Each character of a masked span becomes `*`, apart from its spaces. NOTES.md has the finer points.

## What's proved, and what's tested

These are proved, given what the scan found:

- A reader's copy masks every character of a word found in a category that they block, apart from
  spaces and the characters that the scan marked as innocent. Those arrive as typed, and so does
  everything outside such a word.
- When a post is delivered, whoever is sent a copy gets the one for their own settings.
- New settings block every category, and changing one category leaves the others alone.
- The findings chosen for a sender's explanation cover every character that was masked for any of
  the readers, and each is in a category that one of them blocks.

The scan itself is only tested, by examples, generated disguises and a slow model: that is, finding
blocked words, innocent words, contractions and fragments. So are putting a masked name and message
together into a line, the wording of explanations and who gets them, that every post reaches its
lobby in order, moderators' sign-in, and that confirmed edits survive a crash. test/load.py runs the
built server with full lists and a full lobby.

## The code

| In src/ | Job |
|-|-|
| main, talk, protocol | Starting, a connection's first line, and parsing |
| playing, moderating | The two kinds of session |
| lobbies, lists | The players and their outboxes, and the saved word lists |
| lookalikes, glyphs | Reading characters as a person sees them |
| scanning, innocence | Finding blocked and innocent words |
| masking, posts | Making each reader's copy |
| senders | A sender's fragments and explanations |
