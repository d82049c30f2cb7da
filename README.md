# Chat with personal filters

This is a chat server for game lobbies, in which each player chooses what they're shown. Moderators
list blocked words by category, along with innocent exceptions, and each player shows or hides each
category. The server scans a message once, through lookalike characters, stretched letters, inserted
spaces and line breaks, and sends each reader a copy with their hidden words masked. It tells the
sender privately what was withheld.

## What's proved, in short

It's proved that the scan finds just what its rules describe, and that a reader's copy masks the found
words that they hide, apart from protected innocent ones, and changes nothing else. It's also proved
that a message goes once into the outbox of each player in its lobby who is keeping up, and into no
other, and that the lists can be edited only after a token has been accepted.

It's only tested that those rules catch the right disguises, that a player's commands lead to the right
steps, that the right tokens are accepted, and that confirmed edits survive a crash. Some disguises do
get through, and [the limits](#limits-of-the-filter) list those that we know.
[The full account](#whats-proved-and-whats-tested) is near the end.

## Running it

Build the server and start it from the project's folder:

    stet build
    MODERATORS=mia:change-this-to-a-random-token DATA=data tmp/main --listen 127.0.0.1:9000

`MODERATORS` holds `name:token` pairs, separated by commas. The lists are saved in the folder `DATA`,
and start empty. Chat and settings aren't saved. Nothing is encrypted, and players have no accounts. The
server exits with code 2 if a setting is missing or bad, and 3 if another server is using `DATA`.

Any client that sends lines over TCP will do. In a second bash window, this lists some words, and then
chats:

    talk() ( exec 3<>/dev/tcp/127.0.0.1/9000; printf '%s\n' "$@" QUIT >&3; cat <&3 )
    talk 'MOD change-this-to-a-random-token' 'BLOCK mean noob' 'BLOCK rude crap' 'ALLOW scrap'
    talk 'JOIN red ann' 'SHOW rude' 'SAY crap, a n 0 0 b took my scrap' 'SAY no' 'SAY ob'

The last command prints:

    OK
    JOINED ann
    OK
    MSG ann crap, a * * * * took my scrap
    WITHHELD mean 9-15 Masked for players who hide this category.
    MSG ann no
    MSG ann **
    WITHHELD mean 1-2 Masked for players who hide this category. It finishes a word that your last line or your name began.
    OK

## The protocol

Lines are UTF-8. The server ends them with LF, and a client may use LF or CR LF. The first is `JOIN` or
`MOD`, and if it's refused the connection closes. A command gets `OK` or `ERR code explanation`, except
that `SAY` gets the sender's own copy in place of `OK`.

| A player sends | To |
|-|-|
| `JOIN lobby name` | Join a lobby, with every category hidden |
| `SAY text` | Send up to 512 bytes to the lobby |
| `SHOW category`, `HIDE category` | Change a setting, for all that arrives after the `OK` |
| `FILTERS` | List the settings, as in `OK mean=hidden rude=shown` |
| `WHO` | Get `OK n`, and then n lines of `HERE name`, one for each player in the lobby |
| `QUIT` | Leave |

| A player is sent | When |
|-|-|
| `JOINED name`, `LEFT name`, `MSG name text` | Someone in the lobby joins, leaves or speaks |
| `WITHHELD category places explanation` | Something of theirs was masked for someone. `places` is `name`, or ranges of the message's Unicode characters counted from 1, as in `1-4,8-11` |

`WHO` lists the players in the order in which they joined, including the one who asked. Its reply
arrives in one piece, and the `JOINED` and `LEFT` lines after it are just the changes since. Each name
is as it was given in `JOIN`, but masked for the asker as in any other line. So two names can look
alike, and one can look different once the settings or the word lists have changed.

| A moderator sends | To |
|-|-|
| `MOD token` | Sign in |
| `BLOCK category word` | Block a word wherever it is. A word may be a phrase, and a category exists while it has words |
| `BLOCKWORD category word` | Block it as a standalone entry, which counts only as a word of its own. Either command switches a word that has the other kind in that category |
| `UNBLOCK category word` | Remove a word of either kind |
| `ALLOW word`, `DISALLOW word` | Edit the innocent words, which may be phrases too |
| `LIST` | Get `OK n`, and then the n commands that would build the lists again |
| `TRY text` | Get `OK n`, and then n lines that say what the lists do to the text |
| `QUIT` | Leave |

`TRY` takes what `SAY` does, and scans it alone, with no name and no earlier line. No player sees it.
With `BLOCK mean dumbass` and `BLOCK swear ass`, `TRY dumbass classes` gets:

    OK 3
    COPY ******* cl***es
    BY 1-7 BLOCK mean dumbass
    BY 5-7,11-13 BLOCK swear ass

`COPY` is what a player who hides every category would get. Then comes a `BY` line, in `LIST`'s order,
for each entry that would mask something if it were the only blocked one, with the places that
`WITHHELD` would then give. An entry that an innocent word excuses gets none.

## What's recognized

- **A `BLOCK` word** is found even inside another, as in `xXnoobXx`.
- **A `BLOCKWORD` word, or standalone entry,** is found only where it starts a word, and ends one or
  comes before an ending, as in `kick-ass` and `asses`, but not `class`. The ending isn't masked. All
  that follows is for both kinds.
- **Lookalikes** don't hide a word. They include any case, accents, styled alphabets, Cyrillic and
  Greek, digits and symbols, and invisible characters, as in `N00b`, `ñöób` and `cr@p`. A mere number
  such as `455` is left alone unless it's listed itself.
- **A listed number,** which is an entry with no letters, is found only where it isn't part of a longer
  number. Its digits don't stretch, and a `.` or `,` directly between two digits isn't a gap. So `420`
  masks `420.` and `4 2 0`, but not `4200` or `1,420`. The limit is that `4.2.0` gets through.
- **Greek and Cyrillic entries** are found in letters of another alphabet that look like theirs, small
  or capital, as in `cyka` for `сука` and `MOYNI` for `μουνί`. A different letter of their own alphabet
  never passes, so `вот` isn't `бот`, but accents are ignored, so `и` is `й`.
- **Letters may be stretched,** as in `nooooob` and `cr@@p`. A first letter doesn't stretch into the
  next word. Nor does the last letter of a word that's already complete, even if the word doubles it,
  so `kill I` keeps its `I`. A word that isn't complete yet goes on, as in `kil I`, and so does a longer
  entry.
- **Spaces, punctuation and line breaks are gaps.** A word may have them, as in `n.o o b`, if it starts
  where a word starts, and ends where one ends or before an ending such as `s` or `ing`, which may be
  stretched too, as in `n o o bsss`. Lines are never held back, so across lines it's the piece that
  finishes the word that's masked.
- **An innocent word** counts only with nothing joined on, and spelled as it's listed, in any case.

A `BLOCKWORD` word, or any word with gaps or line breaks, never starts at the end of a contraction.
That's `'` or `’` directly after a letter or digit, then `s`, `t`, `d`, `m`, `ll`, `re` or `ve` in any
case, and then the end of the word. So `he's hit` arrives as typed. The limit is that `he's h i t`
gets through too, as `hes h i t` does. Anywhere else, an apostrophe is a gap.

Flag letters that directly follow each other pair up from the left, and each pair is a flag, whether
or not a country has it. A flag is a gap, and never letters. A flag letter with no partner is a
letter, and never a gap. An invisible character between two keeps them apart. So `no🇺🇸ob` and
`🇳 🇴 🇴 🇧` are masked, and `🇦🇷 🇺🇸 🇪🇸` isn't. The limit is that `🇳🇴🇴🇧` gets through.

A message continues its sender's name, if the name gives at least two of a word's letters, not
counting repeats. So `dr_no` can't say `ob`, and `Big_T` can say `it is`. The limit is that `Mr_F`
can say `uck`.

**For moderators: which kind to choose.** Use `BLOCKWORD` for a short word that turns up inside clean
ones, such as `ass`, `hell` or `ez`. The limit is that it gets through when anything but an ending
is joined on, as in `xXassXx` and `ass99`, so list compounds such as `dumbass` too. Use `BLOCK` for
a word that seldom does, or that must never get through, and `ALLOW` its few exceptions. To mend a
false alarm, `TRY` the line, and switch the entry that it names. A clean word that reads as an entry
and an ending, as `assess` does, needs `ALLOW` with either kind.

**For moderators: `ALLOW` doesn't always keep a word intact.** Where keeping an innocent word would
show every letter of a blocked word that reaches outside it, the mask wins. With `dumbass` blocked and
`bass` allowed, `dum bass` arrives as `*** bass`. But once the line `dum` has gone out, the line
`bass` arrives as `****`. The mask wins only for the categories of the word that reaches outside, and
only those are explained to the sender. So a reader who shows `dumbass` but hides `ass` gets `bass`.

Each character of a masked span becomes `*`, apart from its spaces. NOTES.md has the finer points.

## Limits of the filter

**For moderators**

- A word that starts earlier may run through the end of a contraction, as in `i'd iot`, so `he'll`
  and `who're` need `ALLOW` once `hell` and `whore` are blocked.
- Old lines aren't scanned again, so a word that's blocked between its pieces may get through.
- A symbol stretches only a letter that was typed as a symbol, so with `shit` blocked, `bullsh!!t`
  is masked but `bullshi!t` gets through.
- A mask isn't a gap, so `no crap ob` arrives as `no **** ob`.
- The broker is for languages that are written with spaces, in Latin, Greek or Cyrillic letters, and
  Thai, Korean or Chinese entries can mask innocent text: blocking `หี` masks `หา`, blocking `개`
  masks `객`, and `ALLOW 操作` doesn't protect `我在操作`.
- A letter that looks like punctuation isn't a gap, so `noʼob` and `noーob` get through.
- A plain `l` is read as `i`, so `tit` masks `tilted`, and `BLOCK` of `die` masks `idle`. `ALLOW` those.
- A number with a letter or a sign beside it can be read as a word, so `ass` masks `45s`, `45$` and
  `a 5-5`. `ALLOW 45s` and `ALLOW a 5-5` mend those two.
- A lone digit can begin a word, so `shit` masks `5 hits` until you `ALLOW 5 hits`. There's no cure
  across lines, as when `wave 5` is followed by `hit the boss`.
- A `BLOCKWORD` that ends in `e` doesn't cover its `-ed` and `-ing` forms, so list `raped` and `raping`
  as well as `rape`.
- A digit in an entry matches only that digit, so `I488` gets past `1488`, and `noob` past `n00b`. List
  a word in plain letters, and a number's disguises one by one.
- Some disguises aren't known: `ғᴜᴄᴋ`, `f*ck`, `пи3да`, `6ля`, `sh❶t` and `n⓿⓿b` get through. The
  first four can be listed themselves, with `fck` for `f*ck`.
- A blank that counts as invisible, such as U+3164, isn't a gap, so it hides a `BLOCKWORD` that it
  joins to another word. `BLOCK` still finds it.
- Turkish capitals aren't "any case", so `ALLOW Işık` as well as `ışık`.

**For players**

- Two masked names can look alike, in `WHO` as in any other line. Each of their players is told once
  that their name is masked.
- In a lobby of two, a sender can tell from `WITHHELD` what the other player hides.
- A category that's emptied and later used again stays shown for a player who had shown it, though
  `FILTERS` left it out meanwhile. `HIDE` works even while it's empty.
- A minute's pause in the middle of a line disconnects a player, with no `ERR`, so a client should send
  whole lines.
- A player whose connection closes during their own slow scan stays in the lobby until that ends, and
  their name is taken until then.

**For operators**

- Scans have no budget, so no line is refused or masked for being slow. With 1,500 English words, the
  slowest line that we know takes about 7 seconds of one core. It's `㎉㉐㎒㎮№℻㍺㎇㎺㏃㏉🆐` and 40
  of `㎯`, repeated to 512 bytes and sent for the second time, since each of those signs can be letters
  or a gap. With 50,000 words, such lines can take over a minute, or get their sender cut off. Scans
  take about twice as long if the lists have Greek or Cyrillic words too.
- Other players are served during a slow line, but many at once delay every lobby. With 200 connections
  repeating that line, which one person can open, a clean message has taken about a minute.
- A scan's own time counts toward the 60 seconds in which a split word is remembered. So after a line
  that takes over a minute, the piece that finishes its last word gets through.
- A `TRY` takes about as long as the same `SAY`, and players are served meanwhile. One whose
  `BY` lines would give over 250,000 places in all can get its moderator cut off for lack of memory.
  That takes thousands of entries that all match the line.
- A `WHO` scans every name in the lobby, and isn't slowed as messages are. With 50,000 words and 100
  names such as `l1l1l1…`, that takes about a third of a second, and others are served meanwhile.
- A build from before `BLOCKWORD` may refuse lists that have used it, so back up `DATA` first.
- An entry that only the first build accepted, such as `Robux™`, can't be removed. To be rid of it, send
  the other lines of `LIST` to a server with an empty `DATA`.
- The limits on players follow a connection, and not an address, so one person can get round them by
  joining again, to flood a lobby, fill it or finish a split word.

## What's proved, and what's tested

`stet prove` checks the proofs, and `stet test --scripts` runs the tests. The proofs cover calls that
return, and trust Stet's libraries, including the store. Each is about one step, such as a scan or a
copy. That a player's commands lead to the right steps is only tested, against a plain list of players
and with players who act at once.

**Scanning.** It's proved that:

- The scan finds exactly the characters that can be read as a blocked word, one letter, repeat or gap
  at a time, by the rules in src/scan_rules.stet. It remembers exactly the unfinished words that could
  go on in the next line.
- So a `BLOCK` word with a letter in it that's typed in one piece, in any lookalikes that aren't all
  digits, is found whatever is around it. One with gaps starts only where a word starts, and not at the
  end of a contraction.
- A standalone entry is found where a `BLOCK` word would be, but only as a word of its own or before an
  ending. Switching an entry to `BLOCKWORD` never finds more.
- Every innocent word with nothing joined on is protected, and nothing else is. It loses that protection
  only where it would leave every letter of a blocked word that reaches outside it, and only from that
  word's categories.
- A message can finish a word that its sender's name began with two letters or more, or that their last
  line began within 60 seconds.

Those proofs rely on parts that are only tested: which letters a character passes for, what counts as a
gap, a flag, a stretched letter, an ending, a contraction, a complete word, a mere number or part of a
longer one, which letters would be left to read, looking words up in the lists, and timing the lines.
The tests use examples, Unicode's own tables, and a slow model that shares no code with the scan.

**Copies.** It's proved that a reader's copy masks every character of a found word that they hide, apart
from spaces and protected innocent words, and that everything else arrives as typed. A `MSG`, `JOINED`,
`LEFT` or `HERE` line holds just that reader's copies of the name and the message. A player starts with
every category hidden, and a change to one leaves the others, and everyone else's settings, alone.

**Delivery.** Each player has an outbox of lines that are waiting to be sent. It's proved that when a
player joins or speaks, everyone in the lobby gets their own copy at the end of their outbox, once, or
`ERR too_slow` if it's too full, and nobody else gets one. A session sends only its own outbox, and the
`OK` for `QUIT`. It's only tested that outboxes arrive in order, that a stalled reader is dropped and
holds nobody up, and that one who reads everything stays connected, even while they're being slowed.

**Explanations.** It's proved that a `WITHHELD` line goes only to the player whose message or name it's
about, and depends only on which categories the readers hide between them. The step that picks what to
explain picks exactly the words that masked something for a reader. When the lines are sent, and that
they give just those words, is only tested.

**`WHO`.** It's proved that the reply has one line for each player in the asker's lobby and no other, in
the order of joining and masked for the asker, and goes into their outbox in one piece. All else that it
sends is an explanation of a listed name, to its own player. It's only tested that the reply fits the
`JOINED` and `LEFT` lines around it, and uses the names from `JOIN` and the current lists.

**Moderating.** It's proved that a connection can edit the lists, or use `LIST` or `TRY`, only after its
token has been accepted, and that a `TRY` changes no list and touches no lobby. `TRY` works out the copy
that a player who hides everything would get, and finds some entry for each character that it masks.
It's only tested that the reply gives that copy with the right entries and places, that the right tokens
are accepted, that a player has no other way to read the lists, that an edit does what it says and
survives a crash, and that `LIST` rebuilds the lists.

**The built server** is tested by the scripts in test/, with full lists, a full lobby that floods, lists
that an earlier build saved, and settings that it can't start with. As it runs, it checks names, listed
words and lines, and refuses those that break their rules.

## The code

| In src/ | Job |
|-|-|
| main, talk, protocol | Starting, a connection's first line, and parsing |
| playing, moderating | Carrying out the commands of the two kinds of session |
| waiting | Sending a player's outbox while their session waits |
| lobbies, lists | The players and their outboxes, and the saved word lists |
| lookalikes, glyphs | Reading characters as a person sees them |
| scanning, innocence | Finding blocked and innocent words |
| scan_complete_words | Ending a word that's complete at the next gap |
| scan_numbers | The rules for mere numbers and for listed ones |
| scan_found | Collecting the words that a scan finishes |
| scan_rules | The rules that the scan is proved to follow |
| trying, scan_entries, scan_entries_rules | `TRY`'s reply, what each entry finds by itself, and the proof of that |
| masking, posts | Making each reader's copy |
| senders | A sender's fragments and explanations |
| rolls | Scanning a lobby's names, and `WHO`'s reply |

Each rule's tests are in one file of src/tests/, such as contractions.tests. Five files there serve the
others: scenes runs the server, reading scans lines without one, drawing makes random inputs, model is
the slow model, and comparing checks the scan against it. A .tests file beside a module tests that
module's own functions, and main.tests checks the whole server against a plain list of players.
