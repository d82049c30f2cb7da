# Reviews

Bugs 1, 2, 4, 5 and 6 have been fixed. The owner has settled the rest as limits, which README.md gives.

## 2027-01-07, of 692afea

All of this was run against the built server, over TCP.

### Bugs, worst first

**1. Clean Russian and English words are masked for Russian entries that they don't resemble.**

| With | `SAY` | Arrives as |
|-|-|-|
| `BLOCKWORD mean бот` ("bot") | `вот так` ("like this") | `*** так` |
| `BLOCK swear бля` | `поздравляю` ("congratulations") | `поздра***ю` |
| `BLOCK swear ебать` | `надо успевать` ("we have to keep up") | `надо усп*****` |
| `BLOCK slur гей` | `my parents are different` | `my pa***ts are diffe***t` |

Each should arrive as typed. None holds the listed word or a disguise of it, since `в` doesn't pass
for `б`, nor `n` for `й`. README.md says that the broker is for Cyrillic and Greek too, and warns of
false alarms like these only for Thai, Korean and Chinese. `BLOCKWORD` doesn't help with the first,
and `ALLOW` would need every form of every verb in `-евать`. Greek has the same fault:
`BLOCKWORD swear πίπα` masks the name `Νίνα`.

**2. A player who reads everything at once is cut off for "falling behind in reading".**

With `BLOCK mean noob`, `ann`, `bo` and six others join one lobby, and all read as fast as they can.
`ann` sends `SAY gg` 70 times in one write. Half a second later, each of the six sends 50 messages of
512 `z`s, which is within their burst.

`ann` should be slowed to 10 messages a second, and get all 300 of theirs, as `bo` does. NOTES.md
disconnects only a player who falls 128 KiB behind in reading. Instead she got 258, then
`ERR too_slow You fell too far behind in reading.`, and was disconnected, with 14 of her lines never
sent on. It happened in all 11 runs with 6 to 98 other speakers. It didn't with five, or when she
sent only 50 lines.

**3. After a slow line, the piece that finishes a split word gets through.**

Use the 50,000 blocked words of test/load.py's `fill_lists`, with `BLOCK c0 noob`. Let *slow* be
`$|@(€+` repeated to 512 bytes. Five players in other lobbies each `SAY` *slow*. At the same time `p`
sends two lines in one write: a `SAY` of the first 500 bytes of *slow* and then ` no`, and `SAY ob`.

A reader who hides everything should get `MSG p **`, since the second line came within 60 seconds of
the first (rules 1 and 9). That's what arrives without the other five. With them, the reader got
`MSG p …**** no` after 67 s, and `MSG p ob` 10 ms after that. It takes a deliberate effort, but one
person can open all six connections.

### For the owner to decide

These could hurt a user, but may be what's wanted. I saw each of them.

- **Many slow lines delay other lobbies.** README.md says that other players are still served, and
  most of their lines are. But with 2,000 English words, and 50 connections repeating the slow line
  that it gives, a clean 71-byte message in another lobby once took 14 s. With 200 connections, a
  512-byte one took 57 s, against 2 ms on an idle server. One person can open them all.
- **A plain `l` is read as `i`,** which README.md doesn't list among the lookalikes. So `BLOCKWORD tit`
  makes `tilted` into `****ed`, and `BLOCK die` masks part of `middle` and `idle`.
- **A number is masked once a letter or a sign is beside it.** `BLOCKWORD ass` masks `45s` and `45$`,
  and makes `it's a 5-5 tie` into `it's * *** tie`.
- **A blank that counts as invisible hides a `BLOCKWORD`.** `you`, U+3164 and `ass` gets through,
  though that character is often drawn as a space.
- **Turkish capitals aren't "any case".** With `BLOCK swear sik` and `ALLOW ışık`, `Işık` is `I***`.
- **In a lobby of two, a sender can tell what the other player hides.** They show a category, say one
  of its words, and see whether `WITHHELD` comes. Rule 4 says that nobody is told whose settings did it.
- **A category that's emptied and later used again stays shown** for a player who had shown it, though
  `FILTERS` left it out meanwhile. NOTES.md says that one that's added later starts out hidden.
- **The limits that README.md names are real.** These get through: `no crap ob` (but for `crap`),
  `bullshi!t`, `he's h i t`, `noʼob`, `🇳🇴🇴🇧`, `xXassXx` under `BLOCKWORD`, `uck` from `Mr_F`, and a
  split word whose sender joins again, or which is listed, between its pieces. These are masked:
  `he'll`, `who're`, and its Thai, Korean and Chinese examples. `noob_1` and `n00b_1` both appear in
  `WHO` as `****_1`.

### Tried, with nothing found

- Lines of 512 and 513 bytes, CR LF, bad UTF-8, direction marks, half a line, and a half-closed socket.
- Strangers, wrong tokens, and moderators' commands from players.
- 3,000 `WHO`s as eight players kept joining and leaving. Each fitted the `JOINED` and `LEFT` lines.
- 1,500 random entries of odd Unicode. Each that was accepted masked itself and could be removed, and
  `LIST` rebuilt a sample of them on a second server. On 3,000 random lines, `TRY` agreed with `SAY`.
- Eight kills while eight moderators edited, which lost none of 22,760 confirmed edits. A journal that
  was cut short, and a second server on the same data, were both refused. A link to the data worked.
- A player who stops reading, who was dropped after about a minute, and nobody else with them.

### What's called proved

In a scratch copy I made seven slips at once, and `stet prove` still passed. `HIDE` showed a category,
`JOIN` kept the wrong name, `FILTERS` gave a player the word lists, and a player who overflowed stayed
connected. Messages and `WHO` were explained for the wrong readers, and `TRY` printed the unmasked
line. The committed code has none of these. README.md is corrected to call those parts only tested.

## 2027-01-07, second review, of 0407fdd

This looked where the review above didn't, again with the built server, over TCP. The code hasn't
changed, so that review's three bugs are still open. The reader below hides every category.

### Bugs, worst first

**4. The word `I` is masked after a blocked word that ends in `ll`, and `5` after one in `ss`.**

With `BLOCKWORD swear hell`, `BLOCKWORD swear ass` and `BLOCK threat kill`:

| `SAY` | Should arrive as | Arrives as |
|-|-|-|
| `what the hell? I'm lagging` | `what the ****? I'm lagging` | `what the ***** *'m lagging` |
| `nice kill`, then `I need ammo` | `nice ****`, `I need ammo` | `nice ****`, `* need ammo` |
| `I need ammo`, from `Road_Kill` | `I need ammo` | `* need ammo` |
| `kill 1 more` | `**** 1 more` | `**** * more` |
| `kick ass 5 times` | `kick *** 5 times` | `kick *** * times` |

The blocked word is already whole, and README.md says that a last letter doesn't stretch into the next
word. That does hold for `noob`, since `noob b` arrives as `**** b`. The sender also gets a `WITHHELD`
for the clean line. It happens in wholly clean chat too. With `ALLOW he'll`, which README.md advises,
the lines `maybe he'll` and `I mean, he might` give `* mean, he might`. `ALLOW I` doesn't help. With
both allowed, `he'll... I don't know` arrives as `******** * don't know`, which masks two innocent words.

**5. A Greek or Russian entry gets through when one letter is swapped for one that looks the same.**

| With | `SAY` | The swapped letter |
|-|-|-|
| `BLOCK swear πουτάνα` | `ΠΟYΤΑΝΑ` | Latin `Y` for `Υ` (U+03A5) |
| `BLOCK swear πουτάνα` | `πουτάvα` | Latin `v` for `ν` (U+03BD) |
| `BLOCK swear μουνί` | `MOYNI` | All are Latin, for `ΜΟΥΝΙ` |
| `BLOCK swear говно` | `ΓОВНО` | Greek `Γ` (U+0393) for `Г` (U+0413) |

Each arrives as typed, with no `WITHHELD`, and should be masked (rule 1). A reader can't tell them from
`ΠΟΥΤΑΝΑ`, `πουτάνα`, `ΜΟΥΝΙ` and `ГОВНО`, and README.md says that the broker is for these alphabets and
their lookalikes. It does know the first two pairs the other way round: `PUSSΥ` and `perν`, each with a
Greek last letter, are masked for `pussy` and `perv`.

**6. Listing a number masks other numbers, even with `BLOCKWORD`.**

| With | `SAY` | Arrives as |
|-|-|-|
| `BLOCKWORD sexual 69` | `it costs $6.99` | `it costs $****` |
| `BLOCKWORD drugs 420` | `4200 gold`, `42,000 xp` | `**** gold`, `****** xp` |
| `BLOCKWORD hate 88` | `8,888` | `*****` |

Each should arrive as typed. README.md says that a number is left alone unless it's listed itself, and
4200 is another number, not 420 in disguise. `BLOCKWORD` is the cure that it offers for such false
alarms, and `ALLOW` would need each number in turn.

**7. An entry that the first build saved can't be removed.**

Send `BLOCK spam Robux™` to a build of aca81ec, which answers `OK`, and then start today's on the same
`DATA`. `LIST` gives `BLOCK spam robux™`, and it still masks. `UNBLOCK spam robux™` should remove it,
but gets `ERR bad_word`, and `robuxtm` and `robux` get `ERR not_listed`. So its category can't be
emptied either. A word of 30 `İ`s is stuck too. This matters only if that build's data is still in use.

### For the owner to decide

I saw each of these too.

- **A lone digit begins a blocked word, even from the line before.** With `shit` and `tit` blocked, by
  `BLOCKWORD`, `it takes 5 hits` is `it takes * ***s`, and after `level 7`, `it is hard` is `** is hard`.
  After `wave 5`, `hit the boss` is `*** the boss`, even with `ALLOW hit`.
- **A `BLOCKWORD` that ends in `e` doesn't cover its `-ed` and `-ing` forms.** `rape` masks `rapes`, but
  `raped` and `raping` get through, and so does `died` for `die`. Moderators aren't told to list those.
- **A digit in an entry matches only that digit.** `I488` gets past `1488`, `42O` past `420`, and both
  `nOOb` and `noob` past `n00b`.
- **Some common disguises aren't known.** These get through: `ғᴜᴄᴋ`, `sh❶t`, `n⓿⓿b`, `f*ck`, and the
  Russian `пи3да` and `6ля`.
- **A player whose connection closes during their own slow scan stays until it ends.** With full lists,
  they were in `WHO` and `JOIN` gave `ERR name_taken`, and `LEFT` came after 15 s.
- **A minute's pause in the middle of a line disconnects a player,** with no `ERR`. NOTES.md says only
  that a player may stay silent for any time. It would hurt a client that sends each key as it's typed.

### Tried, with nothing found

- Four readers switching `SHOW` and `HIDE` about 2,500 times each while 20 players spoke. Every copy
  fitted the last `OK`, and came once and in order.
- 50 `JOIN`s of one name at once, 150 into one lobby, and 500 races of a `BLOCK` with an `ALLOW`.
- 100 players each sending a whole burst of 50 longest messages. Nobody was cut off or missed a line.
- Floods of `WHO` from 99 players, of blank lines, and of one endless line, with 2,000 words listed.
  Another lobby waited 6 ms at most. Twelve kinds of ordinary spam each took under 0.1 s to scan.
- A sender cut off for lack of memory, who got a `LEFT`, left `WHO` and could join again. Joins and
  edits during a slow scan, and a restart with 50,000 words.
- Writes that fail, by a limit on file size. Edits got `ERR not_saved`, chat went on, and all 2,370
  confirmed edits were there after a restart.
- Lists saved by builds of e787816 and 5bcb986, a client that closes straight after `QUIT`, lines that
  look like HTTP, empty messages, and emoji that are made with joiners or tags.
