# Reviews

Bugs 1 to 5 below have been fixed, and the owner has kept everything under "For the owner to decide" as it was built.

## 2027-01-07, at c1b9585

I ran the built server, and tried:
- 32,000 random commands on 150 random maps, against a model of my own: routes, doors, listening, `~`, brackets, shared disguises, learning and second logins
- odd text and passwords, lines at each limit, and TLS
- a crowd speaking at once, a reader who pauses, floods before and after login, and password guessers
- kills and restarts while busy, a disk that refuses writes, full memory, and data that's cut short, linked or already in use

### Bugs
Both use the supplied map.

**1. A player who falls 1 MB behind misses remarks, isn't told, and stays connected.**
- Input: 100 players are in the square. Bo joins them last, and stops reading for seven seconds. Meanwhile each of the 100 says 40 lines of 500 bytes, within their pace, and then one says `gold` in elvish. Nobody comes, goes or uses a door. Bo then reads again.
- Right: Bo gets all 4,001 remarks (rule 1 in NOTES.md), or else `BYE You fell too far behind.` README.md says that a player who falls 1 MB behind is disconnected.
- Seen: every remark was accepted. Bo got 2,829 of them, and no `BYE` or `WARN`. He then heard the next remark as usual. His `sounds elvish` was empty, so he lost the hearing of `gold` too.
- It also happens to a player who never stops reading. Ann, an elf, says in elvish one word of 500 `a`s to 700 dwarves in the square. They all answer at once in elvish, each with `~vuimoniemier` four times. All 700 are accepted. Ann, reading as fast as she could in a process of her own, got fewer than 590, and no `BYE` or `WARN`.

**2. Listening at a door can cost another player their lesson while most of the memory is free.**
- Input: a new server has `STET_MEMORY=134217728` (128 MB). Ann, an elf, and Bo are in the temple, with its door closed. 900 players who know only common are in the square, and each types `listen temple`. Ann says in elvish the numbers from 1 to 140, in one line.
- Right: Bo gets a hearing of each word, as he does if the 900 don't listen (rule 13, and the ticket's "Must hold" 1). NOTES.md makes an exception only when memory is all but full, and README.md says that it's short from about 60%.
- Seen: Bo got `WARN The server can't save, so that may have taught you nothing.`, and his `sounds elvish` was empty. The process held 27 MB. Straight afterwards, 800 words in 16 shorter remarks to the same crowd drew no `WARN`.

### For the owner to decide
README.md or NOTES.md already names each of these but the last. I saw each one happen.
- **Should learning stop for everyone once memory fills?** With 930 listeners, that took about 2,600 different words at 120 MB, and 17,000 at 512 MB. After that, 58 of 60 long remarks that were made at once got `ERR try_later`.
- **May strangers keep a player out?** Guessers at 25 addresses did (in a simulation), and so did five wrong guesses from the player's own address, as behind a proxy. One local address also held 997 of the 1,000 connections.
- **May 20 babblers keep a full server busy?** They did for 96 seconds. Nobody missed a remark, and `look` took 0.24 s at most.
- **May `ERR too_long` give away a word's length?** Bo found that `ciamomawen` has four bytes, after one hearing, by padding his remarks.
- **Should the server start on data that was cut short after a crash?** With `state.1` cut halfway through its records, it logged a line and started, and Bo's character was gone. After a clean stop, it refuses the same damage and exits with 4.

## 2027-01-07, at a200e68

The code is as it was for the review above, so bugs 1 and 2 are still open. I ran the built server, and looked where that review didn't:
- bursts of talk and of `look` under a memory limit, and restarts with memory full
- kills while the data's log is being rewritten, a data folder that's replaced or removed while in use, and speakers who reset their connection as they speak
- 1,000 logins at once, plain and over TLS, and killing the TLS helper
- players who are silent, or partway through a line or a TLS record, for 400 real seconds, and a slow reader's commands in a busy room
- 300 speakers teaching 691 listeners at once, and 100 characters with 100,000 words each listing them at full pace
- maps of up to 100,000 rooms, maps that change between restarts, and words in other scripts and emoji

### Bugs
All use the supplied map, with everyone in the square, within their pace, and reading all that they're sent.

**3. A burst of repeated sounds cuts off speakers and listeners, and gives hearings of remarks that nobody got.**
- Input: a new server has `STET_MEMORY=268435456` (256 MB). In elvish, Ann, an elf, says `gold` five times to 200 dwarves, and then one word of 500 `a`s. Then 700 elves arrive, and Cy, who knows only common. The dwarves all say at once, in elvish, `gold ~vuimoniemier ~vuimoniemier ~vuimoniemier ~vuimoniemier`.
- Right: each remark is heard, or gets `ERR try_later`, as README.md says when there isn't the memory for its sounds. Nobody is disconnected.
- Seen: in four runs of four, 35 to 38 speakers had their connections reset, with no reply or `BYE`. The log has `Panic … the shared state can't grow, because the process is near its memory limit`. The process held 26 MB beforehand.
- At 512 MB, with 400 dwarves and 590 elves, elves who were only listening were cut off too, in two runs of three. Once it was 466 of them. There, the same line without `gold` cut off 56 speakers. With no `STET_MEMORY`, on a machine with 24 GB, all went well.
- At 256 MB, I also taught the dwarves the numbers from 1 to 200, and had each say a different one in place of `gold`. In one run of five, 8 were cut off. Cy's `sounds elvish` then listed 7 sounds that he'd never been sent, and he could repeat one. Rules 10 and 12 in NOTES.md forbid that.

**4. Once memory has filled, `look` or a long remark can disconnect players.**
- Input: a new server has `STET_MEMORY=134217728` (128 MB). Elves whisper different words to 200 dwarves, 80 in a line, then 10, then 1, each time until there's a `WARN`. That's about 18,000 words. Then 700 more dwarves and 90 elves log in. After 15 quiet seconds, all 990 type `look` at once.
- Right: each gets the room, or `ERR try_later`. README.md says that talk goes on when memory is full, and that those who are disconnected for it have kept the server waiting to write.
- Seen: in three runs of three, 158 to 168 players had their connections reset, with no reply or `BYE`. The log has `task stopped: Memory`.
- When, in place of `look`, the 90 elves each said `a` 250 times in one line of elvish, 68 of them were cut off, and the other 22 got `ERR try_later`. That took ten seconds.
- Both also happened over TLS, after a restart on such data. Neither did at 256 MB, or when 900 of the crowd were already there as the memory filled.

**5. A Turkish word in capitals is another word.** This one is small.
- Input: Ann, an elf, says `iyi ışık` in elvish five times, and Bo learns both words. She then says `İyi IŞIK`, which is the same two words.
- Right: Bo hears `İyi IŞIK`. NOTES.md says that case doesn't make a different word. Turkish `I` can't be told from the English one, so `IŞIK` may have to be an exception there, but `İ` has only one small letter.
- Seen: he heard `ciecuinos gloyimae`, though he'd learned them as `rothuir naesaeyias`. His own `say İyi` in elvish got `ERR unlearned`.

### For the owner to decide
- **Should every emoji be a word of its own?** NOTES.md says that pictures are words, but `‼️`, `⁉️` and `〰️` count as punctuation. They're shown undisguised, and `say ⁉️` gets `ERR no_words`. The flags of England and Scotland differ only in invisible characters, so learning one teaches the other, and the lesson shows a plain black flag.
