# Reviews

## 2027-01-07, at c1b9585

I ran the built server, and tried:
- 32,000 random commands on 150 random maps, against a model of my own: routes, doors, listening, `~`, brackets, shared disguises, learning and second logins
- odd text and passwords, lines at each limit, and TLS
- a crowd speaking at once, a reader who pauses, floods before and after login, and password guessers
- kills and restarts while busy, a disk that refuses writes, full memory, and data that's cut short, linked or already in use

### Bugs
Both use the supplied map.

**1. A player who falls 1 MB behind misses remarks, isn't told, and stays connected.**
- Input: 100 players are in the square. Bo joins them last, and stops reading for seven seconds. Meanwhile each of the 100 says 40 lines of 500 bytes, within their pace, and then one says `gold` in elvish. Nobody comes, goes or uses a door. Bo then reads again.
- Right: Bo gets all 4,001 remarks (rule 1 in NOTES.md), or else `BYE You fell too far behind.` README.md says that a player who falls 1 MB behind is disconnected.
- Seen: every remark was accepted. Bo got 2,829 of them, and no `BYE` or `WARN`. He then heard the next remark as usual. His `sounds elvish` was empty, so he lost the hearing of `gold` too.
- It also happens to a player who never stops reading. Ann, an elf, says in elvish one word of 500 `a`s to 700 dwarves in the square. They all answer at once in elvish, each with `~vuimoniemier` four times. All 700 are accepted. Ann, reading as fast as she could in a process of her own, got fewer than 590, and no `BYE` or `WARN`.

**2. Listening at a door can cost another player their lesson while most of the memory is free.**
- Input: a new server has `STET_MEMORY=134217728` (128 MB). Ann, an elf, and Bo are in the temple, with its door closed. 900 players who know only common are in the square, and each types `listen temple`. Ann says in elvish the numbers from 1 to 140, in one line.
- Right: Bo gets a hearing of each word, as he does if the 900 don't listen (rule 13, and the ticket's "Must hold" 1). NOTES.md makes an exception only when memory is all but full, and README.md says that it's short from about 60%.
- Seen: Bo got `WARN The server can't save, so that may have taught you nothing.`, and his `sounds elvish` was empty. The process held 27 MB. Straight afterwards, 800 words in 16 shorter remarks to the same crowd drew no `WARN`.

### For the owner to decide
README.md or NOTES.md already names each of these but the last. I saw each one happen.
- **Should learning stop for everyone once memory fills?** With 930 listeners, that took about 2,600 different words at 120 MB, and 17,000 at 512 MB. After that, 58 of 60 long remarks that were made at once got `ERR try_later`.
- **May strangers keep a player out?** Guessers at 25 addresses did (in a simulation), and so did five wrong guesses from the player's own address, as behind a proxy. One local address also held 997 of the 1,000 connections.
- **May 20 babblers keep a full server busy?** They did for 96 seconds. Nobody missed a remark, and `look` took 0.24 s at most.
- **May `ERR too_long` give away a word's length?** Bo found that `ciamomawen` has four bytes, after one hearing, by padding his remarks.
- **Should the server start on data that was cut short after a crash?** With `state.1` cut halfway through its records, it logged a line and started, and Bo's character was gone. After a clean stop, it refuses the same damage and exits with 4.
