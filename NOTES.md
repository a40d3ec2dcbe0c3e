# Notes

## Rules that must always hold
1. While I stay connected, I hear every remark that reaches me, once, and as well as the least muffled route allows. A door that I'm listening at counts as open for me.
2. I'm never shown anything of a word that was too faint for me, or the meaning of a word that I don't know, whether I'm hearing a remark, listing sounds, repeating them or being refused.
3. A word that I don't know always wears the same disguise, whoever says it and whenever.
4. I learn a word by hearing it often enough, in its own tongue, from someone who knows it, and nothing else brings me nearer. So words that were too faint and sounds that are repeated teach nobody, and nor does a remark that's refused, or that the server fails to carry out.
5. Once I've learned a word, I never lose it, even if the server crashes.
6. I can repeat only a sound that my character has heard.
7. Listening at a door helps me only while I've stayed in that room and the door has stayed closed.
8. My listening at a door changes nothing of what anyone else hears or learns, unless memory really is short.
9. Nobody else can play my character.
10. A stranger at one other address who guesses at my password doesn't keep me from logging in.
11. Nothing that a client does, short of logging in, buys it more time.
12. A server that's given a certificate never sends a client a line, or carries out a command, unencrypted.
13. A player who stops reading can't hold up the rest of us.
14. If I keep reading, a shortage of memory never disconnects me. When memory is short, a connection that's far behind and has taken nothing for two seconds has stopped reading.

## Other rules
### Words
- A word is a run of letters, digits or pictures, which may have apostrophes inside it. A hyphen separates two words. Case and invisible characters don't make a different word, and invisible characters alone aren't one.
- An `İ` with other accents is an `i` with those accents.
- A remark with no words, such as `?!`, is refused. So is any line with a control character.
- A word that gets through is heard clearly, even in a muffled remark. A remark gives one hearing of it, however often it repeats the word.
- A word that has enough hearings only because the map now asks for fewer still needs 1 more.
- Only remarks that a character hears while logged in count, and a character's own never do. A player who is being disconnected hears no more, though they keep what they learned from remarks that were still on their way.

### Hearing
- Which words are lost is drawn afresh for each remark, and is shared by its listeners: a nearer one hears all that a farther one does.
- A remark is said to come through a door that a player is listening at only if no other way is as good.
- A remark's listeners are those in earshot as it's spoken. If the disk is slow, or its sounds take a moment to recall, one who has walked off or stopped listening at a door still gets it, and one who has logged out learns from it unseen.

### Disguises and sounds
- Disguises aren't secret: the map and a word list are enough to read any remark. A disguise's length hints at its word's.
- A disguise is spelled the same however its word was capitalized, and keeps the word's punctuation.
- Disguises that differ only in case are one sound, and `sounds` orders them as if in lower case.
- If several of my words share a disguise, it stands for the unlearned one with most hearings, or else for a learned one. A tie goes to the first in the order of `words`. `sounds` has one line for that disguise, by the same choice.
- A native never hears their own tongue disguised, so has no sounds of it to repeat.
- A `~` repeats a sound if only invisible characters come between it and the word, even if it also touches the word before. Any other `~` is punctuation.
- Inside `[` and `]`, a `~` or a second `[` is only punctuation, as is a `]` that closes nothing. All three are for a player who is speaking `common`.
- A remark that mixes tongues is one remark, headed with the speaker's tongue. Every word of it fades like any other, and counts toward the pace for invented tongues. Listeners see its `~`, `[` and `]`.
- A remark is refused for the first of `no_words`, `unclosed`, `unlearned`, `unheard` and `too_long` (for what its sounds stand for) that applies, and those use none of the pace for words. `unlearned` and `unheard` list each such word once, in the order typed, as `words` would spell it.
- A character who has heard 100,000 different words can still use `sounds` and `~` at full pace.

### Visits and connections
- A player begins each visit in the map's `start` room, speaking `common`. A second login keeps the first one's room and tongue.
- Doors go back to how the map has them when the server restarts.
- Names and commands are read in any case, as is what `words` or `sounds` goes on from. A blank line is ignored.
- A line that's too long is refused when its end arrives, and the player goes on hearing meanwhile.
- A `create` that's refused for its name, tongue or password doesn't count toward an address's limit.
- A newcomer who is turned away for want of memory just after their `create` keeps the character, and can log in later.
- A `login` that's waiting for its password to be checked counts as being carried out. That wait is 30 seconds at most.
- When a client's five minutes end, commands that it has sent but that haven't begun are dropped. If it's too far behind to take its last lines, it's closed without them.
