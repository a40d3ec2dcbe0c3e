# Notes

## Open questions about the spec
- **May a handshake that has begun take the whole five minutes?** A client may wait that long to begin, but once its first message has arrived, the TLS library gives it ten seconds to finish, and has no setting for that.
- **Does rule 9 cover a stranger who has many addresses?** Here it doesn't. The account library allows 600 wrong guesses at a name from all addresses together, and then one every six seconds, so guessers at twenty addresses can keep out an owner who hasn't lately logged in from their own. It also treats an IPv6 /48 as one address. Looser limits would make passwords quicker to guess.

## Rules that must always hold
1. I hear each remark once, and as well as the least muffled route allows.
2. I'm never shown a word that was too faint for me, or the meaning of a word that I don't know.
3. A word that I don't know always wears the same disguise, whoever says it and whenever.
4. I learn a word by hearing it often enough, and words that were too faint teach me nothing.
5. Once I've learned a word, I never lose it, even if the server crashes.
6. Nobody else can play my character, and a player who stops reading can't hold up the rest of us.
7. Nothing that a client does, short of logging in, buys it more time.
8. A server that's given a certificate never sends a client a line, or carries out a command, unencrypted.
9. A stranger at another address who guesses at my password doesn't keep me from logging in.

## Other rules
- A word that gets through is heard clearly, even in a muffled remark. It takes five hearings to learn, unless the map says otherwise, and a remark gives one however often it repeats the word.
- Every character has a password.
- Disguises aren't secret: the map and a word list are enough to read any remark. Two words may share one, and none ever changes.
- Names and commands are read in any case, as is the word that `words` goes on from. A blank line is ignored.
- A line that's too long is refused when its end arrives, and the player goes on hearing meanwhile.
- A `create` that's refused for its name, tongue or password doesn't count toward an address's limit.
- A `login` that's waiting for its password to be checked counts as being carried out. That wait is 30 seconds at most.
- When a client's five minutes end, commands that it has sent but that haven't begun are dropped. If it's too far behind to take its last lines, it's closed without them.
- Players begin each visit in the map's `start` room, and doors go back to how the map has them when the server restarts.
- A word is a run of letters, digits or pictures, which may have apostrophes inside it. A hyphen separates two words. Case and invisible characters don't make a different word, and invisible characters alone aren't one.
- Which words are lost is drawn afresh for each remark, and is shared by its listeners: a nearer one hears all that a farther one does.
- A remark's listeners are those in earshot as it's spoken. If the disk is slow, one who has walked off still gets it, and one who has logged out learns from it unseen.
- Only remarks that a character hears while logged in count, and a character's own never do. A player who is being disconnected hears no more, though they keep what they learned from remarks that were still on their way.
- A player starts each visit speaking `common`. A second login keeps the first one's room and tongue.
- A remark with no words, such as `?!`, is refused. So is any line with a control character.
- A disguise is spelled the same however its word was capitalized, and keeps the word's punctuation. The remark that teaches a word already shows it plainly.
