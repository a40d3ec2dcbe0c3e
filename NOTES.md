# Notes

## Open questions about the spec
- **What is "hearing a word clearly"?** Here a word is either heard or missing, and every word that's heard counts, even if its neighbors were lost. The stricter reading would count only remarks that arrive whole, and then nobody could learn by eavesdropping.
- **How often is "often enough"?** Five remarks, unless the map says otherwise. Repeating a word within one remark counts once.
- **Is there a limit to what one character can learn?** There's none, since a babbler could use up another player's quota for good. Speakers are kept to a pace instead, so a determined one can still slowly fill the server's memory, which stops all learning until it's given more.
- **Whose character is it?** The spec has no accounts, but what's learned is kept for good, so each character has a password.
- **Should a disguise be a secret?** It isn't: a short script with the map and a word list reads any remark, and anyone can create a native speaker. A secret key for each server would stop the script, but would change every disguise that players already know.
- **May two words wear the same disguise?** They can. Among 3,000 English words, each of Harrowgate's tongues has one or two such pairs. Handing out unique disguises would mean saving each one, and changing a few.
- **Will the server be behind a proxy?** If so, all players have one address, and the limits by address stop protecting them. One client can then hold all 1,000 connections without logging in, create all 100,000 characters, or keep a player from logging in by guessing at their password. Unless the proxy limits each client, the server needs to be told their real addresses.
- **How large a crowd must one room hold?** With 1,000 listeners, a line of 100 unknown words takes about 0.4 s of the server's one core. So 20 players who babble their whole allowance keep it busy for over a minute, in which others' commands take up to 0.2 s. A lower pace, or a limit on a room's crowd, would bound that.

## Rules that must always hold
1. I hear each remark once, and as well as the least muffled route allows.
2. I'm never shown a word that was too faint for me, or the meaning of a word that I don't know.
3. A word that I don't know always wears the same disguise, whoever says it and whenever.
4. I learn a word by hearing it often enough, and words that were too faint teach me nothing.
5. Once I've learned a word, I never lose it, even if the server crashes.
6. Nobody else can play my character, and a player who stops reading can't hold up the rest of us.

## Other rules
- Names and commands are read in any case, as is the word that `words` goes on from. A blank line is ignored.
- A line that's too long is refused when its end arrives, and the player goes on hearing meanwhile.
- A `create` that's refused for its name, tongue or password doesn't count toward an address's limit.
- The five minutes that a client has to log in begin again whenever it sends anything.
- Players begin each visit in the map's `start` room, and doors go back to how the map has them when the server restarts.
- A word is a run of letters, digits or pictures, which may have apostrophes inside it. A hyphen separates two words. Case and invisible characters don't make a different word, and invisible characters alone aren't one.
- Which words are lost is drawn afresh for each remark, and is shared by its listeners: a nearer one hears all that a farther one does.
- A remark's listeners are those in earshot as it's spoken. If the disk is slow, one who has walked off still gets it, and one who has logged out learns from it unseen.
- Only remarks that a character hears while logged in count, and a character's own never do. A player who is being disconnected hears no more, though they keep what they learned from remarks that were still on their way.
- A player starts each visit speaking `common`. A second login keeps the first one's room and tongue.
- A remark with no words, such as `?!`, is refused. So is any line with a control character.
- A disguise is spelled the same however its word was capitalized, and keeps the word's punctuation. The remark that teaches a word already shows it plainly.
