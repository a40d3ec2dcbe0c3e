# Notes

## Open questions about the spec
- **What is "hearing a word clearly"?** Here a word is either heard or missing, and every word that's heard counts, even if its neighbors were lost. The stricter reading would count only remarks that arrive whole, and then nobody could learn by eavesdropping.
- **How often is "often enough"?** Five remarks, unless the map says otherwise. Repeating a word within one remark counts once.
- **Is there a limit to what one character can learn?** There's none, since a babbler could use up another player's quota for good. Speakers are kept to a pace instead, so a determined one can still slowly fill the server's memory, which stops all learning until it's given more.
- **Whose character is it?** The spec has no accounts, but what's learned is kept for good, so each character has a password.

## Rules that must always hold
1. I hear each remark once, and as well as the least muffled route allows.
2. I'm never shown a word that was too faint for me, or the meaning of a word that I don't know.
3. A word that I don't know always wears the same disguise, whoever says it and whenever.
4. I learn a word by hearing it often enough, and words that were too faint teach me nothing.
5. Once I've learned a word, I never lose it, even if the server crashes.
6. Nobody else can play my character, and a player who stops reading can't hold up the rest of us.

## Other rules
- Names and commands are read in any case, and a blank line is ignored.
- Players begin each visit in the map's `start` room, and doors go back to how the map has them when the server restarts.
- A word is a run of letters, digits or pictures, which may have apostrophes inside it. A hyphen separates two words. Case and invisible characters don't make a different word, and invisible characters alone aren't one.
- Which words are lost is drawn afresh for each remark, and is shared by its listeners: a nearer one hears all that a farther one does.
- A remark's listeners are those in earshot as it's spoken. If the disk is slow, one who has walked off still gets it, and one who has logged out learns from it unseen.
- Only remarks that a character hears while logged in count, and a character's own never do. A player who is being disconnected hears no more, though they keep what they learned from remarks that were still on their way.
- A player starts each visit speaking `common`. A second login keeps the first one's room and tongue.
- A remark with no words, such as `?!`, is refused. So is any line with a control character.
- A disguise is spelled the same however its word was capitalized, and keeps the word's punctuation. The remark that teaches a word already shows it plainly.
