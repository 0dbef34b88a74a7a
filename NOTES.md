# Notes

## Open questions about the spec
Each has an answer for now, which the app follows.

- **Should the first steward have to put in their name before they change a resident's account?** For now, no, so the email then calls them "Steward". The alternative is to refuse until they have, as for a pledge.
- **Should an owner who has yet to accept be emailed when a letter is sent?** For now, yes, since it may bring them to the board. The email has only a link, which they can't open until they've accepted.

## Rules that must always hold

| Who | May see | May do |
|-|-|-|
| A visitor, or someone waiting to be let in | How the board works | Ask to join |
| A resident | Every letter, the two counts, their own pledges, and the names on sent letters | Write a letter, pledge, change or take back their pledge, and send a letter if they're in its group |
| A signer | Also that letter's thread | Write in it |
| A steward, who is a resident | Also who has an account. No more about pledges or writers than any resident | Let people in, invite and remove them, correct names, choose other stewards, and take down an unsent letter |
| The owner | Sent letters, their signers and their threads | Write in those threads |

1. My name goes on a letter only if I pledged, and only if it has at least as many signers as I asked for, counting me.
2. A letter is signed by the largest group whose numbers are all met together. Nobody who could be in it is left out.
3. Only someone in that group can send the letter, and it's sent once. Anyone in it can send from an up-to-date screen, even a group of one, with no waiting time.
4. Once anyone has pledged, the wording never changes, even if every pledge is taken back. What's sent is what was pledged to.
5. Nobody else can make or change my pledge. It goes only if I take it back, if I'm removed from the board, or if the letter is sent or taken down.
6. The owner can't tell that an unsent letter or an unmet pledge exists, or who has an account.
7. Nobody is shown who wrote a letter, who pressed Send, who took a pledge back, or whose a pledge is until its name is on a sent letter. Nobody else is shown my number.
8. A sent letter and its signatures never change, so for now nobody signs after it's sent. The owner and every resident see its names.
9. Only a letter's signers and the owner can read or write in its thread. Nobody writes under another's name, a signer is named only if they choose to be, and a message is never changed.
10. A resident keeps the roll, as *steward*, and is trusted: one alone may add, remove and rename people. Only a steward lets someone in. A resident's account never becomes the owner's, and the owner's never becomes a resident's or a steward's.
11. Every pledge is a current resident's who has a name to sign with, and nobody who has a pledge or a signature is deleted from the roll.
12. Once I take my pledge back, only a pledge that I make afterward can put my name on that letter.
13. No email shows whether anyone has an unsent pledge, or tells the owner who has an account.

## Other rules that a user would notice
- People ask to join with a name, a lot and a confirmed email address, or a steward invites them. Each adult has an account of their own, so a lot may have several.
- The waiting list has no cap, though one network can add only 600 people to it in an hour.
- A steward can tick several of those waiting, or all that are shown, and turn them away with one confirmation that gives the number. Anyone who has been let in meanwhile, or who asked since, is left alone.
- Only a steward can change someone's name or lot, so that nobody signs as a neighbor. A correction keeps their pledges.
- The first steward is called "Steward", and can't pledge until they've put in their name. Nobody can be given that name.
- The owner's side may have several accounts, as for a manager. They all see the same.
- The count of residents, and whether the owner has an account, take in only those who have accepted or been let in, and aren't removed. A steward is reminded about the owner until one has an account, and told if an invitation is still unanswered.
- A resident may have up to ten unsent letters of their own on the board.
- In 24 hours from their first, a resident may post 20 letters, counting those since sent, withdrawn or taken down. A restart starts the count again.
- In 24 hours from its first, an account may write 100,000 bytes of messages. Each counts as at least 2,000, and so does marking a matter as settled. So that's 50 short ones, or 33 of the longest in English. A restart starts that count again too.
- A pledge's number is from 1 to 999 and counts its maker, so 1 means "even alone". It may be more than there are residents so far.
- Writing a letter isn't pledging to it.
- A pledge is refused if it was made from what its maker's screen showed before their latest take-back on that letter, and they're told to read it again. A neighbor's pledge or take-back never makes it fail. The record of take-backs goes when the letter is sent, withdrawn or taken down.
- Residents see two counts for an unsent letter: how many have pledged, and how many could sign now. Someone who keeps changing their own number can learn from those roughly which numbers were chosen, but not by whom, unless there are few residents or nearly all have pledged. A steward who removes someone sees which letters lose a pledge.
- A writer can withdraw their letter only while it has no pledges.
- Removing someone erases their pledges for good, and ends their turn as steward. Their name stays on letters that were already sent.
- A resident gets an email when a steward removes them, lets them back in, or changes their name or lot, even while they're removed. It says what was done, and has the name that the steward had at the time. A removal's says that any pledges are erased, and a correction's has the old and new name and lot. No other resident is told, and the change stands even if the email fails.
- There's no such email if nothing changed, for a steward's own account, for the owner's side, or for anyone who has yet to accept or be let in.
- A sender is first told how many pledges would be left out. Anyone can then start a new letter from the same words.
- Send is refused if either count has changed since the sender was asked to confirm.
- Signatures are in alphabetical order, with the name and the lot that each signer had when the letter was sent.
- Sending a letter erases from the board who wrote it, everyone's number, and the pledges that weren't met.
- A signer's message is from "One of the signers", unless they choose to add their name. The owner's always has theirs.
- Any signer can mark a matter as settled, without their name. A later message from a signer reopens it, and one from the owner doesn't.
- The owner and the signers get an email when a letter is sent, and when the other side writes. It has only a link. There's never mail about an unsent letter.
- A steward who takes down an unsent letter has to give a reason. The letter and its pledges are erased, and for 30 days residents see its topic, the steward's name and the reason.
- A lot is saved in capitals, without "Lot" or "#".
- A printed letter has its signatures, but not its thread or the name of whoever printed it.
