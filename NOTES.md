# Notes

## Open questions about the spec
Each has an answer for now, which the app follows.

- **Should a pledge still count if its maker's name and lot are on the letter, or in its group, from another account?** For now, yes, so that name can still appear twice. It takes two accounts that matched under an earlier release, a pledge from that release, or a correction after the pledge. Dropping the pledge would break rules 2 and 5, and refusing the second of two pledges would give the first away. Once the name is on the letter, the pledge's maker is warned and can take it back. A steward should remove or correct one of any two accounts that match.

## Rules that must always hold

| Who | May see | May do |
|-|-|-|
| A visitor, or someone waiting to be let in | How the board works | Ask to join |
| A resident | Every letter, until when a sent one is open, the two counts, when an unsent or open letter last got a new pledge, their own pledges, and the names on sent letters | Write a letter, pledge, change or take back their pledge, and send a letter or add names to it if they're in its group |
| A signer, however late they signed | Also all of that letter's thread | Write in it |
| A steward, who is a resident | Also who has an account. No more about pledges or writers than any resident | Let people in, invite and remove them, correct names, choose other stewards, and take down an unsent letter |
| The owner | Sent letters, their signers, their two dates and their threads | Write in those threads |

1. My name goes on a letter, at sending or later, only by my own standing pledge, and only if it then has at least as many names as I asked for, counting mine.
2. A letter is signed by the largest group whose numbers are all met together, counting every name that's already on it, even a removed resident's. Nobody who could be in it is left out.
3. Only someone in that group can send the letter, or add the group's names to it while it's open. It's sent once, and nothing is added by itself. Anyone in the group can do either from an up-to-date screen, even a group of one, with no waiting time.
4. Once anyone has pledged, the wording never changes, even if every pledge is taken back. What's sent is what was pledged to.
5. Nobody else can make or change my pledge. It goes only if I take it back, if I'm removed from the board, if my name goes on the letter, or if the letter closes or is taken down.
6. The owner can't tell that an unsent letter or an unmet pledge exists, whether a sent letter has pledges waiting, or who has an account.
7. Nobody is shown who wrote a letter, who pressed Send, who added names, who took a pledge back, or whose a pledge is until its name is on a sent letter. Nobody else is shown my number.
8. A sent letter's words never change, no signature is changed, lost or repeated, and none is added once it closes, which is 720 hours after its sending. The owner and every resident see its names.
9. Only a letter's signers and the owner can read or write in its thread. Nobody writes under another's name, a signer is named only if they choose to be, and a message is never changed.
10. A resident keeps the roll, as *steward*, and is trusted: one alone may add, remove and rename people. Only a steward lets someone in. A resident's account never becomes the owner's, and the owner's never becomes a resident's or a steward's.
11. Every pledge is a current resident's who has a name to sign with, and nobody who has a pledge or a signature is deleted from the roll.
12. Once I take my pledge back, only a pledge that I make afterward can put my name on that letter.
13. No email shows whether anyone has a pledge waiting, or tells the owner who has an account.
14. Each list of letters runs from the latest activity to the earliest, and has every letter that its reader may see, once. Only activity that the reader may know of counts, so a pledge never moves a letter for the owner. A thread's activity doesn't move a letter for a resident who hasn't signed it, so two neighbors may see different orders and days.
15. Reading a letter, or being refused, never moves it.
16. Backing out of a pledge never makes one.
17. I can't pledge to a letter that already has my name and lot. No steward's change gives two current residents the same name and lot, and that refusal never depends on pledges.
18. A steward can read the whole address of whoever they let in, just as it was confirmed.
19. No page's title or address has any of an unsent letter's words, even for a moment.

## Other rules that a user would notice
- People ask to join with a name, a lot and a confirmed email address, or a steward invites them. Each adult has an account of their own, so a lot may have several.
- The waiting list shows each address on a line of its own. That and any warning wrap, so they can be read on a screen from 320 pixels wide. The question before letting someone in, on either side, repeats the address.
- The waiting list has no cap, though one network can add only 600 people to it in an hour.
- A steward can tick several of those waiting, or all that are shown, and turn them away with one confirmation that gives the number. Anyone who has been let in meanwhile, or who asked since, is left alone.
- Only a steward can change someone's name or lot, so that nobody signs as a neighbor. A correction keeps their pledges.
- Names and lots are compared without capitals, extra spaces or invisible marks. Two blank lots are the same lot. Accents and punctuation count, and so does a single space, as in "7B" and "7 B".
- A steward is refused, and told whom it clashes with, if letting in, letting back in, inviting or correcting a resident would make them match another current or invited resident. Nothing changes, and nobody is emailed. Someone who is waiting, removed or on the owner's side matches nobody, so asking to join is never refused for this.
- Accounts and signatures that already match are left as they are, and either account can be corrected or removed. A first steward from the server's settings is added even if another is still called "Steward".
- The first steward is called "Steward", and can't pledge until they've put in their name. Nobody can be given that name. They can change a resident's account before that, and the email then calls them "Steward".
- The owner's side may have several accounts, as for a manager. They all see the same.
- The count of residents, and whether the owner has an account, take in only those who have accepted or been let in, and aren't removed. A steward is reminded about the owner until one has an account, and told if an invitation is still unanswered.
- A resident may have up to ten unsent letters of their own on the board. A sent letter isn't one of them, even while it's open.
- In 24 hours from their first, a resident may post 20 letters, counting those since sent, withdrawn or taken down. A restart starts the count again.
- In 24 hours from its first, an account may write 100,000 bytes of messages. Each counts as at least 2,000, and so does marking a matter as settled. So that's 50 short ones, or 33 of the longest in English. A restart starts that count again too.
- A pledge's number is from 1 to 999 and counts its maker, so 1 means "even alone". It may be more than there are residents so far.
- The number starts at 10. Once someone has taken back a pledge to a letter, it starts blank for them on that letter, so they have to choose one to pledge again.
- A writer is warned if their draft has their full name, or "lot" and their lot, whatever capitals, punctuation, symbols or spaces are around or between the words. It isn't noticed inside a longer word or number, and they may still post.
- Writing a letter isn't pledging to it.
- A pledge is refused if it was made from what its maker's screen showed before their latest take-back on that letter, and they're told to read it again. A neighbor's pledge, take-back, sending or adding of names never makes it fail, unless that has put its maker's name on the letter. The record of take-backs goes when the letter closes, or is withdrawn or taken down.
- Residents see two counts for an unsent or open letter: how many have pledged and aren't yet named, and how many could sign now. Someone who keeps changing their own number can learn from those roughly which numbers were chosen, but not by whom, unless there are few residents or nearly all have pledged. A steward who removes someone sees which letters lose a pledge.
- A writer can withdraw their letter only while it has no pledges.
- Removing someone erases their pledges for good, on open letters too, and ends their turn as steward. Their name stays on letters that were already sent.
- A resident gets an email when a steward removes them, lets them back in, or changes their name or lot, even while they're removed. It says what was done, and has the name that the steward had at the time. A removal's says that any pledges are erased, and a correction's has the old and new name and lot. No other resident is told, and the change stands even if the email fails.
- There's no such email if nothing changed, for a steward's own account, for the owner's side, or for anyone who has yet to accept or be let in.
- A sender is first told how many pledges would still wait. Anyone can start a new letter from the same words.
- Send is refused if either count has changed since the sender was asked to confirm.
- Sending a letter erases from the board who wrote it and the signers' numbers. The pledges that weren't met are kept.
- A sent letter is *open* for 30 days (720 hours) from its sending, even if it's settled, and adding names doesn't extend that. Letters that were sent before there were open letters are closed.
- While it's open, a resident who hasn't signed can pledge, change their number or take it back. A signer who tries is told that their name is already on it, even once it has closed.
- A resident whose name and lot another account put on a letter is told so on its page, isn't offered a pledge, and is refused one. They don't get its thread or its mail. If they already had a pledge there, they can take it back but can't change its number.
- Wherever someone pledges, they're told that the pledge lasts 30 days past sending, and that the owner may notice which names are new.
- Whoever adds names first confirms how many would be added, the new total, and how many would still wait, and is refused if any of those has changed. The new signers' numbers are erased, and the thread's status is left alone.
- From the moment that a letter closes, pledges, take-backs and additions are refused, and no counts or pledges are shown. Its pledges and its record of take-backs are erased within an hour, or within an hour of the server's next start, even if nobody visits.
- Erasing needn't reach the server's receipts, logs or backups. The store keeps a receipt of each call for a day, with its caller, its time and a checksum, and logs and backups last longer. Only whoever runs the server can read those.
- Signatures are in one alphabetical list, with the name and the lot that each signer had when they signed, and no mark of who came later. A letter shows the date that it was sent, and the date that names were last added, if any were.
- A signer's message is from "One of the signers", unless they choose to add their name. The owner's always has theirs.
- Any signer can mark a matter as settled, without their name. A later message from a signer reopens it, and one from the owner doesn't.
- The owner and the signers get an email when a letter is sent, and when the other side writes. When names are added, only the new signers and the owner's side get one. It has only a link, and goes to an owner who has yet to accept too. There's never mail about an unsent letter, a pledge or a closing.
- A steward who takes down an unsent letter has to give a reason. The letter and its pledges are erased, and for 30 days residents see its topic, the steward's name and the reason.
- A letter has *activity* when it's posted, its wording is changed, it gets a new pledge, it's sent, names are added, someone writes in its thread, or it's marked as settled. A pledge is new if its maker had none standing. Nothing else counts, such as saving the same words again, changing a number, taking a pledge back, or a steward's change to an account.
- A pledge that's since been taken back, or erased by a removal, still counts as activity. From the moment that a letter closes, no pledge to it does.
- Unsent and sent letters are listed apart, each by the exact moment of its last activity. In a tie, the one that was posted or sent later comes first. A list that's on screen updates without a reload.
- Each card or row has the day, as in "Last activity Mar 4, 2027", and the day that it was "Posted" or "Sent". A letter's own page doesn't show its last activity.
- Rewordings and pledges from before their times were saved don't count as activity.
- A lot is saved in capitals, without "Lot" or "#".
- A printed letter has its signatures and its dates. It doesn't have its thread, the name of whoever printed it, whether it's open, or anything about pledges that are waiting.
- A printed board leaves out the sent letters' last activity, since that may be the day of a pledge. It keeps the screen's order.
