# Notes

## Rules that must always hold

### The roll
1. This table says who may see and do what. Stewards are trusted, so one alone may do all that's in their row.

   | Who | May see | May do |
   |-|-|-|
   | A visitor, or someone waiting to be let in | How the board works | Ask to join |
   | A resident | Every letter, until when a sent one is open, the two counts, when an unsent or open letter last got a new pledge, their own pledges, and the names on sent letters | Write a letter, pledge, change or take back their pledge, and send a letter or add names to it if they're in its group |
   | A signer, however late they signed | Also all of that letter's thread | Write in it |
   | A steward, who is a resident | Also who has an account, and the whole address of whoever they let in, just as it was confirmed | Let people in, invite and remove them, correct names and lots, choose other stewards, and take down an unsent letter |
   | The owner | Sent letters, their signers, their two dates and their threads | Write in those threads |

2. A resident's account never becomes the owner's, and the owner's never becomes a resident's or a steward's. Nobody who has a pledge or a signature is deleted from the roll.
3. No steward's change gives two current residents the same name and lot, and that refusal never depends on pledges.

### Letters
4. Once anyone has pledged, the wording never changes, even if every pledge is taken back. What's sent is what was pledged to.
5. Each list of letters has every letter that its reader may see, once, from the latest activity to the earliest. Only activity that the reader may know of counts, so a pledge never moves a letter for the owner, and a thread never moves one for a resident who hasn't signed it. Reading a letter, or being refused, never moves it.

### Pledges
6. Nobody else can make or change my pledge. It goes only if I take it back, if I'm removed from the board, if my name goes on the letter, or if the letter closes or is taken down.
7. Backing out of a pledge never makes one. Once I take mine back, only a pledge that I make afterward can put my name on that letter.
8. Every pledge is a current resident's who has a name to sign with. I can't pledge to a letter that already has my name and lot.

### Signing
9. My name goes on a letter, at sending or later, only by my own standing pledge, and only if it then has at least as many names as I asked for, counting mine.
10. A letter is signed by the largest group whose numbers are all met together, counting every name that's already on it, even a removed resident's. Nobody who could be in that group is left out. Only someone in it can send the letter or add its names, and any of them can from an up-to-date screen, even a group of one, with no waiting time. A letter is sent once, and nothing is added by itself.
11. A sent letter's words never change, no signature is changed, lost or repeated, and none is added once it closes, which is 720 hours after its sending.

### Threads
12. Only a letter's signers and the owner can read or write in its thread. Nobody writes under another's name, a signer is named only if they choose to be, and a message is never changed.

### Secrets
13. The owner can't tell that an unsent letter or an unmet pledge exists, whether a sent letter has pledges waiting, or who has an account, on the board or by email.
14. Nobody, not even a steward, is shown who wrote a letter, who pressed Send, who added names, who took a pledge back, or whose a pledge is until its name is on a sent letter. Nobody else is shown my number, and no email shows whether anyone has a pledge waiting.
15. No page's title or address has any of an unsent letter's words, even for a moment.

## Other rules that a user would notice

### Joining
- Each adult has an account of their own, so a lot may have several. The owner's side may have several too, as for a manager, and they all see the same.
- One network can add only 600 people to the waiting list in an hour.
- The waiting list shows each address on a line of its own. That and any warning wrap, so they can be read on a screen from 320 pixels wide. The question before letting someone in, on either side, repeats the address.
- A steward can tick several of those waiting, or all that are shown, and turn them away with one confirmation that gives the number.
- The count of residents, and whether the owner has an account, take in only those who have accepted or been let in, and aren't removed. A steward is reminded about the owner until one has an account, and told if an invitation is still unanswered.

### Names and lots
- A lot is saved with the letters a to z in capitals, and without the spaces around it. It loses every "#", and the letters "lot" if it begins with them, even as part of a longer word.
- Names and lots are compared without capitals, extra spaces or invisible marks. Two blank lots are the same lot. Accents and punctuation count, and so does a single space, as in "7B" and "7 B".
- A steward is refused, and told whom it clashes with, if letting in, letting back in, inviting or correcting a resident would make them match another current or invited resident. Nobody is emailed. Someone who is waiting, removed or on the owner's side matches nobody, so asking to join is never refused for this.
- A steward can't invite anyone as "Steward", or correct a name to that, but someone who asks to join can choose it. Whoever has that name can't pledge until a steward has corrected it.

### Letters
- A resident may have up to ten unsent letters of their own on the board. In 24 hours from their first, they may post 20, counting those since sent, withdrawn or taken down. A restart starts that count again.
- A writer is warned if their draft has their full name, or "lot" and their lot, whatever capitals, punctuation, symbols or spaces are around or between the words. It isn't noticed inside a longer word or number, and they may still post.
- A writer can withdraw their letter only while it has no pledges. Once a letter's wording is fixed, any resident can start a new letter from the same words.
- A steward who takes down an unsent letter has to give a reason. The letter and its pledges are erased, and for 30 days residents see its topic, the steward's name and the reason, with the latest takedown first.
- A letter has *activity* when it's posted, its wording is changed, it gets a new pledge, it's sent, names are added, someone writes in its thread, or it's marked as settled. Nothing else counts. A pledge is new if its maker had none standing, and it goes on counting after it's taken back or erased by a removal, until the moment that the letter closes.
- Unsent and sent letters are listed apart, each by the exact moment of its last activity. In a tie, the one that was posted or sent later comes first. A list that's on screen updates without a reload.
- Each card or row has the day, as in "Last activity Mar 4, 2027", and the day that it was "Posted" or "Sent". A letter's own page doesn't show its last activity.

### Pledges
- A pledge's number is from 1 to 999, and 1 means "even alone". It may be more than there are residents so far. It starts at 10, or blank for someone who has taken back a pledge to that letter.
- Wherever someone pledges, they're told that the pledge lasts 30 days past sending, and that the owner may notice which names are new.
- Someone whose pledge is refused because their screen was out of date is told to read the letter again. A signer who tries to pledge is told that their name is already on it, even once it has closed.
- A resident whose name and lot another account put on a letter is told so on its page, isn't offered a pledge, and doesn't get its mail. If they already had a pledge there, they're warned, and can only take it back.
- A closed letter's pledges and its record of take-backs are erased within an hour, or within an hour of the server's next start, even if nobody visits. That record also goes when a letter is withdrawn or taken down.

### Signing
- Whoever sends a letter or adds names first confirms how many would sign and how many would still wait, and for added names the new total. They're refused if any of those has changed.
- Sending a letter erases from the board who wrote it, and signing erases the signers' numbers.
- Signatures are in one list, with no mark of who came later. It's ordered by name as typed, without capitals, and by Unicode's numbering of the characters, which is alphabetical only for a to z. A letter shows the date that it was sent, and the date that names were last added, if any were.
- A printed letter has its signatures and its dates. It doesn't have its thread, the name of whoever printed it, whether it's open, or anything about pledges that are waiting. A printed board leaves out the sent letters' last activity, since that may be the day of a pledge.

### Threads
- A signer's message is from "One of the signers", or has the name and lot that they signed with if they choose. The owner's has the name that they had as they wrote it.
- Any signer can mark a matter as settled, which doesn't close the letter. A later message from a signer reopens the matter, and one from the owner doesn't.
- In 24 hours from its first, an account may write 100,000 bytes of messages. Each counts as at least 2,000, and so does marking a matter as settled. So that's 50 short ones, or 33 of the longest in English. A restart starts that count again.

### Email
- The owner and the signers get an email when a letter is sent, and when the other side writes. When names are added, only the new signers and the owner's side get one. It has only a link, and goes to an owner who has yet to accept too. There's never mail about an unsent letter, a pledge or a closing.
- A resident gets an email when a steward removes them, lets them back in, or changes their name or lot, even while they're removed. It says what was done, and has the name that the steward had at the time. A removal's says that any pledges are erased, and a correction's has the old and new name and lot. The change stands even if the email fails.
- Nobody else is told of such a change, and there's no email for a steward's own account, for the owner's side, or for anyone who has yet to accept or be let in.
