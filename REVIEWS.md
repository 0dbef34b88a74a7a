# Reviews

## 2027-01-09, at 963a0ed
I ran the built server with Chromium and a mail relay, and used scenes for the 30 days. No name appeared with less company than that resident had asked for, and the owner's account learned nothing of an unsent letter or a pledge.

These all worked:
- **Secrets:** the owner's live updates, headers and mail while residents posted and pledged; guessing at addresses by joining, signing in and resetting; printing a sent letter just after a take-back or a refusal.
- **Races and restarts:** a take-back against two Sends; a killed server; a second server on the same data; data behind a link, or cut short; restarting after the first steward was demoted or removed; one mailbox that refuses mail.
- **The page:** odd numbers in a pledge; typing through a reload, a slow network and a sign-out; the lists' order as a letter closes.
- **Size:** 999 signers on a letter, and 2,000 people waiting. Nothing took over 3 seconds.

### Bugs, worst first
**1. On a phone, a steward can't read the address of someone who asks to join.**
- Input: two people ask to join as Maria Hernandez, lot 114, from maria.hernandez1958@mail.example and maria.hernandez1958@park.example. The steward opens People on a screen 360 pixels wide.
- Right: each whole address can be read. It's the only thing in the row that has been confirmed, and letting in the owner's staff shows them every unsent letter.
- Seen: the rows end in "maria.hernandez1958@m…" and "maria.hernandez1958@p…", so a look-alike address would pass. They're cut at 390 pixels too, and the question before letting someone in has only the name. The warning is cut in the same way: "Lot 1 already has an account: Ann …".

**2. A resident who has been let back in can be told last that they're removed.**
- Input: a steward removes Cy, and lets him back in five seconds later. The mail relay answers the first email once with "451 try later", and takes everything else.
- Right: the emails come in the order that things happened, or say when they did, so that the latest isn't false.
- Seen: "A steward has let you back in to the board" came at once. "A steward has removed you from the board" came five minutes later, with that later time as its date. Cy has every reason to think that he's off the board.

**3. A lot that begins with the letters "lot" is mangled, and signed that way for good.**
- Input: Ann joins or is invited with the lot "Lotus 12", pledges 1 and sends a letter.
- Right: "LOTUS 12". NOTES.md drops only the word "Lot" and "#".
- Seen: it's saved as "US 12" with no warning, and the letter is signed "Ann Lee, Lot US 12". Also, "Lot. 7" is saved as ". 7", and "#Lot 7" as "LOT 7".

**4. Signatures aren't always alphabetical.**
- Input: Ana Diaz, Ángel Ruiz, Bo Lee, Cy Orr, Émile Roy, " Walt Day" (typed with a space in front) and Zoe Park sign a letter.
- Right: that order. NOTES.md says "one alphabetical list".
- Seen: Walt Day, Ana Diaz, Bo Lee, Cy Orr, Zoe Park, Ángel Ruiz, Émile Roy. Walt looks like the one who went first.

**5. Someone can join under the name "Steward".**
- Input: a visitor asks to join with the full name "Steward", and is let in as a resident.
- Right: the name is refused, as it is in an invitation or a correction. NOTES.md says "Nobody can be given that name".
- Seen: both steps succeed. Their pledge is then refused with "Put in your own name under People", a screen that they can't open.

### For the owner to decide
README.md or NOTES.md allows each of these, apart from the last, which neither mentions. I tried them, and each could hurt a resident.
- **A steward can act under a neighbor's name, and the neighbor isn't told.** Sam renamed himself Bo Day, lot 2, sent a letter alone, removed Ann, and took his own name back. The owner has a letter signed only by "Bo Day, Lot 2", and Ann's email says "Bo Day removed you". Bo got no email. "How it works" promises an email "that says who removed you".
- **A steward can expose whoever has pledged.** Ann asked for 3. Sam invited two made-up residents at addresses of his own, and pledged and sent as them, so the owner got Ann's as the only real name. Removing her also showed him which letter she had pledged to.
- **A printed board has secrets on it.** It has the unsent letters, their counts and the printer's own "You'll sign if 3 do". A sent letter's "1 signer, including you" says who printed it. An older sent letter that's listed above a newer one shows that it has had a pledge or a message. An unsent letter, printed from the browser's menu, has its count of pledges.
- **A neighbor can time a pledge, and work out its number.** Their page is sent the latest pledge's time to the millisecond, which gives away someone who was seen at their phone. By trying 3 and then 2 as his own number, Bo learned that someone had chosen 2 or less.
- **One account can make the board heavy for good.** Twenty of the longest letters, each sent alone, added 440 KB to what everyone's board loads. That's allowed every day, and a sent letter can't be taken down.
- **A shared computer's history shows who wrote a letter.** After Ann signed out, it still listed "Reword your letter" at that letter's address.

## 2027-01-09, second review, at 7f6d522
The code is the same as in the review above, so its findings stand and aren't repeated. I ran the built server with Chromium and a mail relay, and looked where it hadn't.

These all worked:
- **Accounts:** joining with an address that's invited, removed or already a member's; inviting someone who is waiting or removed; odd addresses; ADMIN_EMAIL set to an existing account's; odd or missing mail settings. How long a sign-in or a reset takes didn't show who has an account.
- **The page:** pressing and typing before its script has loaded, even as the letter is reworded; taking back while offline; editing or copying a letter as it's pledged to, sent or taken down; Back after a sign-out; a session that ends during the question about sending; printing a five-page letter in dark mode.
- **Upgrading** from the release before (4803603), with its tabs still open.

I couldn't try `stet deploy docker` or out/backup, since this copy of Stet lacks the tool that makes them.

### Bugs, worst first
**1. On a small phone, tapping "Take it back" twice pledges again, at 10.**
- Input: the board has over ten residents, and Ann has pledged 25 to an unsent letter. On a page 360 by 640 pixels, she taps the middle of "Take it back", and taps the same spot again 0.7 seconds later. Nine neighbors then pledge 10, and one of them sends it.
- Right: she has no pledge, and the letter can't be sent. She only meant to back out, and never chose 10.
- Seen: the second tap landed on "Pledge privately". The page said "Your pledge is gone." under a card headed "You'll sign if 10 do", and the owner got her name among ten. Gaps from 0.55 to 2 seconds did the same, and shorter ones were ignored. The two buttons also overlap at 320 by 568, but didn't on pages 664 or more high.

**2. A stranger can make the waiting list show a neighbor's email address as their own.**
- Input: someone asks to join from elpmaxe.liam@htims.de, as Ed Smith. For the lot they paste "7 · " and then U+202E, the invisible mark that reverses text. The real Ed Smith, of lot 7, is ed.smith@mail.example.
- Right: the row shows the address that was confirmed, whatever is typed beside it. It's the steward's only evidence of who is asking.
- Seen: on a wide screen the row reads "Lot 7 · ed.smith@mail.example ·". Once let in, the stranger read the unsent letters. This needs a neighbor's address that, read backward, is one that the stranger can get.
- Also seen: though Ed had an account, the row had no "Lot 7 already has an account". Nor did one for "7" and a zero-width space, which looks just like "7", or for "07" or "No. 7".

**3. The warning that a draft gives its writer away misses an ordinary sign-off.**
- Input: Ann Lee, of lot 1, writes "The new fee is unfair." and, on the next line, "—Ann Lee".
- Right: "This mentions your name", as she's told for "- Ann Lee". Its test says that a name is found "however it's punctuated", and phones put in long dashes and curly quotes by themselves.
- Seen: no warning. Bo then pledged 1, so she couldn't withdraw it, and he sent it to the owner with her name in its words. There's also none for “Ann Lee” in curly quotes, "–Ann Lee", "Ann Lee…", "Ann Lee/Lot 1" or "Lot 1—the end".

**4. Searching People for "steward" or "invited" finds nobody.**
- Input: a board has two stewards and one unanswered invitation. A steward types either word in Search.
- Right: the rows whose Role shows that word, as for "owner" and "removed".
- Seen: no rows. Sorting by Role also leaves the stewards scattered among the residents.

### For the owner to decide
README.md or NOTES.md allows the first four, and neither mentions the last two. I tried them all.
- **One resident can count as two, with nobody cheating.** Bo signed a letter alone, and Ann was waiting for 3. Bo then needed a new email address, which can't be changed, so Sam removed him and let him in again, with no warning about his lot. The letter told Bo "Your name isn't on this", so he signed. The owner now has "Signed by 3 residents": Ann Lee, Bo Day and Bo Day. Ann is named with one neighbor, though she asked for two.
- **A steward can read any thread, and answer as the owner.** Sam invited a second "Gil Ott" as the owner, at his own address. He read the thread of a letter that he hadn't signed, and wrote "Agreed, no rent rise." Ann was emailed that the owner had answered. The real Gil got no email, and his list said "You've answered". "Whom do I have to trust?" doesn't mention this.
- **Signers who have left still count as company.** Ann asked for 4. Two signers were removed, and she was then named with just one neighbor who was still on the board. A letter doesn't show that a signer has left.
- **A shared computer's history has the subject of an unsent letter** that was opened on it, after a sign-out too. The owner could read it on a clubhouse computer.
- **An invitation makes a resident unless the steward changes that, and asks no question.** Sam invited the manager and overlooked "They are", and the manager could read the unsent letters. Letting someone in warns about just that. Even after a removal, that address can't be invited on the owner's side.
- **Going back to older data revives a pledge that was taken back.** I copied the stopped server's folder, Ann took her pledge back, and I started from the copy. Nobody was told, and Bo sent the letter with her name. README.md says to make backups, but not what to tell residents after restoring one.
