# Reviews

## 2027-01-09, at 963a0ed
I ran the built server with Chromium and a mail relay, and used scenes for the 30 days. No name appeared with less company than that resident had asked for, and the owner's account learned nothing of an unsent letter or a pledge.

These all worked:
- **Secrets:** the owner's live updates, headers and mail while residents posted and pledged; guessing at addresses by joining, signing in and resetting; printing a sent letter just after a take-back or a refusal.
- **Races and restarts:** a take-back against two Sends; a killed server; a second server on the same data; data behind a link, or cut short; restarting after the first steward was demoted or removed; one mailbox that refuses mail.
- **The page:** odd numbers in a pledge; typing through a reload, a slow network and a sign-out; the lists' order as a letter closes.
- **Size:** 999 signers on a letter, and 2,000 people waiting. Nothing took over 3 seconds.

### Bugs, worst first
**1. On a phone, a steward can't read the address of someone who asks to join.**
- Input: two people ask to join as Maria Hernandez, lot 114, from maria.hernandez1958@mail.example and maria.hernandez1958@park.example. The steward opens People on a screen 360 pixels wide.
- Right: each whole address can be read. It's the only thing in the row that has been confirmed, and letting in the owner's staff shows them every unsent letter.
- Seen: the rows end in "maria.hernandez1958@m…" and "maria.hernandez1958@p…", so a look-alike address would pass. They're cut at 390 pixels too, and the question before letting someone in has only the name. The warning is cut in the same way: "Lot 1 already has an account: Ann …".

**2. A resident who has been let back in can be told last that they're removed.**
- Input: a steward removes Cy, and lets him back in five seconds later. The mail relay answers the first email once with "451 try later", and takes everything else.
- Right: the emails come in the order that things happened, or say when they did, so that the latest isn't false.
- Seen: "A steward has let you back in to the board" came at once. "A steward has removed you from the board" came five minutes later, with that later time as its date. Cy has every reason to think that he's off the board.

**3. A lot that begins with the letters "lot" is mangled, and signed that way for good.**
- Input: Ann joins or is invited with the lot "Lotus 12", pledges 1 and sends a letter.
- Right: "LOTUS 12". NOTES.md drops only the word "Lot" and "#".
- Seen: it's saved as "US 12" with no warning, and the letter is signed "Ann Lee, Lot US 12". Also, "Lot. 7" is saved as ". 7", and "#Lot 7" as "LOT 7".

**4. Signatures aren't always alphabetical.**
- Input: Ana Diaz, Ángel Ruiz, Bo Lee, Cy Orr, Émile Roy, " Walt Day" (typed with a space in front) and Zoe Park sign a letter.
- Right: that order. NOTES.md says "one alphabetical list".
- Seen: Walt Day, Ana Diaz, Bo Lee, Cy Orr, Zoe Park, Ángel Ruiz, Émile Roy. Walt looks like the one who went first.

**5. Someone can join under the name "Steward".**
- Input: a visitor asks to join with the full name "Steward", and is let in as a resident.
- Right: the name is refused, as it is in an invitation or a correction. NOTES.md says "Nobody can be given that name".
- Seen: both steps succeed. Their pledge is then refused with "Put in your own name under People", a screen that they can't open.

### For the owner to decide
README.md or NOTES.md allows each of these, apart from the last, which neither mentions. I tried them, and each could hurt a resident.
- **A steward can act under a neighbor's name, and the neighbor isn't told.** Sam renamed himself Bo Day, lot 2, sent a letter alone, removed Ann, and took his own name back. The owner has a letter signed only by "Bo Day, Lot 2", and Ann's email says "Bo Day removed you". Bo got no email. "How it works" promises an email "that says who removed you".
- **A steward can expose whoever has pledged.** Ann asked for 3. Sam invited two made-up residents at addresses of his own, and pledged and sent as them, so the owner got Ann's as the only real name. Removing her also showed him which letter she had pledged to.
- **A printed board has secrets on it.** It has the unsent letters, their counts and the printer's own "You'll sign if 3 do". A sent letter's "1 signer, including you" says who printed it. An older sent letter that's listed above a newer one shows that it has had a pledge or a message. An unsent letter, printed from the browser's menu, has its count of pledges.
- **A neighbor can time a pledge, and work out its number.** Their page is sent the latest pledge's time to the millisecond, which gives away someone who was seen at their phone. By trying 3 and then 2 as his own number, Bo learned that someone had chosen 2 or less.
- **One account can make the board heavy for good.** Twenty of the longest letters, each sent alone, added 440 KB to what everyone's board loads. That's allowed every day, and a sent letter can't be taken down.
- **A shared computer's history shows who wrote a letter.** After Ann signed out, it still listed "Reword your letter" at that letter's address.
