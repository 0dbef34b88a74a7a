# I'll Sign If Ten Do

A mobile home park's board for raising matters with the owner. A resident posts a letter without their name, and each supporter privately says how many signers there must be before they're named. Anyone in the largest group whose numbers are all met can send it, which opens a thread between those signers and the owner. It then stays open for 30 days, in which those who waited can add their names in the same way. A resident who acts as *steward* lets people in. NOTES.md has the rules.

    stet build
    ADMIN_EMAIL=sam@example.com ADMIN_PASSWORD=… SMTP=log tmp/main

Open http://127.0.0.1:8080 and sign in with those, as the first steward. Under People, put in your name and lot, and invite the owner. Neighbors can be invited too, or ask to join. `SMTP=log` prints each email, with its code or link, in place of sending it.

`stet run --watch` serves the app at port 8081 while you work on it. That and `stet test` need Node 22.15 or later.

## What's proved
`stet prove` shows these of every change that the server can make, including any that's added later:
- A name goes on a letter, at sending or later, only if that resident has a pledge standing, and the letter then has at least as many names as they asked for. It's the name and lot that they have at that moment.
- A letter is sent by one of the largest group, with all of that group's names, and in the words that they pledged to. Afterward its words and its date never change, and no signature is changed or lost. No account signs twice.
- Names are added by one of the largest group, counting those already on the letter, and all of that group's at once. A signer is left with no pledge.
- A letter closes 720 hours after its sending. That time never moves, no name is added from then on, and a letter that's closed and erased, or that was never open, can't be opened.
- Once anyone pledges, the wording is fixed. Before that, only the writer can change it.
- Nobody makes or changes another's pledge. They can't drop one either, except by putting its maker's name on the letter or, as steward, by taking an unsent letter down or removing its maker. Sending keeps the rest, until the letter closes.
- While a letter is unsent or open, and as it's sent, the count of a resident's take-backs on it never goes down, and nobody else changes it.
- The time that's saved for an unsent or open letter's activity moves only when its words change or it gets a new pledge, and then to that moment. So changing a number, a take-back or a removal leaves it alone.
- Every pledge is a current resident's, so removing someone erases all of theirs. No pledge or signature is under the first steward's placeholder, "Steward".
- Nobody who has a pledge or a signature is deleted from the roll.
- Only the signers and the owner write in a thread, never under another's name, and no message is changed.
- Only a steward who is a resident lets someone in or takes a letter down, and nobody's entry on the roll changes from resident to owner, or back.

It shows these of what people are told, refusals included. src/secrecy.stet lists the calls that are covered, and a test fails if the server has a route that's neither there nor listed as left out.
- No query tells the owner anything about the unsent letters, the pledges waiting on any letter, whether a letter is open, or who has an account, beyond the names on sent letters and messages. The same goes for someone who is waiting or removed, and it would hold even if they had the steward's role.
- Nor does the owner learn anything of those letters or pledges by trying to post, reword, withdraw, pledge, take back, send, add names, write or settle.
- No query, including the list of letters, tells a resident or a steward more about an unsent letter's writer, pledges or take-backs than the two counts, whether there has ever been a pledge, when it was last reworded or got a new pledge, and their own part. Nor does one tell them more about an open letter's pledges or take-backs than the two counts, when it last got a new pledge, and their own part.

It also shows these of particular functions:
- Any group whose numbers are met together is part of the group that's found. Anyone in it can send from an up-to-date screen, and the letter goes with as many names as they were told.
- Adding names succeeds just when the letter is open, the caller is in the group, and the three numbers that they confirmed are still right. It leaves the thread's messages alone.
- A sent letter's counts, the time of its latest pledge and the reader's own pledge are given only to residents, and only before its closing time, whether or not they've been erased yet.
- A pledge is saved with the number that was sent, on that letter alone, and posting a letter isn't a pledge. A pledge adds no name by itself. A resident can always take theirs back while the letter is unsent, or is open and doesn't have their name, and then it's gone. At any other time, pledges and take-backs are refused.
- Every take-back adds to its maker's count, and a pledge is refused unless it brings the count as it now is. So one from an earlier screen is refused. With the letter's words and their own part up to date it's accepted, whatever their neighbors have pledged, taken back, sent or added, so long as they could still sign. That the page sends the count that it was shown is only tested.
- A signer's message has their name only if they asked for that, and marking a matter as settled never has. Other modules have no other way to add a message.
- A thread and its status are given only to the signers and the owner. For anyone else, its messages don't count as activity.
- New words and new pledges have their time saved. An unsent letter's last activity is the later of that and its posting. The function that finds a sent letter's gives the latest of its sending, its added names and the messages that it's passed. That the page then counts an open letter's pledges is only tested.
- The page's sort puts the latest activity first, and keeps every letter, once. That both lists use it, and the order of ties, are only tested.
- Every signature is shown, in an order that depends only on the names and lots.
- Mail about a letter is only queued once it's sent, and only for its signers and the owner. That an addition is mailed to just the new signers and the owner is only tested.
- The function that decides whether a change to an account is worth an email passes over no change to a resident's entry, and picks none of anyone else's. It isn't given the pledges. That it's called, and who then gets the email, is only tested.
- Turning several people away takes off the roll just those who were named and are still waiting, and changes nobody else's entry.
- The People screen only makes a resident a steward, and no other code of ours gives a role, apart from the first steward's.

### Where the proofs stop
- They take the word of Stet's libraries for who is signed in, and for the store. That includes that a query or a refused call saves nothing, which is why neither can move a letter.
- They're about calls that don't panic. They say nothing of how long a reply takes, or of what the page draws.
- Those about secrets compare the replies to one call. An owner who keeps a copy can see which names are new, a resident who watches the counts change can learn more, a resident's page is sent the exact time of a letter's latest pledge though it shows only the day, and a steward who removes someone learns which letters they had pledged to, as NOTES.md says.
- They're about accounts. That each account is one real resident, under their own name, is up to the stewards. So a name that a steward makes up or copies counts as a signer, and every proof still holds.

## What's checked as the server runs
Each rule in the first list is checked again at every change, and nothing is saved if one is broken. These are checked in that way, and aren't proved for every change:
- Someone is deleted from the roll only along with their account, so that account can't come back on the other side.
- Whoever is given the steward's role is a resident, and whoever is removed or let back in doesn't have it.

A new release also refuses to start on saved rows that have a pledge by someone who has already signed that letter, who isn't a resident, or who is still called "Steward". For the last, put in their name on the release that's running, and deploy again.

## What's only tested
- That the rest of what's allowed succeeds, and that it's all saved once, through races, lost replies and crashes. Pledging, sending, adding names, the order of each reader's lists, and what stewards do to the roll, with the mail that it causes and the count of accounts, are compared with plain models.
- That residents' and stewards' mutations, and the calls for joining and passwords, keep those secrets too, and that the owner can't tell who sent a letter, added names or wrote an unnamed message. src/access.tests plays each scene with and without the secret, and compares the replies.
- That a closed letter's pledges and take-backs are erased on time, and that an earlier release's letters carry on as they should.
- That one account can't flood the board, a thread or a mailbox with letters or messages, and how its allowances for the day are counted.
- Accounts, writing and delivering mail, and everything that the page shows. What a printed copy leaves out rests on site/style.css, and was only checked by hand.

## Reading the code
- share/groups.stet finds the largest group.
- src/state.stet has the tables and the rules that every change has to pass, and src/access.stet says who may see what. src/secrecy.stet has the proofs about secrets, and src/allowance.stet limits what one account adds in a day. The queries and mutations are in board, writing, pledging, sending, threads, takedowns and people.stet. src/closing.stet erases a letter's pledges when it closes. src/news.stet mails people about letters, and src/roll_news.stet about their own accounts.
- site/ is the page, which starts in site/src/app.stet. It orders the letters itself, in site/src/activity.stet, so that a letter can drop back as it closes without the page asking again and again for every letter's words. It uses Stet's look, dialogs, menus, toasts and, for people, its data table. The waiting list takes only its ticks from that, since each row has warnings and three buttons, and a flood has to be ticked all at once and not by the page. Letters are cards and rows, and not a data table, since they're there to be read and not compared. The board has no tabs, so that an answer from the owner isn't hidden behind one.

## Putting it online
**The residents should run it, and never the owner.** Whoever runs the server can read its files, its backups and its log. Those show who pledged, who wrote each letter or message, and who pressed Send or added names, even after the board has erased that.

For a hosting service, run `stet release --verify --target x86_64-linux-gnu` and then `stet deploy docker`, which adds a Dockerfile and out/backup. Ship everything in out/, and give it these settings. `stet doc DEPLOY BACKUPS` has the rest.
- HOST=0.0.0.0 serves other machines, and PORT is 8080 by default. HOSTS lists the names that people call it by, separated by commas, such as board.example.com or a router's nas.lan or nas.fritz.box. The server refuses any other, apart from an address or a local name such as localhost.
- STET_BEHIND_PROXY=https says that a proxy in front of it handles TLS. With no proxy, as on a local network, set it to `none`. Passwords and cookies then travel unencrypted.
- DATA is the folder that it saves in, which has to be on a disk that lasts. After the first start, set DATA_THERE=1, so that it won't start empty if that disk is missing. Back it up with `out/backup --from FOLDER --to NEW_FOLDER`, and never with cp.
- ADMIN_EMAIL and ADMIN_PASSWORD add the first steward, who has to be a resident. Use their own address, since its mail can reset the password. Any steward can demote or remove another, and if none can sign in, a new address adds one.
- SMTP is the mail relay's HOST:PORT, and SMTP_LOGIN is user:password@HOST if it needs a login. MAIL_FROM is the sender's address, and SITE_URL is where a mail's links lead.
