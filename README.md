# I'll Sign If Ten Do

A mobile home park's board for raising matters with the owner. A resident posts a letter without their name, and each supporter privately says how many signers there must be before they're named. Anyone in the largest group whose numbers are all met can send it, which opens a thread between those signers and the owner. It then stays open for 30 days, in which those who waited can add their names in the same way. A resident who acts as *steward* lets people in. NOTES.md has the rules.

    stet build
    ADMIN_EMAIL=sam@example.com ADMIN_PASSWORD=… SMTP=log tmp/main

Open http://127.0.0.1:8080 and sign in with those, as the first steward. Under People, put in your name and lot, and invite the owner. Neighbors can be invited too, or ask to join. `SMTP=log` prints each email, with its code or link, in place of sending it.

`stet run --watch` serves the app at port 8081 while you work on it. That and `stet test` need Node 22.15 or later, and the tests of how it looks on a phone need Chromium.

## What's proved
`stet prove` shows all that's in this section. A letter's *group* is the largest set of its pledgers whose numbers are all met together, counting any names already on it. Its *two counts* are how many have pledged and aren't yet named, and how many are in the group.

### Rules that every change keeps
These hold for every change that the server can make, including any that's added later.
- A resident's name goes on a letter, at sending or later, only if they have a pledge standing and the letter then has at least as many names as they asked for. They sign with the name and lot that they have at that moment.
- Only someone in the group can send a letter or add names to it, and the whole group signs at once. A signer is left with no pledge, and no account signs twice.
- Nobody makes a pledge, or changes its number, on a sent letter that already has their name and lot, whichever account put them there.
- No change gives two current or invited residents the same name and lot, unless they matched before it. The one exception is someone who is added as "Steward", as a first steward is, and so can't pledge. For both of these rules, that capitals and extra spaces are ignored is only tested.
- Once anyone pledges, the wording is fixed, and those are the words that are sent. Before that, only the writer can change it.
- A sent letter's words and date never change, and no signature is changed or lost.
- A letter's closing time is set as it's sent, and never moves. No name is added from then on, and it can't be opened again. That the time is 720 hours after the sending is only tested.
- Nobody makes or changes another's pledge. Unless its maker drops it, it stays until they sign or are removed, or the letter closes or is taken down.
- The board counts how often each resident has taken back a pledge to a letter. Until the letter closes, that count never goes down, and nobody else can change it.
- The time that's saved for a letter's latest rewording or new pledge moves only when one of those happens, and then to that moment. Changing a number, a take-back or a removal leaves it alone.
- Every pledge is a current resident's, so removing someone erases all of theirs. No pledge or signature is under the first steward's placeholder name, "Steward".
- Nobody who has a pledge or a signature is deleted from the roll, which is the list of accounts.
- Only the signers and the owner write in a thread, never under another's name, and no message is changed.
- Only a steward who is a resident lets someone in or takes a letter down. Nobody's entry on the roll changes from resident to owner, or back.

### Secrets that the server's replies keep
These cover refusals too. src/secrecy.stet lists the calls that are covered, and a test fails if the server has a route that's neither there nor listed as left out.
- Nothing that the owner reads depends on the unsent letters, or on the pledges waiting on any letter. Nor does it show who has an account, beyond the names on sent letters and messages. The same goes for someone who is waiting or removed, even if they had the steward's role.
- The owner learns nothing of those letters or pledges by trying to post, reword, withdraw, pledge, take back, send, add names, write or settle.
- Of who wrote a letter, who pledged and who took a pledge back, a resident or a steward can read only their own part, and these:
  - for an unsent letter, the two counts, whether it has ever had a pledge, and when it was last reworded or got a new pledge;
  - for an open letter, the two counts, and when it last got a new pledge.

### What particular functions do
These don't cover code that's added later and doesn't use those functions.
- Nobody is left out of the group who could be in it.
- Anyone in the group who confirms the right counts can send the letter, or add names while it's open, and it then has as many names as they confirmed. Nobody can add names with the wrong counts, and adding them leaves the thread alone.
- Only residents are given a sent letter's counts, the time of its latest pledge and their own pledge, and only before its closing time.
- A pledge is saved with the number that the server was sent, on that letter alone, and adds no name by itself. Posting a letter isn't a pledge.
- A resident can always take their pledge back while the letter is unsent, or is open and their account hasn't signed it, and then it's gone. At any other time, pledges and take-backs are refused.
- A pledge is refused if it's from a screen that was drawn before its maker's latest take-back. One from a screen that has the letter's words and their own part up to date is accepted, whatever their neighbors have done, so long as they could still sign and it doesn't have their name and lot.
- A resident's page is told that a sent letter has their name and lot just when it does. That doesn't give them its thread.
- The check that refuses a steward for a matching name and lot goes by the roll alone, and never by pledges.
- A signer's message has their name only if they asked for that, and marking a matter as settled never has. Other modules have no other way to add a message.
- A thread and its status are given only to the signers and the owner. For anyone else, its messages don't count as activity.
- An unsent letter's last activity is the latest of its posting, its rewording and its new pledges. A sent letter's is the latest of its sending, its added names and its messages. That the right messages are looked at, and that the page then counts an open letter's pledges, are only tested.
- The page's sort puts the latest activity first, and keeps every letter, once. That both lists use it, and the order of ties, are only tested.
- A reader is given every signature, in an order that depends only on the names and lots, so it can't show who signed first. That the order is alphabetical isn't proved.
- Mail about a letter is only queued once it's sent, and only for its signers and the owner. Which of them are mailed, and when, is only tested.
- Any change to a resident's entry on the roll is judged worth an email, and no change to anyone else's is. That choice doesn't look at pledges. That the email is then sent, and to whom, is only tested.
- Turning several people away takes off the roll just those who were chosen and are still waiting, and changes nobody else's entry.
- Only a resident can be made a steward from the People screen. No other code of ours gives a role, apart from the first steward's.

### Where the proofs stop
- **The screen.** That the two counts which a resident is shown are right is only tested. So is all that the page draws, and that it sends what the person saw and chose, such as their number or whether to add their name.
- **Stewards.** The proofs are about accounts. That each account is one real resident, under their own name, is up to the stewards. The board only goes by name and lot, so another spelling, or a correction after someone has pledged, is still up to the stewards, and so are accounts and pledges that matched under an earlier release. In those ways one neighbor can still count as two, as can a name that a steward makes up, and every proof still holds.
- **Watching over time.** The proofs about secrets compare the replies to one call. An owner who keeps a copy can see which names are new, and can tell from a letter's date whether it's still open. A resident who watches the counts change can learn more, and their page is sent the exact time of the latest pledge, though it shows only the day. A steward who removes someone learns which letters they had pledged to.
- **Email and timing.** That no email gives a secret away is only tested. Nothing is proved of how long a reply takes, or of a call that ends in a panic.
- **Stet's libraries.** The proofs take their word for who is signed in, for live updates and for the store. That includes that reading or being refused saves nothing, which is why neither can move a letter.

## What's checked as the server runs
Each of the rules that every change keeps is checked again as the change is made, and nothing is saved if one is broken. These are checked in that way, and aren't proved for every change:
- Someone is deleted from the roll only along with their account, so that account can't come back on the other side.
- Whoever is given the steward's role is a resident, and whoever is removed or let back in doesn't have it.

A new release also refuses to start on saved rows that have a pledge by someone who has already signed that letter, who isn't a resident, or who is still called "Steward". For the last, put in their name on the release that's running, and deploy again.

## What's only tested
- That the rest of what's allowed succeeds, and that it's all saved once, through races, lost replies and crashes. Pledging, sending, adding names, the order of each reader's lists, and what stewards do to the roll, with the mail that it causes and the count of accounts, are compared with plain models.
- That residents' and stewards' mutations, and the calls for joining and passwords, keep those secrets too, and that the owner can't tell who sent a letter, added names or wrote an unnamed message. src/access.tests plays each scene with and without the secret, and compares the replies.
- That a closed letter's pledges and take-backs are erased on time, and that an earlier release's letters carry on as they should.
- That one account can't flood the board, a thread or a mailbox with letters or messages, and how its allowances for the day are counted.
- That a second tap after a take-back makes no pledge, that a steward can read a newcomer's whole address from 320 pixels up, that a writer is warned of their own name or lot, and that no title or address has an unsent letter's words.
- Accounts, writing and delivering mail, and everything that the page shows. What a printed copy leaves out rests on site/style.css, and was only checked by hand.

## Known limits
These are known, and haven't been fixed.

**Stewards have to be trusted.**
- A steward can make up signers, and so send a letter on which a neighbor's is the only real name. They can invite themselves on the owner's side, and then read any thread and answer as the owner. They can take a name that looks like a neighbor's, and sign or remove people under it, and that neighbor isn't told. Removing someone also shows them which letters that person had pledged to.
- An invitation is for a resident unless the steward changes "They are", and it asks no question. A manager who is invited that way can read the unsent letters, and once they've accepted, that address can never be on the owner's side.

**A name can have less company than it seems to.**
- Signers who have left still count, and a letter doesn't show that they've left.
- One neighbor can count as two, under another spelling of their name or lot. A pledge also still counts if its maker's name and lot are on the letter, or in its group, from another account. That takes a correction after the pledge, or accounts that matched before the board began to refuse them. Once the name is on the letter, the pledge's maker is warned and can take it back. A steward should remove or correct one of any two accounts that match.
- Restoring a backup revives the pledges that were taken back since it was made, and nobody is told. So after a restore, ask every resident to check their pledges.

**Some secrets can be seen or worked out.**
- A printed board has the unsent letters, their counts and the printer's own pledge. It also shows which letters the printer signed, and its order can show that a sent letter has had a pledge or a message. An unsent letter that's printed from the browser's menu has its counts.
- A resident who keeps changing their own number can learn from the counts roughly which numbers were chosen, and in a small park, or if nearly all have pledged, by whom. Their page is also sent the exact time of the latest pledge, though it shows only the day.
- Signing out doesn't clear a browser's history, so on a shared computer, use a private window. A history shows which screens were opened and when, that an unsent letter exists, and the subjects of sent letters. If someone reworded or copied a letter there, or came to it straight from writing, that points to its writer. Older versions of the board left unsent letters' subjects there too.

**There are some smaller faults.**
- The lot "Lotus 12" is saved as "US 12", "Lot. 7" as ". 7" and "#Lot 7" as "LOT 7". Neither "07" nor "No. 7" is lot 7. The waiting list's warning that a lot already has an account also misses a lot with an invisible mark in it.
- Accents and a leading space upset the order of signatures, so "Ángel" comes after "Zoe", and " Walt" before "Ana".
- Someone can join as "Steward". They're then told to put in their name under People, which only a steward can open.
- Searching People for "steward" or "invited" finds nobody by their role, and sorting by role doesn't bring the stewards together.
- An email about a removal that the mail relay has delayed can come after the one that says "let back in".
- One account can add about 440 KB a day to what everyone's board loads, by sending the longest letters alone, and a sent letter can't be taken down.

## Reading the code
- share/groups.stet finds the largest group.
- src/state.stet has the tables and the rules that every change has to pass, and src/access.stet says who may see what. src/roll.stet says when two people have the same name and lot. src/secrecy.stet has the proofs about secrets, and src/allowance.stet limits what one account adds in a day. The queries and mutations are in board, writing, pledging, sending, threads, takedowns and people.stet. src/closing.stet erases a letter's pledges when it closes. src/news.stet mails people about letters, and src/roll_news.stet about their own accounts.
- site/ is the page, which starts in site/src/app.stet. It orders the letters itself, in site/src/activity.stet, so that a letter can drop back as it closes without the page asking again and again for every letter's words. It uses Stet's look, dialogs, menus, toasts and, for people, its data table. The waiting list takes only its ticks from that, since each row has warnings and three buttons, and a flood has to be ticked all at once and not by the page. Letters are cards and rows, and not a data table, since they're there to be read and not compared. The board has no tabs, so that an answer from the owner isn't hidden behind one.

## Putting it online
**The residents should run it, and never the owner.** Whoever runs the server can read its files, its backups and its log. Those show who pledged, who wrote each letter or message, and who pressed Send or added names, even after the board has erased that.

For a hosting service, run `stet release --verify --target x86_64-linux-gnu` and then `stet deploy docker`, which adds a Dockerfile and out/backup. Ship everything in out/, and give it these settings. `stet doc DEPLOY BACKUPS` has the rest.
- HOST=0.0.0.0 serves other machines, and PORT is 8080 by default. HOSTS lists the names that people call it by, separated by commas, such as board.example.com or a router's nas.lan or nas.fritz.box. The server refuses any other, apart from an address or a local name such as localhost.
- STET_BEHIND_PROXY=https says that a proxy in front of it handles TLS. With no proxy, as on a local network, set it to `none`. Passwords and cookies then travel unencrypted.
- DATA is the folder that it saves in, which has to be on a disk that lasts. After the first start, set DATA_THERE=1, so that it won't start empty if that disk is missing. Back it up with `out/backup --from FOLDER --to NEW_FOLDER`, and never with cp.
- ADMIN_EMAIL and ADMIN_PASSWORD add the first steward, who has to be a resident. Use their own address, since its mail can reset the password. Any steward can demote or remove another, and if none can sign in, a new address adds one.
- SMTP is the mail relay's HOST:PORT, and SMTP_LOGIN is user:password@HOST if it needs a login. MAIL_FROM is the sender's address, and SITE_URL is where a mail's links lead.
