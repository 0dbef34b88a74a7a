# I'll Sign If Ten Do

This is a board on which the residents of a mobile home park raise matters with its owner, without anyone having to go first.

A resident posts a letter, which the neighbors see without a name and the owner doesn't see at all. Each supporter *pledges* a private number, which is how many signers there must be, counting them, before they're named. A letter's *group* is the largest set of supporters whose numbers are all met together, counting any names that are already on it. In place of the supporters' names, residents see *two counts*: how many have pledged and aren't yet named, and how many are in the group.

Anyone in the group can send the letter with all of the group's names, which opens a thread between those signers and the owner. The letter then stays *open* for 30 days, in which others can pledge and add their names in the same way.

A resident who acts as *steward* keeps the *roll*, which is the list of accounts. People ask to join with a name, a lot and a confirmed email address, and a steward lets them in or invites them. [NOTES.md](NOTES.md) has the rules in full.

## Trying it
With Stet installed, run these in this folder. The build takes about a minute.

    stet build
    ADMIN_EMAIL=sam@example.com ADMIN_PASSWORD=correct-horse-staple SMTP=log tmp/main

`SMTP=log` prints each email in the terminal, in place of sending it. These steps take you to a first sent letter.

1. Open http://127.0.0.1:8080, and sign in with that address and password. You're the first steward, and are called "Steward" for now.
2. Go to **People**. Press the three dots in your row, choose **Correct the name or lot**, and save your name and lot. You can't pledge until you have a name.
3. Press **Invite someone**, and invite a neighbor at ann@example.com. Then invite the owner at gil@example.com, and this time set **They are** to **The owner, or the owner's manager**. The terminal prints a link for each.
4. Go to **Letters**, press **Write a letter**, give it a subject and some words, and press **Show it to my neighbors**. Change the number to 2, and press **Pledge privately**.
5. Open Ann's link, set a password, press **Sign in with it**, and sign in as her. Open the letter, and pledge 2 as well. Both numbers are now met, so press **Send to the owner**, and then **Send it**.
6. Open Gil's link, and sign in as him in the same way. He has the letter with both names, and can answer it.

Ctrl-C stops the server. It saves everything in the folder data/, so delete that to start over. Don't use this password for a real board.

## Putting it online
**The residents should run it, and never the owner.** Whoever runs the server can read its files, its backups and its log. Those show who pledged, who wrote each letter or message, and who pressed Send or added names, even after the board has erased that. The store keeps a receipt of each call for a day, with its caller, its time and a checksum, and logs and backups last longer.

For a hosting service, run `stet release --verify --target x86_64-linux-gnu` and then `stet deploy docker`, which adds a Dockerfile and out/backup. Ship everything in out/, and give it these settings. `stet doc DEPLOY BACKUPS` has the rest.
- HOST=0.0.0.0 serves other machines, and PORT is 8080 by default. HOSTS lists the names that people call it by, separated by commas, such as board.example.com or a router's nas.lan or nas.fritz.box. The server refuses any other, apart from an address or a local name such as localhost.
- STET_BEHIND_PROXY=https says that a proxy in front of it handles TLS. With no proxy, as on a local network, set it to `none`. Passwords and cookies then travel unencrypted.
- DATA is the folder that it saves in, which has to be on a disk that lasts. After the first start, set DATA_THERE=1, so that it won't start empty if that disk is missing. Back it up with `out/backup --from FOLDER --to NEW_FOLDER`, and never with cp.
- ADMIN_EMAIL and ADMIN_PASSWORD add the first steward, who has to be a resident. Use their own address, since its mail can reset the password. Any steward can demote or remove another, and if none can sign in, a new address adds one.
- SMTP is the mail relay's HOST:PORT, and SMTP_LOGIN is user:password@HOST if it needs a login. MAIL_FROM is the sender's address, and SITE_URL is where a mail's links lead.

Take a backup before you deploy a new build. It opens what older builds saved, but an older one may refuse what it saves, and a tab that was left open may ask to be reloaded. A new build won't start on data that has a pledge by someone who has already signed that letter, who isn't a resident, or who is still called "Steward". For the last, put in their name on the build that's running, and deploy again.

## Known limits
These are known, and haven't been fixed.

**Stewards have to be trusted.**
- A steward can make up signers, and so send a letter on which a neighbor's is the only real name. They can invite themselves on the owner's side, and then read any thread and answer as the owner. They can take a name that looks like a neighbor's, and sign or remove people under it, and that neighbor isn't told. Removing someone also shows them which letters that person had pledged to.
- An invitation is for a resident unless the steward changes "They are", and it asks no question. A manager who is invited that way can read the unsent letters, and once they've accepted, that address can never be on the owner's side.

**A name can have less company than it seems to.**
- Signers who have left still count, and a letter doesn't show that they've left.
- One neighbor can count as two, under another spelling of their name or lot. A pledge also still counts if its maker's name and lot are on the letter, or in its group, from another account. That takes a correction after the pledge, or accounts that matched before the board began to refuse them. Once the name is on the letter, the pledge's maker is warned and can take it back. A steward should remove or correct one of any two accounts that match.
- Restoring a backup revives the pledges that were taken back since it was made, and nobody is told. So after a restore, ask every resident to check their pledges.

**Some secrets can be seen or worked out.**
- A printed board has the unsent letters, their counts and the printer's own pledge. It also shows which letters the printer signed, and its order can show that a sent letter has had a pledge or a message. An unsent letter that's printed from the browser's menu has its counts.
- A resident who keeps changing their own number can learn from the counts roughly which numbers were chosen, and in a small park, or if nearly all have pledged, by whom. Their page is also sent the exact time of the latest pledge, though it shows only the day.
- Signing out doesn't clear a browser's history, so on a shared computer, use a private window. A history shows which screens were opened and when, that an unsent letter exists, and the subjects of sent letters. If someone reworded or copied a letter there, or came to it straight from writing, that points to its writer. Older versions of the board left unsent letters' subjects there too.

**There are some smaller faults.**
- The lot "Lotus 12" is saved as "US 12", "Lot. 7" as ". 7" and "#Lot 7" as "LOT 7". Neither "07" nor "No. 7" is lot 7. The waiting list's warning that a lot already has an account also misses a lot with an invisible mark in it.
- Accents and a leading space upset the order of signatures, so "Ángel" comes after "Zoe", and " Walt" before "Ana".
- Someone can join as "Steward". They're then told to put in their name under People, which only a steward can open.
- Searching People for "steward" or "invited" finds nobody by their role, and sorting by role doesn't bring the stewards together.
- An email about a removal that the mail relay has delayed can come after the one that says "let back in".
- One account can add about 440 KB a day to what everyone's board loads, by sending the longest letters alone, and a sent letter can't be taken down.

## What's proved
`stet prove` shows that what's in this section holds for every input. The last part says where that stops.

### Every change keeps these rules
They hold for every change that the server can make, including any that's added later. The server also checks them as it makes each change, and saves nothing if one is broken.

**The roll.** Only a steward who is a resident lets someone in. Nobody's entry changes from resident to owner or back, and nobody who has a pledge or a signature is deleted. No change gives two current or invited residents the same name and lot, unless they matched before it, or the one who is added is called "Steward" and so can't pledge.

**Letters.** Only its writer can reword a letter, and only until someone pledges. Those are the words that are sent. Only a steward who is a resident takes a letter down. The time that's saved for a letter's latest rewording or new pledge moves only when one of those happens, and then to that moment.

**Pledges.** Nobody makes or changes another's pledge. Unless its maker drops it, it stays until they sign or are removed, or the letter closes or is taken down. Every pledge is a current resident's who isn't called "Steward", so removing someone erases all of theirs. Nobody makes a pledge, or changes its number, on a sent letter that already has their name and lot. The board counts how often each resident has taken back a pledge to a letter. Until the letter closes, that count never goes down, and nobody else can change it.

**Signing.** A resident's name goes on a letter only if they have a pledge standing, and the letter then has at least as many names as they asked for. They sign with the name and lot that they have at that moment, which is never "Steward". Only someone in the group can send a letter or add names to it, and the whole group signs at once. A signer is left with no pledge, and no account signs twice. A sent letter's words and date never change, and no signature is changed or lost. Its closing time is set as it's sent and never moves, and from then on no name is added.

**Threads.** Only the signers and the owner write in a thread, never under another's name, and no message is changed.

### Replies keep these secrets
These cover refusals too. src/secrecy.stet lists the calls that are covered, and a test fails if the server has a route that's neither there nor listed as left out.

**From the owner.** Nothing that the owner reads depends on the unsent letters, or on the pledges that are waiting on any letter. Nor does it show who has an account, beyond the names on sent letters and messages. The same goes for someone who is waiting or removed. The owner learns nothing of those letters or pledges by trying to post, reword, withdraw, pledge, take back, send, add names, write or settle.

**From neighbors and stewards.** Of who wrote a letter, who pledged and who took a pledge back, a resident can read only their own part, the two counts, and when the letter last got a new pledge. For an unsent letter, they can also read whether it has ever had a pledge, and when it was last reworded.

### Today's functions do these things
These don't cover code that's added later and doesn't use those functions.

**The roll.** The check for a matching name and lot goes by the roll alone, and never by pledges. Turning several people away takes off the roll just those who were chosen and are still waiting. Only a resident can be made a steward from the People screen, and no other code of ours gives a role, apart from the first steward's.

**Letters.** An unsent letter's last activity is the latest of its posting, its rewording and its new pledges. A sent letter's is the latest of its sending, its added names and its messages, though that the right messages are looked at is only tested. The page's sort puts the latest activity first, and keeps every letter, once.

**Pledges.** Posting a letter isn't a pledge. A pledge is saved with the number that the server was sent, on that letter alone, and adds no name by itself. It's refused if its screen was drawn before its maker's latest take-back. It's accepted if its screen has the letter's words and its maker's own part up to date, whatever the neighbors have done, so long as its maker could still sign and the letter doesn't have their name and lot. A resident can always take a pledge back while the letter is unsent, or is open and their account hasn't signed it. At any other time, pledges and take-backs are refused. Only residents are given a sent letter's counts, and only before its closing time.

**Signing.** Nobody is left out of the group who could be in it. Anyone in the group who confirms the right counts can send the letter, or add names while it's open, and it then has as many names as they confirmed. Nobody can add names with the wrong counts, and adding them leaves the thread alone. A reader is given every signature, in an order that depends only on the names and lots, so it can't show who signed first. A resident's page is told that a sent letter has their name and lot just when it does.

**Threads.** A thread and its status are given only to the signers and the owner, and for anyone else its messages aren't activity. A signer's message has their name only if they asked for that, and marking a matter as settled never has.

**Email.** Mail about a letter is only queued once it's sent, and only for its signers and the owner. Any change to a resident's entry is judged worth an email, no change to anyone else's is, and that choice doesn't look at pledges.

### Where the proofs stop
- They're about accounts. That each account is one real resident, under their own name, is up to the stewards.
- Those about secrets compare the replies to one call, so someone who watches over time can learn more. An owner who keeps a copy can see which names are new, and can tell from a letter's date whether it's still open.
- They say nothing of how long a reply takes, or of a call that ends in a panic.
- They take the word of Stet's libraries for who is signed in, for live updates and for the store. That includes that reading or being refused saves nothing.

## What's only tested
- **The page.** All that it draws is only tested, and so is that it sends what the person saw and chose. That includes that a second tap after a take-back makes no pledge, that a steward can read a newcomer's whole address on a phone, that a writer is warned of their own name or lot, and that no title or address has an unsent letter's words. What a printed copy leaves out was only checked by hand.
- **Counts, names and times.** Tests check that the two counts are right, that capitals and extra spaces are ignored in names and lots, how signatures are ordered, and that a letter closes after 720 hours and its pledges are then erased. They also check that both lists use the page's sort, that an open letter's pledges count in it, and how ties fall.
- **The other secrets.** No email gives a secret away, and nor do residents' and stewards' mutations, or the calls for joining and passwords. The owner can't tell who sent a letter, added names or wrote an unnamed message. For the calls, src/access.tests plays each scene with and without the secret, and compares the replies.
- **That the rest works.** What's allowed succeeds, and is saved once, through races, lost replies and crashes. Pledging, signing, the order of the lists and what stewards do to the roll are compared with plain models. Accounts, who is mailed and when, and the daily limits on letters and messages are tested too.
- **Older data.** A test starts the server on a folder that an older build saved. Others check that a letter which was sent before letters stayed open is closed, and that a rewording or a pledge with no saved time isn't activity.

Three more rules aren't proved, but the server checks them on every change. Someone is deleted from the roll only along with their account, whoever is made a steward is a resident, and whoever is removed or let back in isn't a steward.

## Working on it
`stet run --watch` serves the app at port 8081 as you edit it. A change has to pass `stet prove --thorough`, and then `stet test --thorough --scripts`. You need Node 22.15 or later, and Chromium for the tests of how it looks on a phone. [AGENTS.md](AGENTS.md) has the habits to keep.

This table leads from each rule in NOTES.md to what keeps it. In src/state/, a comment above each check gives its rule's number.

| Rules | What keeps them |
|-|-|
| 1 to 3, on the roll | src/state/roll_rules.stet checks each change, src/access.stet says who may see and do what, and src/roll.stet says when two people match. |
| 4 and 5, on letters | src/state/letter_rules.stet checks each change, and site/src/activity.stet orders the lists. |
| 6 to 8, on pledges | src/state/pledge_rules.stet and `State.invariants` check each change. src/pledging.stet refuses a pledge from an old screen, and site/src/pledge_panel.stet leaves the number blank after a take-back. |
| 9 to 11, on signing | src/state/signing_rules.stet checks each change, share/groups.stet finds the group, and src/sending.stet claims that anyone in it can send. |
| 12, on threads | src/state/thread_rules.stet checks each change, src/access.stet says who may read, and src/threads.stet claims when a message is named. |
| 13 to 15, on secrets | src/access.stet keeps them in replies, which src/secrecy.stet proves. src/news.stet keeps them in mail, and site/src/unsent_letter.stet in the title. |

**The server** is in src/. Its tables are in state.stet, and its queries and mutations for the board are in board, writing, pledging, sending, threads, takedowns and people.stet. closing.stet erases a letter's pledges when it closes, and allowance.stet limits what one account adds in a day. news.stet writes the mail about letters, roll_news.stet the mail about a steward's changes, and account_mail.stet the codes and links. The helpers that tests share are in src/helpers/.

**The page** starts in site/src/app.stet. It orders the letters itself, so that one can drop back as it closes without the page asking again and again for every letter's words. It uses Stet's look, dialogs, menus, toasts and, for people, its data table. The waiting list takes only its ticks from that table, since each row has warnings and three buttons, and a flood has to be ticked all at once and not by the page. Letters are cards and rows, since they're there to be read and not compared. The board has no tabs, so that an answer from the owner isn't hidden behind one.
