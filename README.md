# I'll Sign If Ten Do

A mobile home park's board for raising matters with the owner. A resident posts a letter without their name, and each supporter privately says how many signers there must be before they're named. Anyone in the largest group whose numbers are all met can send it, which opens a thread between those signers and the owner. A resident who acts as *steward* lets people in. NOTES.md has the rules.

    stet build
    ADMIN_EMAIL=sam@example.com ADMIN_PASSWORD=… SMTP=log tmp/main

Open http://127.0.0.1:8080 and sign in with those, as the first steward. Under People, put in your name and lot, and invite the owner. Neighbors can be invited too, or ask to join. `SMTP=log` prints each email, with its code or link, in place of sending it.

`stet run --watch` serves the app at port 8081 while you work on it. That and `stet test` need Node 22.15 or later.

## What's proved
`stet prove` shows these of every change that the server can make:
- A name goes on a letter only if that resident pledged, and the letter has at least as many signers as they asked for.
- A letter is sent by one of the largest group, with all of that group's names, and in the words that they pledged to. It never changes afterward.
- Once anyone pledges, the wording is fixed. Before that, only the writer can change it.
- Nobody makes or changes another's pledge. They can't drop one either, except by sending the letter or, as steward, by taking it down or removing its maker.
- Only the signers and the owner write in a thread, never under another's name, and no message is changed.
- Only a steward lets someone in or takes a letter down, and nobody's entry on the roll changes from resident to owner, or back.

It also shows these of particular functions:
- Any group whose numbers are met together is part of the group that's found. A pledge is saved with the number that was sent, and one that's taken back is gone.
- What the owner's queries return doesn't depend on the unsent letters or their pledges at all. That covers the seven queries listed in src/secrecy.stet, which are all but the stewards' list of people.
- A resident who opens an unsent letter learns no more about its writer or its pledges than the two counts, whether there has ever been a pledge, and their own part.
- A thread is given only to its signers and the owner.

## What's only tested
- That what's allowed succeeds, and is saved once, through races, lost replies and crashes.
- That the list of letters, the mutations and their refusals keep those secrets too, and that the owner can't tell who sent a letter, who wrote an unnamed message, or who has an account. src/access.tests plays each scene with and without the secret, and compares the replies. How long a reply takes isn't compared.
- That the owner can't be made a steward, and that removing someone erases their pledges. That each signer is still a resident is checked at every send.
- Accounts, email, and everything that the page shows.

The proofs are about accounts. That each account is one real resident, under their own name, is up to the stewards.

## Reading the code
- share/groups.stet finds the largest group.
- src/state.stet has the tables and the rules that every change has to pass, and src/access.stet says who may see what. The queries and mutations are in board, writing, pledging, sending, threads, takedowns and people.stet.
- site/ is the page, which starts in site/src/app.stet. It uses Stet's look, dialogs, menus, toasts and, for people, its data table. Letters are cards and rows, and not a data table, since they're there to be read and not compared. The board has no tabs, so that an answer from the owner isn't hidden behind one.

## Putting it online
**The residents should run it, and never the owner.** Whoever runs the server can read its files, its backups and its log. Those show who pledged, who wrote each letter or message, and who pressed Send, even after the board has erased that.

For a hosting service, run `stet release --verify --target x86_64-linux-gnu` and then `stet deploy docker`, which adds a Dockerfile and out/backup. Ship everything in out/, and give it these settings. `stet doc DEPLOY BACKUPS` has the rest.
- HOST=0.0.0.0 serves other machines, and PORT is 8080 by default. HOSTS lists the names that people call it by, separated by commas, such as board.example.com or a router's nas.lan or nas.fritz.box. The server refuses any other, apart from an address or a local name such as localhost.
- STET_BEHIND_PROXY=https says that a proxy in front of it handles TLS. With no proxy, as on a local network, set it to `none`. Passwords and cookies then travel unencrypted.
- DATA is the folder that it saves in, which has to be on a disk that lasts. After the first start, set DATA_THERE=1, so that it won't start empty if that disk is missing. Back it up with `out/backup --from FOLDER --to NEW_FOLDER`, and never with cp.
- ADMIN_EMAIL and ADMIN_PASSWORD add the first steward, who has to be a resident. Use their own address, since its mail can reset the password. Any steward can demote or remove another, and if none can sign in, a new address adds one.
- SMTP is the mail relay's HOST:PORT, and SMTP_LOGIN is user:password@HOST if it needs a login. MAIL_FROM is the sender's address, and SITE_URL is where a mail's links lead.
