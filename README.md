# Olive Oil Panel Prize

A web app for a village's olive oil contest. The steward registers the growers' oils, and secretly pours a few of them twice. Judges score the coded glasses out of 20 on their phones, and get one, two or three votes by how closely they matched their own scores on the repeats. At closing everyone sees the ranking, each grower reads what the panel noticed in their oil, and each judge privately sees their own consistency. NOTES.md has the rules.

## Starting it

    ADMIN_EMAIL=you@example.com ADMIN_PASSWORD=a-long-password stet run --watch

Open http://127.0.0.1:8081, sign in with those, and press **New contest**. Its first screen lists what to do next. Judges and growers join with a code that's mailed to them, or by your invitation, and `stet run` prints that mail. On the People screen an admin can make others stewards, and can demote or disable any other admin. The server also starts with no settings, but then nobody can start a contest.

    stet test     # the tests, which need Node 22.15 or later and Chromium; --scripts also needs Python
    stet prove    # the proofs
    stet accept   # records the saved types, after they change

## What's proved

For any cards at all (src/votes.stet and src/tally.stet):
- A judge has one, two or three votes. One whose repeats were closer never has fewer, and one who matched every repeat has three.
- The count gives each oil one placing, however often it was poured. An oil never places below one that no judge liked better, taking a repeat at the average of its two scores.

For every mutation, including any that's added later (src/state.stet and src/rules.stet):
- Only a contest's steward changes it, its oils or who is on its panel, and the steward is never seated.
- Nobody is both seated and named as a grower in one contest. Finding a grower's oils is only tested.
- Every oil has its glasses, and no glass changes once the tasting opens.
- Only a seated judge scores, on their own card, while the tasting is open and they hold that card.
- Only its judge hands in a card, with every glass scored, and it can't then be thrown out unless the whole contest is canceled.
- A contest closes only with every card in, from at least two judges. A ranking is saved only then, and nothing in the contest changes afterward.

The compiler also checks that a query can look inside a pour or a score only for its owner, who is the steward or the judge.

## What's checked on every change, but not proved
No two glasses share a code. A tasting opens with two oils, a repeat and two judges. The saved ranking is the count of the seated judges' cards. A canceled contest leaves no oils or scores.

## What's only tested
- Adding up a judge's gaps, the gaps at which votes change, and the weighted scores and place numbers themselves. These are compared with answers worked by hand and with two plain models, one of them on the built server with 450 oils.
- That no reply gives away a glass, a repeat, a score or a judge's consistency in some indirect way (src/secrets.tests), and that an oil's notes reach only its grower and the steward.
- Everything that the screens show, and what happens with lost replies, stale screens, races and restarts.

Whoever can read the server's data folder can read every secret. And the app knows accounts, not people, so it can't stop a steward from judging under a second address.

## Finding your way
- src/ is the server. Begin with state.stet for the data, rules.stet for how it may change, and access.stet for who may see it.
- site/ is the page, which starts in site/src/app.stet. share/ has what both sides use, such as the scale.
- The page uses Stet's look, data_table, dialog, combobox, toasts, avatar and icons. It leaves out widgets/tabs, since each of a contest's screens has its own address and so needs a link, and data_table's grid, since a keypad suits a judge with a glass in one hand better than cells do.

## Putting it online
Stet's pages are experimental, and `stet doc KNOWN.pages` lists their known bugs.

For a hosting service, run `stet release --verify --target x86_64-linux-gnu` and then `stet deploy docker`, which adds a Dockerfile and out/backup. Ship everything in out/, and give it these settings. `stet doc DEPLOY BACKUPS` has the rest.
- HOST=0.0.0.0 serves other machines, and PORT is 8080 by default. HOSTS lists the names that people call it by, separated by commas, such as notes.example.com or a router's nas.lan or nas.fritz.box. The server refuses any other, apart from an address or a local name such as localhost.
- STET_BEHIND_PROXY=https says that a proxy in front of it handles TLS. With no proxy, as on a local network, set it to `none`. Passwords and cookies then travel unencrypted.
- DATA is the folder that it saves in, which has to be on a disk that lasts. After the first start, set DATA_THERE=1, so that it won't start empty if that disk is missing. Back it up with `out/backup --from FOLDER --to NEW_FOLDER`, and never with cp.
- ADMIN_EMAIL and ADMIN_PASSWORD add an admin. Use an address that's yours, since its mail can reset the password. If no admin can sign in, a new address adds another.
- SMTP is the mail relay's HOST:PORT, and SMTP_LOGIN is user:password@HOST if it needs a login. MAIL_FROM is the sender's address, and SITE_URL is where a mail's links lead.
