# Olive Oil Panel Prize

This is a web app for running a village's olive oil contest. A steward registers the growers' oils and pours them into coded glasses, and judges score each glass out of 20 on their phones. The steward secretly pours a few oils twice, and the more closely a judge's scores for those *repeats* agree, the more that judge's card counts. When the contest closes, everyone who is signed in sees the ranking. Each grower reads what the panel noticed in their own oil, and each judge privately sees how consistent they were.

## Running a contest

This example has three oils and three judges, and you can play every part on one machine. Start the server from this folder:

    ADMIN_EMAIL=you@example.com ADMIN_PASSWORD=a-long-password stet run

1. Open http://127.0.0.1:8080, and sign in with that address and password. You're an admin, and so a steward too.
2. On **People**, invite Ali as ali@example.com, Bechir as bechir@example.com and Dorra as dorra@example.com. The server prints each invitation's link in your terminal, in place of mailing it.
3. Open each link in a separate browser profile, so that everyone can stay signed in. Set a password there, and sign in as that judge.
4. As the steward, go to **Contests**, press **New contest**, and give it a name, a press and a day.
5. On **Oils**, register Amber, Baraka and Chams, with any growers' names. Switch on **Pour twice** for Amber.
6. On **Panel**, search for each of the three judges, and seat them.
7. **Pouring** now shows which oil goes into which of the four glasses. The codes are random, so note them. At a real contest, you'd print this sheet and the labels, and pour out of the judges' sight.
8. On **Overview**, press **Open the tasting**, and confirm.
9. As each judge, open the contest and go to **My scorecard**. Give the glasses the scores below, and press **Hand in my card**.
10. As the steward, press **Close and publish**, and confirm.

| Judge | Amber's two glasses | Baraka | Chams | Gap on the repeat | Votes |
|-|-|-|-|-|-|
| Ali | 12 and 13 | 17 | 12 | 1 | 3 |
| Bechir | 11 and 13 | 15 | 14 | 2 | 2 |
| Dorra | 9 and 15 | 10 | 19 | 6 | 1 |

An average gap of up to 1 point earns three votes, up to 3 points earns two, and more earns one. Each judge finds their own votes under **My consistency**, and nobody else is shown them.

An oil's score is the average of the judges' scores, weighted by their votes, and a repeat counts once, at the average of its two glasses. So Baraka has (3 × 17 + 2 × 15 + 1 × 10) ÷ 6, which is about 15.17. The ranking shows whole points: **Baraka is first with 15, Chams is second with 14, and Amber is third with 12.** If every judge had one vote, Chams would have won.

### At a real contest
Judges and growers can also join by themselves, with a code that's mailed to them. Name a grower's account on their oil, so that they can read its notes. On **People**, an admin can make others stewards, and can demote or disable any other admin.

On a phone, a very long address is cut off where an account is chosen, so use a wider screen if two addresses begin alike.

If there are too many glasses for one sitting, choose *flights* on **Overview** before you open the tasting. You then serve a few glasses at a time, with a rest after each flight. A repeat's two glasses are in different flights, and no judge can look back at an earlier one.

The next year, **Run it again** on the results starts a new contest with the same oils and panel. NOTES.md has all the rules.

## What the app can't know
- **What was printed.** Until the tasting opens, changing the oils, the repeats or the flights can change the glasses. The app warns of that, and asks before opening, but the steward has to check that their sheet and labels are the latest.
- **Whether the steward is honest.** They're trusted to pour and to correct oils honestly, and may enter an oil of their own.
- **Who is behind an account.** So it can't stop a steward from judging under a second address, or a grower from being seated if their account isn't named on their oil. A grower who is found on the panel after handing in has to take their card back to be excused.

## What the results can give away
- **Places alone can, rarely, hint at someone's votes,** and whole points can add to that. On a panel of two, if a judge with one vote gave one oil 20 and another 0, and the second still placed higher, they know that the other judge had more than one.
- **A count of flavors can show what each judge noted,** as "2 of 2" does.
- **A judge knows that the glasses in one flight hold different oils,** and how many flights there are. That narrows down where a repeat can be, though it never says which oil is in a glass. With flights of two glasses and one, the last glass has to be a repeat. With four oils that are each poured twice in two flights, a judge who knows those numbers knows that both flights have the same oils. Nor can the app stop a judge from remembering an earlier score, or writing it down.
- **A contest that's run again starts with as many repeats as last time,** which anyone can count in the old ranking. If every oil was poured twice then every oil is again, until the steward changes that.
- **Whoever can read the server's data folder can read every secret.** Its log doesn't name a repeat, a glass or a score. It does show when each call came, so a repeat that's chosen just after its oil is registered could be guessed from it.

## What's proved
- **The count is as described above, for any cards.** A more consistent judge never has fewer votes, and an oil never places below one that no judge liked better. The ranking counts every seated judge's card and every oil, and nothing else, with flights or without.
- **Only its steward runs a contest.** Neither the steward nor a grower whose account is named on an oil can be on its panel.
- **No two oils share a glass, and no glass or flight changes once the tasting opens.** With flights, every glass is in exactly one, and none holds an oil twice. The draw checks that on every call, and shuffles again if it's wrong.
- **A judge scores only their own card, in the flight that they're at.** What they hand in has every glass scored, and can't change unless they take it back. Once they've moved on from a flight, its scores never change.
- **A contest closes only with every card in, from at least two judges,** and a closed contest never changes.
- **No change makes two of a contest's oils match, or gives a new name that shows nothing,** apart from the old names that oils keep when a contest is run again.
- **Seating a judge, opening, serving, scoring, handing in, taking back and closing are refused only when a rule says so.**
- **A contest that's run again has the old oils, panel and limit for flights,** with the exceptions in NOTES.md, and no score or vote carries over. That its judges have accounts, and aren't its steward or growers, is checked on every call.
- **The server sends what was saved.** The pouring sheet has each glass beside its own oil, and the ranking has each place and score beside its own oil. A judge's report has their saved votes, and a gap that earns the same votes as their card.
- **No query's answer or refusal depends on a secret that's hidden from the caller.** Until closing, those include what's in the glasses, the flights that the caller isn't at, and a judge's own earlier scores. They always include other people's scores, flavors and votes, apart from what the results give away, and an oil's exact score, or its whole points on a panel of two. An oil's notes are hidden from all but its grower and the steward. The list of people reads no contest, and is left out.

The proofs are about calls that return. They trust Stet's store and its sign-in, suppose that an earlier release's rows kept the same rules, and say nothing about the page or how long a reply takes. The secrecy proofs cover the queries and arguments in `secrecy.Query`, and leave alone what's meant to be seen, such as the list of codes and how many glasses a judge has scored.

## What's only tested
- Tests check that codes, repeats and flights are drawn at random and favor nothing. The proofs would allow codes that gave the repeats away. Tests also check that flights are even in size, keep to the limit, are always found, and are drawn again when the glasses or the limit change.
- Telling whether two names are the same, and which characters show nothing, is only tested. So is that an account's own address comes first, that only stewards and admins are sent addresses, and that the app's list of names matches its accounts. That only a steward can set someone else's name is checked on every change.
- Tests check that no query is left out of the secrecy proofs, and that no mutation or log line gives away a secret. They could miss a reply that confirms a guess at a score.
- Saving flavors and adding them up is only tested. So are the other details of the sheet, the ranking and the reports, the votes of a contest that closed before those were saved, and the number of glasses in a contest that's run again.
- Tests check that the other mutations, such as registering an oil, accept a valid request, and that a screen whose flights are out of date is refused. That a valid request doesn't panic is proved only for handing in.
- Everything that the screens show is only tested, including that a page sends the card that it shows. So are lost replies, stale screens, races and restarts. Scripts run the built server on the largest contest, of 450 oils, and on an earlier release's data.

## Working on it

    stet run --watch  # reloads the page at http://127.0.0.1:8081, so change a mailed link's port to that
    stet test         # the tests, which need Node 22.15 or later and Chromium; --scripts also needs Python
    stet prove        # the proofs
    stet accept       # records the saved types, after they change

The server is in src/. Begin with state.stet for the data, rules.stet for how it may change, and access.stet for who may see it. by_hand.stet, soundness.stet, changes.stet and secrecy.stet are only for proofs, and proofs/ has those that took a long search. The page starts in site/src/app.stet, and share/ has what both sides use, such as the scale and names. AGENTS.md lists what to watch out for.

The page uses Stet's look, data_table, dialog, combobox, toasts, avatar and icons. It leaves out widgets/tabs, since each of a contest's screens needs its own address, and data_table's grid, since a keypad suits a judge with a glass in one hand. The pouring sheet doesn't use data_table's groups, which are drawn only while in view, since it's made to be printed. The question before excusing a judge isn't `dialog.confirm`, whose plain text would let a long name push the address out of sight.

## Putting it online
Stet's pages are experimental, and `stet doc KNOWN.pages` lists their known bugs.

For a hosting service, run `stet release --verify --target x86_64-linux-gnu` and then `stet deploy docker`, which adds a Dockerfile and out/backup. Ship everything in out/, and give it these settings. `stet doc DEPLOY BACKUPS` has the rest. A release from before flights refuses data that this one has saved, so take a backup before upgrading.
- HOST=0.0.0.0 serves other machines, and PORT is 8080 by default. HOSTS lists the names that people call it by, separated by commas, such as notes.example.com or a router's nas.lan or nas.fritz.box. The server refuses any other, apart from an address or a local name such as localhost.
- STET_BEHIND_PROXY=https says that a proxy in front of it handles TLS. With no proxy, as on a local network, set it to `none`. Passwords and cookies then travel unencrypted.
- DATA is the folder that it saves in, which has to be on a disk that lasts. After the first start, set DATA_THERE=1, so that it won't start empty if that disk is missing. Back it up with `out/backup --from FOLDER --to NEW_FOLDER`, and never with cp.
- ADMIN_EMAIL and ADMIN_PASSWORD add an admin, without whom nobody can start a contest. Use an address that's yours, since its mail can reset the password. If no admin can sign in, a new address adds another.
- SMTP is the mail relay's HOST:PORT, and SMTP_LOGIN is user:password@HOST if it needs a login. MAIL_FROM is the sender's address, and SITE_URL is where a mail's links lead.
