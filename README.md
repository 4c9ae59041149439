# Olive Oil Panel Prize

A web app for a village's olive oil contest. The steward registers the growers' oils, and secretly pours a few of them twice. Judges score the coded glasses out of 20 on their phones, and get one, two or three votes by how closely they matched their own scores on the repeats. The glasses come in one sitting, or in flights of up to 3 to 12 with a rest after each, where a repeat's two glasses are in different flights and nobody can look back. At closing everyone sees the ranking, each grower reads what the panel noticed in their oil, and each judge privately sees their own consistency. The next year, the steward can start from the same oils and panel. NOTES.md has the rules.

## Starting it

    ADMIN_EMAIL=you@example.com ADMIN_PASSWORD=a-long-password stet run --watch

Open http://127.0.0.1:8081, sign in with those, and press **New contest**. Its first screen lists what to do next, and is where you choose flights and serve them. Once it has closed, **Run it again** on its results starts another like it. Judges and growers join with a code that's mailed to them, or by your invitation, and `stet run` prints that mail. On the People screen an admin can make others stewards, and can demote or disable any other admin. The server also starts with no settings, but then nobody can start a contest.

    stet test     # the tests, which need Node 22.15 or later and Chromium; --scripts also needs Python
    stet prove    # the proofs
    stet accept   # records the saved types, after they change

## What's proved

**The count,** for any cards at all (src/votes.stet and src/tally.stet, against src/by_hand.stet):
- A judge's gap is how far apart their two scores for a repeat are, averaged over every repeat. A gap of up to 1 point earns three votes, up to 3 earns two, and more earns one. So a judge whose repeats were closer never has fewer, and one who matched every repeat has three.
- Each oil is placed once. Its score is the judges' average, weighted by their votes, with a repeat at the average of its two scores. The whole points that are shown are the nearest to that exact score.
- An oil's place is one more than the number that scored higher. It never places below one that no judge liked better, and is never shown with a lower score than one that it beat.

**Every change to a contest,** even by code that's added later (src/state.stet, src/rules.stet and src/soundness.stet):
- Only a contest's steward changes it, its oils, its flights or who is on its panel, and the steward is never seated.
- Nobody is both seated and named as a grower in one contest. Every judge and named grower has an account, which can't be removed until the contest closes. The proofs go by the app's list of names, and that it matches the accounts is only tested.
- Every oil has its glasses, no two oils share one, and no glass changes once the tasting opens. An oil's name, variety and grower can still be corrected until closing.
- No change makes two of a contest's oils match, which is to have the same name, variety and grower. Telling whether two names are the same, whatever their case, spacing and invisible characters, is only tested.
- No person, contest, press, oil or grower is given a new name that shows nothing, apart from the oils that a contest starts with when it's run again. Telling which characters show nothing is only tested.
- A tasting opens only with at least two oils, a repeat and two judges, and lists every glass in the order of their codes.
- With flights, every glass is in exactly one, and no flight holds the same oil twice. The draw gets there by checking its own answer, and shuffling again if it's wrong. A draw is kept until the glasses or the limit change, and for good once the tasting opens.
- Flights are served in order, and each after the first only when at least two judges are seated and all have handed in the one before.
- Only a seated judge scores, on their own card, while the tasting is open. With flights, it's only in the flight that they're at.
- Once a judge has handed in a card or a flight, its scores and flavors can't change until they take it back, and nobody else can do that for them. A new score or flavor for it is refused.
- Only its judge hands in a flight, in order and with every glass scored. Once they have, and a later one has been served, its scores and flavors never change, even if they're excused and seated again.
- Only its judge hands in a card, with every glass of every flight scored, and it can't then be thrown out unless the whole contest is canceled. A canceled contest leaves no oils, flights, seats, scores or flavors.
- A contest closes only with every card in, from at least two judges. Only a closed contest has a ranking, and a closed contest never changes.
- That ranking is the count of every seated judge's own card and every one of the contest's oils, and of nothing else, so flights make no difference to it. The votes that each card had in it are saved for its judge (src/audit.stet).

**What's accepted.** Seating a judge, opening the tasting, serving a flight, scoring, handing in, taking back and closing are each refused only when a rule says so, and otherwise take effect. Telling whether a screen's flights are out of date is only tested.

**Running a contest again** (src/rerun.stet) is refused unless it has closed, the caller is its steward, and its new name and press show something. Otherwise it starts a new one that's taking entries.
- It has the old oils and no others, each with its name, variety and grower, and its grower's account if that still exists. Oils that match are entered once.
- The panel is the old one without its disabled judges, and nobody has handed in. The limit for flights is the same, or there's none.
- No score, flavor, hand-in or vote is added or changed.
- The new contest keeps the rules above. Two of them hold only because they're checked on every call: that each judge has an account, and that none is the steward or a grower.

**What's handed in** has the same scores and flavors as the card that the judge's page sent with it. That the page sends what it shows is only tested.

**What the server sends to the page:**
- Until closing, a judge's card has the glasses of the flight that they're at and no others. After it, the card has them all.
- The pouring sheet has every glass in the order of their codes, each with its flight, and the name, variety and grower of the oil that it's counted for.
- The ranking has each place beside its own oil's name, variety and grower, with the winner first. With three or more judges it has each score in whole points, with a half rounded up, and with two it has none.
- A judge's report has the votes that were saved for them, and the gap on their own card. That's to the nearest hundredth, except that a gap over 1 is at least 1.01 and one over 3 is at least 3.01. So the gap that's shown always earns the same votes as the card does.

**Secrets** (src/secrecy.stet). Whatever someone asks to see of a contest, neither the answer nor a refusal depends on what's hidden from them:
- Until closing, which oil is in which glass is hidden from everyone but the steward.
- The flights are hidden from growers and onlookers. Until closing, a judge is told only how many there are, and which glasses are in their own.
- A judge's scores, flavors and votes are hidden from everyone else, apart from what the results reveal (see below).
- Until closing, a judge's own scores and flavors are hidden from them once they've moved on from that flight.
- An oil's exact score is hidden from everyone. With two judges, so are its whole points.
- What the panel noticed in an oil is hidden from everyone but its grower and the steward.

Whether closing works, and why not, depends on none of those, except that it tells the steward if there are flights left to serve. The compiler also checks that every request but closing can read a pour, a score, flavors or votes only for their owner. That doesn't stop new code from comparing one with a guess, which is why each new query has to join these proofs.

### Where the proofs stop
- They're about calls that return. That a valid request doesn't panic is proved only for handing in, and is tested for the rest.
- They trust Stet's store and its sign-in, and say nothing about the page or about how long a reply takes.
- They cover this release's changes, and suppose that any rows from an earlier release kept the same rules.
- The secrecy proofs leave alone what's meant to be seen: the list of glass codes, how many glasses a judge has scored, and a closed contest's places, whole points and counts of flavors. A count such as "2 of 2" shows that every judge noted that flavor. **Places alone can, rarely, still hint at someone's votes,** and whole points can add to that. On a panel of two, if a judge with one vote gave one oil 20 and another 0, and the second still placed higher, they know that the other judge had more than one.
- **A judge knows that the glasses in one flight hold different oils,** and how many flights there are. That narrows down where a repeat can be, and in a very small contest it can say more. With flights of two glasses and one, the last glass has to be a repeat. With four oils that are each poured twice in two flights, a judge who knows those numbers knows that flight 2 has the same oils as flight 1. It never says which oil is in a glass. Nor can the app stop a judge from remembering an earlier score, or writing it down.
- **A contest that's run again starts with as many repeats as last time,** which anyone can count in the old ranking. They aren't told which oils, but if every oil was poured twice then every oil is again, until the steward changes that.
- The secrecy proofs cover the queries in `secrecy.Query`, with the arguments that are passed to them there. That's every query but the list of people, which reads no contest. A mutation's reply isn't covered, and the tests could miss one that confirms a guess at a score.

## What's also checked on every change
The rules about changes are checked again as each change is saved, apart from those that are only in src/soundness.stet. One is checked and not proved: only a steward can set someone else's name.

## What's only tested
- That no query is left out of the secrecy proofs. src/secrecy.tests compares their list with the routes that the server answers, so a new query fails it until it's added.
- That no mutation but closing gives away a secret in its reply, and that none copies a secret to where others can read it (src/secrets.tests, which tries the queries too).
- That the log names what a call was about only for the mutations that src/access.tests lists.
- That glass codes are drawn at random. The proofs would allow codes that gave the repeats away.
- That a contest that's run again gets fresh codes and repeats, which favor no oil, and has the details that were typed and as many glasses as last time. That pouring fills as many glasses as it's asked to, up to two for each oil, is proved.
- What the steward is told about the judges, oils and accounts that couldn't be carried over.
- That flights are drawn at random and favor no place for a repeat, that they're drawn again whenever the glasses or the limit change, and that a draw is always found.
- That the flights' sizes differ by one at most, with the larger first, and so keep to the limit. That a draw has as few as the limit allows, but at least two, is proved.
- That the labels and the steward's view of each judge follow the flights.
- Saving the flavors that a judge taps, and adding them up for each oil.
- That the ranking has the right glass codes and flavors beside each oil, and that the pouring sheet's "Same as" names a repeat's other glass.
- That the other mutations, such as registering an oil or excusing a judge, accept a valid request.
- The votes in a report on a contest that closed before votes were saved, which are worked out from the card.
- That a report has the right grower, variety, score, place and flights beside each oil, and the winners that are named in the list of contests.
- That the built server gets through the largest contest, with 450 oils, in one sitting and in 75 flights, and runs each again.
- That the built server opens data with names that can no longer be saved, and can close their contest and run it again.
- That an account's own address comes first wherever it's chosen or excused, whatever its name, and that only stewards and admins are sent other people's addresses (src/lookalikes.tests and src/access.tests).
- Everything that the screens show, and what happens with lost replies, stale screens, races and restarts.

Whoever can read the server's data folder can read every secret. Its log doesn't name a repeat, a glass or a score, but does show when each call came, so a repeat that's chosen just after its oil is registered could be guessed from it.

## What the app can't know
- **What was printed.** Until the tasting opens, changing the oils, the repeats or the flights can change the glasses. The app warns of that, and asks before opening, but the steward has to check that their sheet and labels are the latest.
- **Whether the steward is honest.** They're trusted to pour and to correct oils honestly, and may enter an oil of their own.
- **Who is behind an account.** So it can't stop a steward from judging under a second address, or a grower from being seated if their account isn't named on their oil. A grower who is found on the panel after handing in has to take their card back to be excused.

## Finding your way
- src/ is the server. Begin with state.stet for the data, rules.stet for how it may change, and access.stet for who may see it. flights.stet has the draw, and rerun.stet starts one contest from another. by_hand.stet, soundness.stet and secrecy.stet are only for proofs, and proofs/ has those that took a long search.
- site/ is the page, which starts in site/src/app.stet. share/ has what both sides use, such as the scale and what a name shows.
- The page uses Stet's look, data_table, dialog, combobox, toasts, avatar and icons. It leaves out widgets/tabs, since each of a contest's screens has its own address and so needs a link, and data_table's grid, since a keypad suits a judge with a glass in one hand better than cells do. The question before excusing a judge is an AlertDialog and not `dialog.confirm`, whose plain text would let a long name push the address out of sight. The pouring sheet has a table for each flight and not data_table's groups, which fold away and are drawn only while in view, since it's made to be printed.

## Putting it online
Stet's pages are experimental, and `stet doc KNOWN.pages` lists their known bugs.

For a hosting service, run `stet release --verify --target x86_64-linux-gnu` and then `stet deploy docker`, which adds a Dockerfile and out/backup. Ship everything in out/, and give it these settings. `stet doc DEPLOY BACKUPS` has the rest. A release from before flights refuses data that this one has saved, so take a backup before upgrading.
- HOST=0.0.0.0 serves other machines, and PORT is 8080 by default. HOSTS lists the names that people call it by, separated by commas, such as notes.example.com or a router's nas.lan or nas.fritz.box. The server refuses any other, apart from an address or a local name such as localhost.
- STET_BEHIND_PROXY=https says that a proxy in front of it handles TLS. With no proxy, as on a local network, set it to `none`. Passwords and cookies then travel unencrypted.
- DATA is the folder that it saves in, which has to be on a disk that lasts. After the first start, set DATA_THERE=1, so that it won't start empty if that disk is missing. Back it up with `out/backup --from FOLDER --to NEW_FOLDER`, and never with cp.
- ADMIN_EMAIL and ADMIN_PASSWORD add an admin. Use an address that's yours, since its mail can reset the password. If no admin can sign in, a new address adds another.
- SMTP is the mail relay's HOST:PORT, and SMTP_LOGIN is user:password@HOST if it needs a login. MAIL_FROM is the sender's address, and SITE_URL is where a mail's links lead.
