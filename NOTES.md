# Notes

## Open questions
There are none.

## Rules that always hold

### Who may do what
- **An admin** makes people stewards, and is one too. Being an admin shows them nothing of another steward's contest.
- **A steward** starts a contest, and is the only one who can run it: register oils, choose the repeats and the flights, seat judges, open the tasting, serve each flight, close it and run it again. A contest never changes stewards, so if its steward is demoted or disabled, it waits until they're restored.
- **A judge** is anyone whom the steward has seated. They score the coded glasses, and hand in their card, a flight at a time if there are flights.
- **A grower** whose account is named on an oil sees that it's entered, and after closing what the panel noticed in it.
- **Anyone signed in** sees which contests there are, and the ranking of a closed one. A visitor sees nothing.

### Secrets
1. Before closing, only the contest's steward knows which glass holds which oil, or which oils are poured twice. A judge does know that the glasses in one flight hold different oils.
2. Nobody sees a ranking before closing.
3. Only a judge is shown their own scores, consistency and votes, and they see the last two only after closing. The steward sees none of them. So nobody is sent a panel score finer than a whole point, or any panel score from a panel of two. That's the panel at closing, without anyone who was excused.
4. The flavors and faults that the panel noticed in an oil are shown only to its grower and the steward.

### The tasting
5. The steward can't judge their own contest. Nor can a grower who has an oil in it, which the app can tell only if their account is named on it. Until closing, every judge and every named grower has an account, so their invitation can't be withdrawn.
6. Every oil is poured once or twice, and no two glasses share a code. Codes are drawn at random from 100 to 999, so a contest takes at most 450 oils.
7. A tasting opens with at least two oils, one repeat and two judges. From then on no oil is added or withdrawn, and no glass changes.
8. Only a seated judge scores, only in their own name, and only while the tasting is open and they hold their card. A card or a flight that they've handed in takes no score or flavor until they take it back.
9. A card is handed in only with every glass scored, and only if what's saved is what its judge was looking at. The steward can't then throw it out. With flights, each is handed in that way, and the card is in once the last one is.
10. A contest closes only when every judge on the panel has handed in, and there are at least two.
11. Nothing about a closed contest ever changes. One that is canceled before then is deleted with all its oils and scores.

### The count
12. A judge's *gap* is the difference between their two scores for a repeated oil, averaged over the repeats. A gap of up to 1 point earns three votes, up to 3 points earns two, and more earns one, whatever they gave the other glasses. So a more consistent judge never has fewer than a less consistent one.
13. An oil poured twice counts once, at the average of its two scores.
14. An oil's score is the average of the judges' scores, weighted by their votes, with none left out. A higher score always places higher, and equal scores share a place.
15. The votes that a judge is shown are those that their card had in the ranking. The gap that they're shown always earns those votes: it's rounded to hundredths, but one over 1 is at least 1.01, and one over 3 is at least 3.01. The ranking and the votes are saved at closing. A contest that closed before votes were saved works them out from the card, so it has to keep the gaps of 1 and 3 if those ever change.

### Flights
A contest is one sitting unless its steward chooses flights, with a limit of 3 to 12 glasses each.

16. Every glass is in exactly one flight, and no flight holds the same oil twice. There are as few flights as the limit allows, but at least two. Their sizes differ by one at most, with the larger first. Every way of filling them that this allows is equally likely, so a larger flight holds a repeat a little more often, and a new draw may match the last.
17. The flights are drawn again when the glasses or the limit change, and at no other time. A draw changes no code. Opening fixes the flights, and is refused if they or the limit have changed since the steward was shown them.
18. Opening serves flight 1. The steward serves each next one, and only when the panel has at least two judges and all have handed in the latest.
19. A judge is at the first flight that they haven't handed in, or at the latest if they've handed in all that were served. Until closing they can mark, and are sent, only that flight's glasses. Growers and onlookers aren't told which glasses are in a flight.
20. A judge never goes back to an earlier flight, even by being excused and seated again. Once they've been shown a later one, their earlier scores and flavors never change, and nobody is sent them before closing.
21. The same scores give the same ranking and votes, with flights or without.

### Running a contest again
22. Only its own steward runs a contest again, and only once it has closed. Each time starts a separate contest that's taking entries, even with too few judges to open, and a refusal starts nothing. Nothing that's done to the new one changes the old, and no score, flavor, hand-in or vote carries over.
23. The new contest has the same oils, with their varieties, growers and growers' accounts, even disabled ones. It has the same limit for flights, or one sitting, and the panel as it was at closing. There are three exceptions, which the steward is told of in notices that stay until they're dismissed: of any oils that match only the first is entered, an oil whose grower's invitation was withdrawn after closing is entered under their name alone, and a judge whose account is disabled is left off.
24. It has as many glasses as the old one, as far as pouring more oils twice can make up for one that's left off. The codes, the repeats and the flights are all drawn afresh, at random, so the old ranking says nothing about them. Every oil is equally likely to be a repeat, even one that was last time.

### Names
A name is saved as it was typed. The characters that *show nothing* are Unicode's default ignorables, such as direction marks, zero-width characters and soft hyphens, along with control characters and U+FFF9 to U+FFFC. A blank Braille cell counts as a space.

25. A new name for an oil, a grower, a contest, a press or a person is refused if it has over 100 characters, or only spaces and characters that show nothing. A saved name that shows nothing can be left as it is in a correction, and its oil is entered when the contest is run again. The new contest's own name and press count as new.
26. No registration, correction or running again makes two of a contest's oils *match,* which is to have the same name, variety and grower's name, ignoring case, extra spaces and characters that show nothing, wherever they are. Accents count, and the grower's account doesn't. Oils that were saved with a match stay, can be corrected in any way that makes no new match, and don't stop their contest from opening or closing.
27. No name can make one account look like another. Wherever a steward chooses or excuses someone, that account's own address comes first, and its name can't hide or move it. The name follows on one line, without invisible characters or extra spaces, and is cut off if it's too long. Only stewards and admins are sent other people's addresses.

## Other rules that people will notice

### Accounts
- A search for an account looks in its address and its name, lists those whose address matches first, and leaves out any that are disabled.
- Any steward can disable or enable any member, even another steward's judge.
- A steward who can't withdraw an invitation learns that its person is a judge or a grower somewhere, but not where.

### Before the tasting
- A contest's day is only shown. Nothing opens or closes by the clock.
- The steward can correct all of an oil's details, and name its grower's account, until closing. No record is kept. If an oil is refused as a match, its form keeps what was typed.
- A repeat that's switched off and on gets a new code for its second glass.
- Flights can be chosen before there are any oils. The pouring sheet and the labels are grouped by flight.
- Until the tasting opens, the pouring sheet and the list of oils warn that changing the oils or the repeats means printing again, and with flights the sheet adds that they'll be drawn again. The question before opening asks the steward to check that their sheet and labels are the latest.
- The steward's checklist says that a panel of two gets places and no scores.

### During the tasting
- Within a flight or a single sitting, glasses are served in the order of their codes. In one sitting, a repeat may happen to stand next to its twin.
- The steward confirms before serving a flight, and sees each judge's flight and how many of its glasses they've scored.
- A judge who has handed in a flight is told to rest, and the next appears when it's served. If it's served already, they're asked to confirm, and a hand-in from a screen that didn't know that is refused.
- A judge can take back a flight until a later one is served, and the last flight, or a single sitting's card, until closing.
- The steward can seat a late judge. They start at flight 1, and the next flight waits until they've caught up or been excused.
- The steward can excuse a judge who hasn't handed in their card. None of that judge's scores count, unless they're seated again, and then they go on with the same flights handed in.

### After closing
- Places go by the exact score. After a tie, places are skipped, as in 1, 1, 3.
- With three or more judges, an oil's score is shown in whole points, with a half rounded up, and the ranking says that two oils may show the same points in different places. With two, it says why there are no scores, and a judge's report sets their own score for each oil beside its place.
- A contest that closed while scores were shown to two decimals gets its whole points from those. So with 34 judges or more, a score of 12.495 may have been saved as 12.50, and is then shown as 13.
- The ranking shows everyone which glasses held each oil. The list of contests names a winning oil without its grower.
- A judge sees their whole card, in the order of the codes, and their report gives each oil's grower and variety, and the flight of each of a repeat's glasses.
- Flavors don't affect a score, and a judge who noticed one in both of a repeat's glasses counts once. They're left off a printed ranking.
- In **Run it again**, the name and the press start out as the old ones, and the day is blank.
