# Reviews

## 2027-01-09, of d34deed

I found two small bugs. I found no wrong count, no lost data, and no way for someone to see or change what isn't theirs.

### What I tried
I used the built server, by its calls and in Chromium, and a few scenes that aren't committed.
- **Size:** 450 oils in 900 glasses with 15 judges, and one card with six flavors on every glass. Closing and running it again each took under 0.1 s. Printed sheets had every glass, up to 900.
- **Odd input:** Arabic, accents, invisible characters, the longest names, oils and judges that share a name, ties, and days from year 0 to 9999.
- **People:** a visitor, a judge and another steward asking for the steward's lists, a demoted steward, a disabled judge and grower, a judge who is excused and seated again with their card open, and Back after signing out.
- **Twice, or interrupted:** double clicks on Hand in and Excuse, three runs again at once, and a server killed during a tasting. Run it again made one contest, and gave its notices, after a two-minute outage and after Escape while it was being sent. I also canceled and reloaded the oil forms, and changed and cleared a grower's account.

### Bugs
1. **An oil can be entered twice, and take two prizes, if one copy of its name has an invisible direction mark.** Pasted Arabic often has one.
   - Input: register زيتونة, Chemlali, by Habib. Register it again, with U+200F (the right-to-left mark) before the name.
   - Right answer: "This oil is already entered", as for an extra space. Nobody can see any difference between the names, and rule 6 in NOTES.md is there so that the sheet tells oils apart and none is ranked twice.
   - What it did: accepted both. The sheet had two lines that read the same, and the results gave both first and second prize to "زيتونة, Habib · Chemlali". A name that's only U+200F is accepted too, and is blank on the sheet.
2. **A judge's report can show a gap that earns three votes beside two votes.** It takes over 200 repeats, and the votes are right.
   - Input: 450 oils, all poured twice. A judge is 2 points apart on one, and 1 apart on the rest. It also happens with 201 oils, but not with 200.
   - Right answer: a gap that reads as more than 1, since it's 451/450, and rule 12 gives three votes for up to 1.
   - What it did: said "Your card counted for 2 votes" and "1.00 points apart on average", just above "Up to 1 point apart: 3 votes".

### For the owner to decide
I saw each of these. The first four aren't mentioned in README.md or NOTES.md.
- **In one sitting, a printed sheet can go out of date with no warning.** Switching a repeat off and on again changed its second glass from 234 to 378. The tasting still opens, and the judges are then asked for a glass that has no label. With flights, the sheet warns of changes.
- **Two judges with the same name look the same on the panel.** Both rows read "Mohamed Trabelsi", so the steward may excuse the wrong one. Addresses are shown only while seating.
- **Two growers' oils with the same name look the same in a judge's report,** which gives no grower or variety.
- **The flavor counts can show what each judge noted.** "Rancid, 2 of 2" tells the grower and the steward that both judges said so. A panel of two has its scores hidden, but not these.
- **The smallest contests give away repeats.** With two oils and one repeat in flights, the lone glass in flight 2 has to be the repeat. If every oil was poured twice, running it again pours every oil twice, which anyone can foresee from the old ranking. Neither says which oil is in a glass.
- **A steward can invite a second address of their own, and seat it,** knowing every glass.
- **The server's log can hint at a repeat.** It has no ids, but a `set_repeat` line just after the nth `register` points to the nth oil.

The owner has already settled these, and they're as NOTES.md says.
- A judge who gave one oil 20 and the rest 0 had three votes, and made it win, though both other judges put it last.
- Another steward disabled a judge during a tasting, which signed them out. The contest's panel gave no sign of why they had stopped.
- A demoted steward's contest can't be canceled, even by an admin, until they're restored.
