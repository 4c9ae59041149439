# Reviews

## 2027-01-09, of d34deed

I found two small bugs. I found no wrong count, no lost data, and no way for someone to see or change what isn't theirs.

### What I tried
I used the built server, by its calls and in Chromium, and a few scenes that aren't committed.
- **Size:** 450 oils in 900 glasses with 15 judges, and one card with six flavors on every glass. Closing and running it again each took under 0.1 s. Printed sheets had every glass, up to 900.
- **Odd input:** Arabic, accents, invisible characters, the longest names, oils and judges that share a name, ties, and days from year 0 to 9999.
- **People:** a visitor, a judge and another steward asking for the steward's lists, a demoted steward, a disabled judge and grower, a judge who is excused and seated again with their card open, and Back after signing out.
- **Twice, or interrupted:** double clicks on Hand in and Excuse, three runs again at once, and a server killed during a tasting. Run it again made one contest, and gave its notices, after a two-minute outage and after Escape while it was being sent. I also canceled and reloaded the oil forms, and changed and cleared a grower's account.

### Bugs
1. **An oil can be entered twice, and take two prizes, if one copy of its name has an invisible direction mark.** Pasted Arabic often has one.
   - Input: register زيتونة, Chemlali, by Habib. Register it again, with U+200F (the right-to-left mark) before the name.
   - Right answer: "This oil is already entered", as for an extra space. Nobody can see any difference between the names, and rule 6 in NOTES.md is there so that the sheet tells oils apart and none is ranked twice.
   - What it did: accepted both. The sheet had two lines that read the same, and the results gave both first and second prize to "زيتونة, Habib · Chemlali". A name that's only U+200F is accepted too, and is blank on the sheet.
2. **A judge's report can show a gap that earns three votes beside two votes.** It takes over 200 repeats, and the votes are right.
   - Input: 450 oils, all poured twice. A judge is 2 points apart on one, and 1 apart on the rest. It also happens with 201 oils, but not with 200.
   - Right answer: a gap that reads as more than 1, since it's 451/450, and rule 12 gives three votes for up to 1.
   - What it did: said "Your card counted for 2 votes" and "1.00 points apart on average", just above "Up to 1 point apart: 3 votes".

### For the owner to decide
I saw each of these. The first four aren't mentioned in README.md or NOTES.md.
- **In one sitting, a printed sheet can go out of date with no warning.** Switching a repeat off and on again changed its second glass from 234 to 378. The tasting still opens, and the judges are then asked for a glass that has no label. With flights, the sheet warns of changes.
- **Two judges with the same name look the same on the panel.** Both rows read "Mohamed Trabelsi", so the steward may excuse the wrong one. Addresses are shown only while seating.
- **Two growers' oils with the same name look the same in a judge's report,** which gives no grower or variety.
- **The flavor counts can show what each judge noted.** "Rancid, 2 of 2" tells the grower and the steward that both judges said so. A panel of two has its scores hidden, but not these.
- **The smallest contests give away repeats.** With two oils and one repeat in flights, the lone glass in flight 2 has to be the repeat. If every oil was poured twice, running it again pours every oil twice, which anyone can foresee from the old ranking. Neither says which oil is in a glass.
- **A steward can invite a second address of their own, and seat it,** knowing every glass.
- **The server's log can hint at a repeat.** It has no ids, but a `set_repeat` line just after the nth `register` points to the nth oil.

The owner has already settled these, and they're as NOTES.md says.
- A judge who gave one oil 20 and the rest 0 had three votes, and made it win, though both other judges put it last.
- Another steward disabled a judge during a tasting, which signed them out. The contest's panel gave no sign of why they had stopped.
- A demoted steward's contest can't be canceled, even by an admin, until they're restored.

## 2027-01-09, a second review, of c6034c3

I looked where the first review didn't, and found one bug: a stranger can pass for someone else when the steward chooses an account. I found no wrong count and no lost data. The code hasn't changed since that review, and I didn't repeat its cases.

### What I tried
I used the built server, by its calls and in Chromium.
- **Accounts:** misleading names, joining with an address that's been invited, inviting one that's taken, typing an account without choosing it, and double clicks on the People screen.
- **A shared phone:** signing out in another tab, or with a score unsent, and a second judge signing in after the first one's session ended. Nobody saw or was given the other's marks.
- **A bad connection:** a whole card scored and handed in offline, a slow line, a reload with a score unsent, one judge on two phones, and two tabs correcting one oil.
- **Upgrades:** data saved by 0a38f81 and by f7b3041, with a contest at each stage and pages left open. Places and votes were kept, and the contests went on. Going back to either release was refused.
- **The data folder:** a second server on it, and each of the store's files cut short or with a byte changed. The server either refused to start or had every contest.
- **Screens and paper:** a 360-pixel phone with Arabic and long names, scrolling to every row of 120 oils, the printed ranking and labels, printing in dark mode, and other time zones.

### Bugs
1. **A stranger can appear in the steward's lists of accounts under someone else's address, and so be given their oil's private notes or their seat.** It takes a name made for the purpose, and the steward picking that line.
   - Input: join as stranger@example.org, with the name `Habib (habib@example.com)` followed by 70 em spaces (U+2003). Then invite the real Habib. As the steward, register his oil, type habib@example.com in "Grower's account", and pick the first line. Have both judges note "Rancid" in it, and close.
   - Right answer: each line shows its account's own address, and no name can pass for one. Anyone can join under any name, so the address is all that the steward has to go by. Rule 4 in NOTES.md keeps an oil's faults for its grower and the steward.
   - What it did: offered two lines that both read "Habib (habib@example.com)", with the stranger's first. Its real address was out of sight to the right, and the only sign was a scroll bar. Once it was picked, the field read the same. After closing, the stranger was sent the oil as theirs, with "Rancid" from both judges. Habib was sent no notes, and a closed contest can't be corrected.
   - The list for seating a judge does the same, at 390 pixels wide and at 1,100. In another contest I seated the stranger that way, and the panel listed "Habib (habib@example.com)". The People screen does show the real address, a few lines below the false one.

### For the owner to decide
I saw each of these. README.md or NOTES.md gives the rule behind each, apart from the steward's own oil.
- **A grower who is found on the panel too late can't be taken off.** Habib's oil had no account named, so he could be seated. Once he had handed in, the steward could neither name him on it nor excuse him, and his card counted. Only his taking it back, or canceling the contest, would have stopped that.
- **A steward can enter their own oil, and give it another's scores.** With every card in, three corrections swapped the names and growers of two oils. The steward's oil then won with 18, though every judge had given its glass 5, and nothing showed a correction. The steward sees no scores, but may have tasted the oils or heard the judges.
