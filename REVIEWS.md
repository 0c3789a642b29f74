# Reviews

## 2027-01-09, at 842e95d

**No bug was found.** Five cases at the gaps that README.md names could hurt a user, and are listed below for the owner.

### What was tried

- **The built page, in Chromium:** 3,000 random harvests, moves, losses, corrections, washes, blends, steps and Undos. After each, the liters added up and matched the journal, old lines were unchanged, no vessel was overfilled or filled while unwashed, every blend was permitted, and no loss had given back too much.
- **Odd use:** entries such as "2,5", "1.000" and "1e2" in a Georgian and a German browser, Georgian names and markup in a reason on a phone's screen, full storage, and a backup that was cut short or edited.
- **The planner:** 4,000 drawn cellars with blends of blends, each taken through losses, corrections, searches, remedies and steps. Nothing crashed, every remedy led to a sequence, and every book could be saved and read back. In 3,000 more, no sequence made a blend that the planner could do without.
- **Size:** 120 searches with 12 qvevri, 8 jars, 6 wines and up to 15 blends took at most 3.6 seconds each.

### For the owner to decide

1. **A small loss makes the planner throw out clear wine.** An estimate of sediment goes back to 5% whenever its vessel's liters change, and nothing says that it has.
   - A 500 L qvevri has 500 L of Kisi settling, and a 900 L one is clean. Find a sequence, and mark its first step as done, which sets 475 L aside and takes out 25 L of sediment. Record a loss of 10 L from the 900 L qvevri, search again, and choose "Settle for 85% full". The sequence takes another 23 L of "sediment" from wine that's already clear.
   - A typed estimate goes the same way. In the sample, record a loss of 20 L from Bebia, enter 120 L as its sediment, and correct the loss to 2 L. The estimate is now 40 L.
   - Should an estimate outlast a loss and its correction?
2. **A correction can put wine in a vessel that's really empty, with no warning.** In the sample, record a loss of 200 L from Giorgi, settle the other 70 L into Patara, and wash Giorgi. Correct the loss to 20 L. Giorgi now has 180 L of Tavkveri fermenting, though that wine has left it. Should the form warn of this, or ask where the wine is now?
3. **Ordinary work can block a correction, and the ledger then keeps the wrong loss.** Should the liters be allowed to go somewhere else?
   - In the sample, find a sequence and mark all its steps as done. Correcting the 22 L loss to 2 L is refused with "Alazani has room for only 18 L."
   - Record a loss of 200 L of Kisi, blend Mtsvane into that vessel, and withdraw the permission. Correcting the loss is refused with "… has a different wine, and that blend isn't permitted", though the Kisi that's to go back is already in that blend.
4. **The planner sometimes bottles more than it has to.** In at least 6 of 2,833 drawn dead ends with up to 10 vessels, it could have bottled less than "Bottle …" named. A spare vessel can also make a sequence worse.
   - At 95%, Kisi is settling in qvevri of 534 L (495 L) and 226 L (197 L), and Saperavi in one of 716 L (667 L). One of 412 L has 329 L of Mtsvane aging. Qvevri of 265 and 390 L and jars of 15, 26 and 37 L are clean. Allow 26 L of Kisi, 20,000 L of Mtsvane and 44 L of Saperavi.
   - That sequence bottles 107 L, in 7 transfers. Add a clean qvevri of 367 L, and it bottles 122 L, in 9. Is that close enough?
5. **A large cellar waits a minute at a dead end.** With 30 qvevri, 10 jars and 14 wines, three of eight drawn cellars had no sequence. Each took over 10 seconds to say so, and 51 to 63 seconds to offer its remedies. With 20 qvevri, 8 jars and 12 wines, the longest wait was 7 seconds. Does a cellar of that size matter?

## 2027-01-09, second review, at c87788c

**One bug was found in the planner, and one small fault of layout.** No records were lost, and the liters always added up.

### Bugs

1. **With three full qvevri and one spare, the planner misses the plain sequence, and blends or bottles wine instead.**
   - **Input.** The level is 95%, and the sediment is left as offered. Nino (300 L) is full of Kisi, Bebia (500 L) of Mtsvane and Tamada (700 L) of Saperavi, all settling. Babua (800 L) is clean. Find a sequence. Then permit Kisi and Mtsvane as White, and search again.
   - **The right answer,** both times, is to set each wine aside in Babua in turn, wash its qvevri and pour it back. That's 6 transfers and 5 washes, and leaves 285 L, 475 L and 665 L aging apart. SPEC.md has the page find such an order, and README.md says "Keeping wines apart comes before saving pours or washes". The planner gives these very steps if Kisi is unticked for one sequence and ticked for a second.
   - **What it did.** The first search said "No sequence was found", and offered to leave a wine settling or to "Bottle 285 L of Kisi", which is all of it. The second poured all the Kisi and Mtsvane together, as 760 L of White that can never be separated.
   - **How often.** README.md allows that the search can miss a sequence, but for such cellars it nearly always does. Cellars were drawn with each wine filling at least 96% of its own qvevri, a spare one of 1,200 L, three jars and a level of 90%. Of 100 for each number of wines, it found no sequence for 0 with two wines, 86 with three, 97 with four, 99 with five and 100 with six. Every one of those was solved by searching for one wine at a time. With three wines, "Bottle …" named a median of 252 L.
2. **On a phone, a wash button covers the words beside it.** In the sample, 390 pixels wide, rename Nino to "Grandmother’s old qvevri" and press "Age" on Mtsvane. The row should be readable, since the form allows that name. Its words run down the screen one to a line, and the button hides "empty, with". At 320 pixels the form also scrolls sideways. It still works.

### For the owner to decide

These go on from the five above.

6. **A sequence that has to blend may blend far more than it has to.** At 95%, with the blend permitted, Kisi is settling in a qvevri of 900 L (526 L) and Mtsvane in one of 950 L (842 L). Qvevri of 490 and 790 L and a jar of 20 L are clean. The sequence blends just 20 L, in the jar. Add a clean qvevri of 1,300 L, and it blends all 1,300 L, which saves two pours. Should blending fewer liters come before saving pours?
7. **The planner never gathers settling wine to free a vessel.** Kisi is settling in qvevri of 500 L (250 L) and 600 L (260 L), and there's no other. The only remedy is "Bottle 485 L of Kisi", which is all of it. Transfer the first into the second by hand, with 12 L of sediment, and enter 13 L as the estimate. A search then ages all 485 L in the first. Should it offer that, though clear wine goes onto sediment?

### What was tried

The drawn cellars of bug 1 were run in a test. The rest was done on the built page in Chromium, and went right except as said above.

- **Upgrades:** a half-done sequence saved by each of five earlier versions opened unchanged. A tab left open on an earlier version didn't overwrite newer work. The latest of them was checked for a warning, and says that it couldn't save.
- **Interruptions:** the browser killed 0.3 seconds after a change, and a form left open in a second tab, a frozen tab and one reached by Back.
- **Real input:** dragging cards within and between columns, double clicks, a held Enter key, and work or Undo during a preview.
- **The journal and backups:** corrections from a later page and from a search, dates in time zones from −12 to +14, and a backup with a byte order mark and Windows line ends, which was restored, undone and redone.
- **Years of use:** with 120 old wines, 30 blends and 6,000 lines, six cellars got the same summaries and remedies as without them, in at most 2.3 seconds. With 12 qvevri and 24 jars, two dead ends took 18 and 32 seconds, which adds to case 5.
