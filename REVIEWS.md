# Reviews

## 2027-01-09, at 842e95d

**No bug was found.** Five cases at the gaps that README.md names could hurt a user, and are listed below for the owner.

### What was tried

- **The built page, in Chromium:** 3,000 random harvests, moves, losses, corrections, washes, blends, steps and Undos. After each, the liters added up and matched the journal, old lines were unchanged, no vessel was overfilled or filled while unwashed, every blend was permitted, and no loss had given back too much.
- **Odd use:** entries such as "2,5", "1.000" and "1e2" in a Georgian and a German browser, Georgian names and markup in a reason on a phone's screen, full storage, and a backup that was cut short or edited.
- **The planner:** 4,000 drawn cellars with blends of blends, each taken through losses, corrections, searches, remedies and steps. Nothing crashed, every remedy led to a sequence, and every book could be saved and read back. In 3,000 more, no sequence made a blend that the planner could do without.
- **Size:** 120 searches with 12 qvevri, 8 jars, 6 wines and up to 15 blends took at most 3.6 seconds each.

### For the owner to decide

1. **A small loss makes the planner throw out clear wine.** An estimate of sediment goes back to 5% whenever its vessel's liters change, and nothing says that it has.
   - A 500 L qvevri has 500 L of Kisi settling, and a 900 L one is clean. Find a sequence, and mark its first step as done, which sets 475 L aside and takes out 25 L of sediment. Record a loss of 10 L from the 900 L qvevri, search again, and choose "Settle for 85% full". The sequence takes another 23 L of "sediment" from wine that's already clear.
   - A typed estimate goes the same way. In the sample, record a loss of 20 L from Bebia, enter 120 L as its sediment, and correct the loss to 2 L. The estimate is now 40 L.
   - Should an estimate outlast a loss and its correction?
2. **A correction can put wine in a vessel that's really empty, with no warning.** In the sample, record a loss of 200 L from Giorgi, settle the other 70 L into Patara, and wash Giorgi. Correct the loss to 20 L. Giorgi now has 180 L of Tavkveri fermenting, though that wine has left it. Should the form warn of this, or ask where the wine is now?
3. **Ordinary work can block a correction, and the ledger then keeps the wrong loss.** Should the liters be allowed to go somewhere else?
   - In the sample, find a sequence and mark all its steps as done. Correcting the 22 L loss to 2 L is refused with "Alazani has room for only 18 L."
   - Record a loss of 200 L of Kisi, blend Mtsvane into that vessel, and withdraw the permission. Correcting the loss is refused with "… has a different wine, and that blend isn't permitted", though the Kisi that's to go back is already in that blend.
4. **The planner sometimes bottles more than it has to.** In at least 6 of 2,833 drawn dead ends with up to 10 vessels, it could have bottled less than "Bottle …" named. A spare vessel can also make a sequence worse.
   - At 95%, Kisi is settling in qvevri of 534 L (495 L) and 226 L (197 L), and Saperavi in one of 716 L (667 L). One of 412 L has 329 L of Mtsvane aging. Qvevri of 265 and 390 L and jars of 15, 26 and 37 L are clean. Allow 26 L of Kisi, 20,000 L of Mtsvane and 44 L of Saperavi.
   - That sequence bottles 107 L, in 7 transfers. Add a clean qvevri of 367 L, and it bottles 122 L, in 9. Is that close enough?
5. **A large cellar waits a minute at a dead end.** With 30 qvevri, 10 jars and 14 wines, three of eight drawn cellars had no sequence. Each took over 10 seconds to say so, and 51 to 63 seconds to offer its remedies. With 20 qvevri, 8 jars and 12 wines, the longest wait was 7 seconds. Does a cellar of that size matter?
