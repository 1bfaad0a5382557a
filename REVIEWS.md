# Reviews

## 9 January 2027, of dac88a9

I found two bugs, both in the screens, and no wrong target, range or verdict.

### What I tried

All of it was on the built page in Chromium, with real mouse, touch and text input.

- 400 random signed sheets of one to six bogies, with odd limits and wheels near the scrap size and near new. Every target, window, range and total agreed with a separate brute-force planner.
- Odd numbers, Unicode blanks as a name and a serial number, odd text in remarks, double clicks, sorting the targets, and time zones of +14 and -11.
- Changes of length around passes, orders, corrections and serial numbers, and going Back while a question shows.
- Two tabs, with one frozen or brought back by Back, and a full device.
- Backups that were cut short, doubled, empty or restored twice. One of 500 six-bogie trams with 120 sheets each (98 MB) restores in 11 s and loads in 4 s.
- A six-bogie order printed to an A4 PDF, and the form on a phone.

### Bugs, worst first

Both start with a new tram and the example limits. Flanges are 20 and flats 0.

**1. A click on Condemn is lost just after typing a reading that gets questioned.**

- Input: on one bogie, pass 620 all round. Start an inspection, and enter 620 all round. Change 1R's diameter to 617, and without pressing Enter, click axle 2's Condemn within two seconds.
- Right: axle 2 is ticked. README.md says to tick Condemn to replace an axle whatever it measures, and no reading shows a cracked axle.
- Seen: the question about 1R appears, the box moves down, and it stays unticked. With 1R then put right to 619.7, the plan says "No work needed" and offers "Pass this tram". A tap at a phone's width is lost too. The same click works after typing 619, which isn't questioned, or after waiting 2.5 s. It takes a real press and release at one spot, and I held mine for 80 ms.

**2. The latest signed sheet doesn't say that the tram has another length while a later sheet is open.** This one is small, since the sheet does carry another caution.

- Input: on two bogies, enter 620 all round, condemn axle 1 and sign the order. Choose "Measure after the work", and change the length to one bogie. Open the order from History, and print it. Going from one bogie to two does the same.
- Right: it says "It's for 2 bogies, and the tram now has 1", as it does with no sheet open. README.md has "The latest signed sheet says if the tram's length is no longer its own, on paper too", with no exception.
- Seen: the top and the table of targets say only "Sheet 1 of 1. A later one is open."

### For the owner to decide

These follow from rules or gaps that README.md names. I saw each one, and each could hurt a user.

1. **A bogie that nobody measured can be "Passed".** Pass two bogies, take one off, and add one. The tram reads "Passed" with no caution, though the new bogie may be another one. SPEC.md says that a tram with an unmeasured wheel can't be passed. Should taking a bogie off end its pass?
2. **A condemned axle can come back with no serial number.** On two bogies, condemn axle 4 and sign the order. Take off bogie 2, pass the tram, and put the bogie back. The next sheet has no reminder, question or box for a number, and passes with the old readings. Taking the bogie off, reopening the order and putting it back does the same, as a correction, though nobody unticked Condemn.
3. **A sheet that's left open gets a later day of measuring, and its questions lapse.** Pass 620 all round, and enter 615 all round that day. All four are questioned. After 100 days none is, the sheet passes with nothing measured again, and the card says "Last measured" on the day of signing.
4. **A correction backdates an added bogie.** Pass one bogie on 9 January. On 19 April add a second, reopen the sheet, measure the new wheels and sign. The pass says that all eight were "Measured on Jan 9".
5. **A pass outlasts the limits.** Pass 620 all round, and raise the scrap size to 625. The card still says "Passed" and "No work needed".
6. **A shortened tram's card can ask for work on what's gone.** In case 2, the card of the one-bogie tram says "Replace axle 4", with no word of the change of length.
7. **Two tabs can lose a signature silently.** When one tab signed an order and another typed in the same sheet up to 20 ms later, both ended with the sheet open, and neither said so. At 100 ms the order was kept, so one person is unlikely to meet this.
8. **The release before changes of length offers to remove a sound tram.** It reports a tram that's longer than its signed sheet as unreadable, beside a Remove button.
9. **Two kinds of trust.** A serial number of "-" passes an axle that was ordered replaced. And a hand-written backup that gives only some of the limits is offered for restoring like any other, with no word that the rest will be the examples.

## 9 January 2027, a second review, of c78c1b8

I found no new bug. The code hasn't changed since the review above, so its two bugs and nine questions stand, and I looked elsewhere.

### What I tried

All of it was on the built page in Chromium.

- The "Why" of 7,064 wheels on 500 random signed sheets, with odd limits. The wheel to match, the limit, and what's said of the least cut and the scrap size all agreed with the targets.
- 1,111 random steps on one tram from two tabs: readings, ticks, serial numbers, signing, reopening, discarding, and changes of length and limits. After each, a tab's text, boxes and drawings were the same as on a fresh load, and nothing crashed.
- Typing with no pause between keys, as a gauge would, on a slowed processor, on two trams in two tabs at once, and while another tab loads. Also editing mid-number, and a Japanese input method. No key was lost.
- Killing the browser just after signing and saving limits, which both survived. Clearing the site's data while the page is open.
- A double click and a double tap on "I measured it again", with a second question moving under the pointer, and a double click on "Keep axle". Each acted once.
- The limits form's refusals and its question before leaving, bad addresses, and jumping between trams with Back.
- A History of 32 sheets, printing from dark mode, a screen 320 pixels wide, and German, Arabic, Thai and Persian browsers.
- 300 six-bogie trams with 120 sheets each. A key takes about 8 ms, and the 55 MB backup is saved in 2 s.

### For the owner to decide

I saw each of these, and README.md rules none of them out. They start with a new tram and the example limits. Flanges are 20 and flats 0 unless given.

1. **A condemned axle can pass under its own serial number.** On one bogie at 620, condemn axle 1 and sign. Measure again with the number S1 and that axle at 623, condemn it again and sign. Then give S1 once more, with 620 all round. The tram passes with no question, and says "Axle 1 is new, with serial number S1". Should the number of the axle that was ordered off be refused?
2. **A flat that grows is never questioned.** Pass three bogies at 620. On the next sheet type 200 for 1L's flat of 20.0. A tram that needs no work gets cuts on all twelve wheels, 293.4 mm in all, with no question.
3. **Nor is a slip on a first visit.** On three bogies at 620, typing 602 for 1L cuts the other eleven wheels by 93.0 mm in all. On one bogie, typing 47 for a thin flange of 17 gives "No work needed", though a restored flange is 21. Should a reading be questioned when it's far from its neighbors, or from the restored flange?
4. **One sheet signed on a wrong clock switches off the next one's questions about wear.** Pass 631 all round. With the device's date at 1 January 2020, pass it again, and the page doesn't remark that this is before the sheet before. With the date put right, a correction still says "Measured on Jan 1, 2020". On the next sheet 613 for 631 isn't questioned, and the plan cuts 45.0 mm from three good wheels.
5. **A restore can undo a Condemn and loosen the limits, and names neither.** Have a backup of a passed tram, with a scrap size of 580. Start a sheet on that tram, and condemn an axle. Restoring says only "It replaces the limits, and 1 of the trams here with all their sheets", and the tram then reads "Passed". A scrap size of 600 goes back to 580, even if another tab saved it while the question was showing.
6. **Readings shows targets without the two marks.** Sample tram 2041's Readings tab says "Cut to 596.9" and so on, on the screen and on paper, with neither "Sample tram" nor "Example limits". A depot's own tram lacks "Example limits" there too. Does that count as an unsigned plan?
7. **A correction can stand in for the sheet after the work.** Enter 579, 579, 582, 582, and sign the order to replace axle 1. Reopen it, type 585 for that axle, and give the reason "Work done". The tram passes with no question or serial number, and axle 2 isn't measured again.
8. **Tab and then Enter can vouch for a reading by accident.** Pass 620 all round. On the next sheet, type 615, Tab, 20, Tab, 0, Tab, 620, Enter. The third Tab lands on "I measured it again", so the 620 goes nowhere, and the 615 is marked as rechecked. Using Enter throughout avoids it.
9. **Two small ones.** Pass a tram and order work on the same day, and sort History by "Measured", latest first: the pass is on top, and no column shows which was later. And a correction's reason and the fitter's name are forgotten on a look back at Readings, though the remarks are kept.
