# Tram Wheel Inspection Sheet

This page turns a fitter's measurements of a tram's wheels into the smallest cuts that restore the worn ones and keep the whole tram matched. It runs in the browser with no server, and keeps its data there.

A tram runs on one to six *bogies*, which are wheel assemblies of two axles each. Axles are numbered from the front, so 3L is the third axle's left wheel. The fitter measures each wheel's diameter, the thickness of its *flange*, which is the lip that guides it along the rail, and the length of its longest *flat*, which is a spot that has been worn flat by sliding.

A lathe cures a thin flange or a flat by cutting the wheel smaller. But the wheels of an axle, a bogie and a tram may only differ by so much, so one cut can force others. The page gives each wheel a target diameter, and lists any axles to replace. No lathe is exact, so a target can have a *window*, which is the range of sizes in which the wheel may finish.

## Take a tram through

The page is written in Stet, whose pages are experimental, and needs Node 22.15 or later. Start it with this command, and open http://127.0.0.1:8080.

    stet run --watch

It begins with four sample trams and with example limits, which these steps use. Before any real work, set the **Depot limits** from your maintenance manual.

1. Choose **Add a tram**. Type `7` as its fleet number, pick "1 bogie, 4 wheels", and choose **Add and inspect**.
2. Type these readings, which are in millimeters. Enter moves to the next box.

   | Wheel | Diameter | Flange | Flat |
   |-|-|-|-|
   | 1L | 620 | 17 | 0 |
   | 1R | 620 | 20 | 0 |
   | 2L | 620 | 20 | 0 |
   | 2R | 620 | 20 | 0 |

3. Choose **See the plan**. It says "Cut 4 wheels", and gives these targets.

   | Wheel | Target | Why |
   |-|-|-|
   | 1L | 610.0 | To restore its flange |
   | 1R | 611.0 | To match 1L, within the axle's 1.0 mm |
   | 2L | 614.0 | To match 1L, within the bogie's 4.0 mm |
   | 2R | 614.0 | To match 1L, within the bogie's 4.0 mm |

   1L's flange is thinner than the limit of 18, so it's restored to 21. Each of those 4 mm costs 2.5 mm of diameter. There are no windows, because the example limits have no lathe tolerance.
4. Type `Ana` as the fitter's name, and choose **Order the work**. The tram reads "Awaiting work", and **Print** gives the order for the lathe.
5. Choose **Measure after the work**, and type the new readings.

   | Wheel | Diameter | Flange | Flat |
   |-|-|-|-|
   | 1L | 610 | 21 | 0 |
   | 1R | 611 | 20 | 0 |
   | 2L | 614 | 20 | 0 |
   | 2R | 614 | 20 | 0 |

6. Choose **See the plan**, which now says "No work needed". Type `Ana` again, and choose **Pass this tram**. The tram reads "Passed".

**History** now has both sheets and a chart of the wear. The tram's menu can reopen the last sheet or change the tram's length, and the fleet's screen can save a backup or restore one. Of the samples, 2041 has a thin flange that forces cuts on six other wheels, and 2057 has a slip to put right.

## The depot's rules

### The plan

- **Limits.** The depot has one set, and the examples apply until it saves its own, even unchanged. The matching limits can't get tighter from axle to bogie to tram. The lathe tolerance is 0 to 5 mm, and at most half the axle's limit. The least cut is 0 to 20 mm. Both are 0 in the examples, and in limits that were saved without them. Changing the limits plans and questions each open sheet afresh.
- **Cut depths.** A flat that's over the limit is cut out completely, as a chord of the tread. A thin flange costs a set amount of diameter for each millimeter that it lacks of the restored thickness. The deeper cut counts.
- **Targets.** A cut wheel's window is its target, plus and minus the tolerance, and a wheel that's left counts at its reading. The whole window restores the wheel and is at or above the scrap size. Every matching limit holds at once, wherever in their windows and ranges the wheels finish. Each wheel is left if it can be, and otherwise gets the largest target that keeps these rules, which is never above its diameter.
- **The least cut.** A cut, which is the diameter less the target, is at least the least cut, and that may force further cuts. Where it would take a window below scrap it gives way just enough, so it never costs an axle.
- **Replacements.** An axle is replaced if the fitter ticks Condemn, if it lacks a serial number that it needs, or if one of its wheels is below the scrap size or has a fault that no window at or above scrap would cure. Matching alone never replaces one. The old wheels get no target.
- **Ranges.** A replacement gets one range of sizes for both wheels, which must also be within the axle's limit of each other. Its top is the largest size, up to new, that matches all the other wheels across their windows. Its bottom is the smallest size, down to scrap, that matches the tops of the other axles' readings, windows and ranges. The totals, the mismatches and the chart go by targets and the tops of ranges.
- **Reasons and advice.** "Why" says when the least cut gave way, and says that it set a target whenever the cut is exactly that. A wheel that only the least cut takes so low is said to match the wheel that first forced its cut. The page suggests replacing an axle if that would spare the other wheels at least 10 mm of cuts in all. While the tolerance is 0, no window is shown, and an unsigned plan with cuts says that it allows nothing for the lathe.

### Readings

- **Measuring.** A wheel is measured once all three of its boxes can be read, and a new sheet's are blank. A sheet has no targets until every wheel is measured and every question is answered.
- **Numbers.** Readings and limits are in tenths of a millimeter, with a point or a comma. "612", "612.", "612.40" and ".5" are read too. A finer number is refused, and never rounded.
- **The sheet before.** Each wheel is compared with the wheel of the same name on the last sheet that wasn't corrected. A correction is compared with the same sheet as the one that it corrects.
- **What's expected.** After a work order, a diameter is expected in the window or range that was signed, and a thin flange is expected to be restored. A flange may be as much thicker as the window's deepest cut could make it, and a replaced wheel's isn't questioned. A flat is expected to be gone only if it was over the order's limit, or its axle was to be replaced. Anything else is expected at its last reading. The hint under each box gives what's expected.
- **Questions.** A reading is questioned in just these cases, by the depot's present limits:
  - A diameter or a flange is above what's expected by more than the gauge error, or below it by more than that plus the wear allowed. A month's wear is allowed for each 30 days begun between the two days of measuring, and always at least one month's.
  - A flat has vanished from a wheel that wasn't to be cut or replaced.
  - A wheel was to be replaced, and its diameter is one that the old wheel could have, by the same allowances.
  - A wheel is larger than new by more than the gauge error. That's the only question on a first visit, or for a wheel that the sheet before lacks.
- **Answers.** The fitter corrects the reading, or chooses "I measured it again". That vouches for one box, and lapses if its number changes. A serial number answers no question.
- **Timing.** A number isn't questioned until the fitter pauses for two seconds or moves on. Its question also waits for a click or a tap on the sheet to finish, so that nothing moves from under it.

### Signing

- **Signatures.** A sheet that has its targets can be signed by giving a name. It's a pass if it needs no work, and otherwise a work order. Its day of measuring is the day that it's first signed, and until then is today. It keeps its readings, ticks, serial numbers, remarks and limits, and lists the questioned readings as measured again.
- **Signed sheets never change,** and none is lost unless its tram is removed or restored over. Each is planned by its own limits, and by the rules that it was signed under. A sheet from before windows and ranges gives one size for a replacement, and the next sheet expects that size.
- **Passing.** A tram reads "Passed" exactly when no sheet is open, its latest signed sheet is a pass, and it has no bogie that was added since. So a tram that needs work passes only on a new sheet or a correction.
- **Corrections.** The latest sheet can be reopened, with its readings, ticks, serial numbers and answers, and signed again with a reason. Discarding it leaves the signed sheet in force. A correction is planned by the present rules and limits, and keeps its day of measuring.
- **Serial numbers.** An order to replace an axle, for whatever cause, stands until a later sheet has that axle, through any sheets and corrections that lack it. That sheet has a box for the new axle's serial number, as does any correction of it, but a correction of the order itself doesn't. While the box is blank the axle counts as condemned, and the plan says why. The new axle can itself be condemned.
- **Settled orders.** The last sheet that had an axle says whether it's to be replaced, even if it was then corrected by one without that axle. So a number that was signed isn't asked for again, and a pass that an earlier release signed without one ends the order, unless it's corrected. Only replacements stand in this way, and cuts don't.
- **Reminders.** An open sheet reminds the fitter of the sheet before's work order, and of each older order that stands for an axle on the tram.
- **History.** A corrected sheet stays in History, but no longer counts for the tram's status or its wear chart. Its correction shows the day of measuring, and who corrected it, when and why. History, the chart and the fleet's cards go by days of measuring. The chart has a line for each bogie that any sheet measured, with a gap where a sheet lacks it.

### A tram's length

- **Changing the length.** Bogies can be added or taken off at the rear at any time, and discarding a sheet doesn't undo that. An open sheet, even a reopened one, always has the present length. It keeps its remarks and all that's entered for the bogies that remain. An added bogie's boxes are blank, and what was entered for one that goes doesn't come back. A shortened tram stays passed and can still be corrected, and a work order stands at any length.
- **Added bogies.** A pass never covers a bogie that's added after it was signed, even one that was taken off and put back, since it may be another one. If that pass is the latest sheet, the tram reads "Not inspected". No correction can be signed while the tram has a bogie that was added since the sheet was first signed, because that would backdate the bogie's readings.

### What the page shows

- **Cautions.** A plan says if it's unsigned, superseded, reopened or corrected. The latest signed sheet says if a later one is open, and if the tram has another length. Any pass says if the tram has a bogie that it doesn't cover, and a card never draws such a bogie as sound before it's measured. A correction that would be refused has no form to sign, and says from the start that a new inspection is needed. The question about reopening says that too, or names any bogies that the correction would leave out.
- **Marks.** A plan says "Example limits" if it's by those, and a signed one says so for good. That includes the samples' own sheets, but not sheets from before the mark existed. A sample tram's sheets also say "Sample tram".
- **Paper and phones.** A printed work order has the tram, the signature, any serial numbers, every target and window, the lathe's two limits, and the axles to replace with their ranges. It fits the width of A4. The cautions and marks are at the top, and again with the table of targets, which fits one A4 or Letter page. On a phone, each wheel's entry begins with its target and window, and twelve of them take less than two screens.

### Keeping the data

- **Asking first.** The page asks before it discards or reopens a sheet, takes off bogies, which it names, removes a tram or restores over one. If any of the trams has changed since it asked, a yes changes nothing, not even the limits, and the page says so.
- **Backups.** A backup has the limits only if they've been set. If it leaves out limits or a tram that can't be read, the page says so, and the file's name ends in "incomplete". A restore doesn't merge. It replaces the limits and the trams that are in the backup, and leaves other trams alone. It first names each tram that would lose a signed sheet, even a corrected one.
- **A full device.** The page says so until a save succeeds, and what was saved before isn't harmed. Changes to trams stay on the page, go in a backup, and are saved with the next change that has room. Limits have to be saved again, but apply meanwhile as the depot's own. If another tab saves a tram first, the tab with unsaved changes stops until it's reloaded, and offers only a backup.
- **Damaged data.** Saved trams, limits and backups are checked as they're read. They're refused if a reading is out of range, the limits contradict each other, a sheet doesn't have one to six whole bogies, an open sheet doesn't have its tram's length, a sheet from before windows has a tolerance or a least cut, a lengthening follows a sheet that isn't there, or a correction has changed its day of measuring. The page reports limits that can't be read, and signs no sheet meanwhile. It reports a tram that can't be read and offers to remove it, and until then no new tram can take its number. If the browser refuses to read the trams at all, the page says so in place of its screens, and writes none.

## What's proved, and what's only tested

These are proved for all readings and limits that the page accepts. The names in bold are those of the rules above.

- Each new plan keeps **Cut depths**, **Targets**, **The least cut**, **Replacements** and **Ranges**, and its totals and widest mismatches are right. The cuts are the smallest: with the same axles replaced, no other targets that keep those rules leave any wheel larger. With both of the lathe's limits at 0, the answers are those from before windows.
- **Measuring** holds. Of **Numbers**, it's proved that one in range is read correctly if it's typed like 612.4, and that a blank or a stray character is refused. Other spellings are only tested.
- Readings are questioned just as **The sheet before**, **What's expected**, **Questions** and **Answers** say. The hints are only tested.
- So long as the saved limits can be read, a sheet can be signed exactly when **Signatures**, **Corrections** and **Added bogies** allow, and it records what they say. That the remarks and the list of readings measured again then reach the tram's history is only tested. Reopening brings back what was signed for the bogies that remain.
- **Signed sheets never change**, and only a signature adds one. It's only tested that what was saved in January 2027 still loads, with the rules, targets and verdicts that were signed.
- **Passing** holds, so a tram with an unmeasured wheel can't be passed. On a pass, no axle is condemned, and every wheel is sound and matched by that sheet's limits. No sheet is signed as a pass without the numbers that **Serial numbers** and **Settled orders** ask for.
- **Changing the length** keeps just what it says of an open sheet, and ends no work order. No earlier pass covers an added bogie.
- The functions in depot.stet that do the things under **Asking first** are called only after a yes about that tram. This rests on Stet's experimental model of pages, and wouldn't notice another function there removing or overwriting a tram. It's only tested that the tram hasn't changed since, and that adding a tram overwrites none.
- Planning and signing never crash, and planning always ends. The other proofs say nothing of a step that crashes.

The proofs are about the rules and not the screens. They know a wheel or an axle only by its name, and an added bogie only from a change of length.

Every other rule is only tested. So are saving, use from two tabs, all that's drawn or worded, and that the screens pass on what the fitter does with the right tram, day and limits. Clicks, taps and paper are tested only in Chromium, whose print styles don't show where pages break.

## Known limits

- **Don't go back to an earlier release.** One that doesn't record added bogies would pass a bogie that was put back, and forget that it was in any tram that it saved. One from before changes of length can't read a tram whose signed sheets have another length, or a backup that has one, and offers to remove that sound tram. One from before windows would show newer orders with the wrong targets, and drop their rules and the lathe's limits from any tram that it saved. One from before corrections would drop their reasons, the serial numbers and the marks too.
- The page knows of an added bogie only from a change of length. It misses one that's swapped without that, or that was put back under an earlier release with no sheet signed between. Restoring an older backup forgets one too.
- A length that was wrong all along looks like an added bogie, so it needs a new inspection and not a correction.
- An order that stands for a returned axle may say on its own page only that a later sheet has taken its place.
- A shortened tram's card can ask for work on an axle that has gone.
- A pass outlasts the limits. The tram still reads "Passed" if the scrap size is then raised above its wheels.
- A sheet that's left open gets a later day of measuring, so its questions about wear can lapse.
- A sheet that's signed while the device's date is too early keeps that date, even when it's corrected, and lets the next sheet pass off too much as wear.
- A flat that grows is never questioned, so 200 for 20.0 can order cuts on every wheel.
- A first visit's slip, such as 602 for 620 or a flange of 47 for 17, isn't questioned either.
- Tabbing past a questioned wheel's last box lands on "I measured it again", where Enter vouches for the reading. Using Enter throughout avoids that.
- A signature is just a typed name. Any serial number is trusted, even "-" or that of the axle that was ordered off.
- A correction of a work order can stand in for the sheet after the work. It can pass the tram with new numbers typed over the old, and no serial number.
- The Readings tab shows targets without the marks "Sample tram" and "Example limits", on paper too.
- A correction's reason and the fitter's name are forgotten on a look back at Readings.
- When History is sorted by "Measured", nothing shows which of one day's sheets was the later.
- A restore can undo an open sheet's Condemn and loosen the limits, even ones that another tab has just saved, and its question names neither loss.
- A backup that passes its checks is trusted. If it gives only some of the limits, the rest become the examples, with no word of that.
- If two tabs change one tram at the same instant, the later save wins, and neither says so. That can lose a reading or a signature, and so can a full device.
- A tram that can't be read may be damaged in another way while the page asks about removing it, and the page won't notice.
- The page can't be used in a browser that lets a site store nothing.

## The code

    stet test --scripts   # also needs Python 3.10 or later, and Chromium
    stet prove
    stet release          # writes site/dist, for a host that answers unknown paths with index.html

In site/src, rules/ has the rules and their claims, with no vars or views, and plan.stet is the place to start. There, tram.stet has all that changes a tram, and tram/ has all that looks back through its signed sheets. depot.stet has the saved state, and views/ has the screens. The tests share their steps in rules/surveys.tests, rules/sheets.tests and views/fitter.tests, and app.tests follows the example above. test/ has a script for a refused read, which is the one fault that a page test can't cause.

A signed sheet doesn't store its targets. Its plan is worked out again from its readings and limits, so a change to the planning rules would change old sheets too. Two checks would then fail, and neither should be edited to match. rules/as_signed.stet and rules/as_signed_with_windows.stet record the rules that sheets were signed under, and golden/ has data as the page saved it, which depot.tests loads. Each sheet saves which rules those were, so to change them, add a case to `Rules` in plan.stet.

The page uses Stet's look, data table, tabs, dialogs, menus, toasts, file button and icons. It leaves out the data table's editable grid, because each reading needs a box that's always open, with its last value and any question beneath it. The fleet is cards and not a table, so that each tram has room for its drawing.
