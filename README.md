# Tram Wheel Inspection Sheet

A depot inspection form that turns wheel measurements into the smallest cuts that restore worn wheels while keeping the whole tram matched. It runs in the browser with no server, and keeps its data there. It's written in Stet, whose pages are experimental.

    stet run --watch      # serves it at http://127.0.0.1:8080
    stet test --scripts   # needs Node 22.15 or later, Python 3.10 or later, and Chromium
    stet prove
    stet release          # writes site/dist, for a host that answers unknown paths with index.html

## Using it

1. Set the **Depot limits** from your maintenance manual. The page starts with made-up examples.
2. Pick a tram or add one. Of the samples, 2041 shows one thin flange forcing cuts on six other wheels, and 2057 has a slip to put right.
3. Under **Readings**, enter each wheel's diameter, flange thickness and longest flat. Correct any reading that's questioned, or say that you measured it again. Tick Condemn to replace an axle whatever it measures. If an axle was ordered replaced, give the new one's serial number.
4. **Plan** gives each wheel's target, its window and the reason for it, and the axles to replace, each with the range of sizes that would do. Sign it as a pass or a work order, and print it.

**History** has a tram's signed sheets and a chart of its wear. A tram's menu can change its length. The fleet's screen can save a backup and restore one.

## The depot's rules

The brief is silent on these, and the owner has settled them.

- **Cut depths.** A flat that's over the limit is cut out completely, as a chord of the tread. A thin flange costs a set amount of diameter for each millimeter that it lacks of the restored thickness. The deeper cut counts.
- **The lathe's limits.** "Lathe tolerance", 0 to 5 mm, is how far either side of its target a cut wheel may finish. It can't be more than half the axle's limit. "Least cut" is 0 to 20 mm. Both are 0 in the examples, and in limits that were saved without them. While the tolerance is 0, an unsigned plan with cuts says that it allows nothing for the lathe.
- **Windows.** A cut wheel's window is its target, plus and minus the tolerance, and a wheel that's left counts at its reading. The whole window restores the wheel and is at or above the scrap size, and every matching limit holds wherever in their windows the wheels finish. Each wheel is left if it can be, and otherwise gets the largest target that keeps these rules. A window of no width isn't shown.
- **The least cut.** A cut, which is the diameter less the target, is at least the least cut, and that may force further cuts. Where it would take a window below scrap it gives way just enough, so it never costs an axle. "Why" says when it set a target or gave way.
- **Replacements.** An axle is replaced if it's condemned, or one of its wheels is below the scrap size or has a fault that no window at or above scrap would cure. Matching alone never replaces one. The old wheels get no target.
- **Ranges.** A replacement gets one range for both wheels, which must also be within the axle's limit of each other. Its top is the largest size, up to new, that matches all the other wheels across their windows. Its bottom is the smallest size, down to scrap, that matches the tops of the other axles' readings, windows and ranges. The totals, the mismatches and the chart go by targets and the tops of ranges.
- **The next sheet** hints at the window or range that was signed. A diameter may be above its top by the gauge error, and below its bottom by that plus the wear allowed. A flange may be as much thicker as the window's deepest cut could make it.
- **A tram that needs work passes only on a new sheet or a correction.** Its sheet is a work order, and the next one reminds the fitter of it.
- **Corrections.** The latest sheet can be reopened, and signed again with a reason. The earlier sheet stays in History, whole, and says that it was corrected. It no longer counts for the tram's status, the questions or the wear chart. A correction is planned by the present rules and the depot's present limits, and keeps its day of measuring, which is the day of the first signature. It shows that day, and who corrected it, when and why. The wear allowance, the chart, History and the fleet's cards go by days of measuring.
- **Serial numbers.** Each axle that the sheet before ordered replaced, for whatever cause, gets a box for the new axle's serial number. While that's blank the axle counts as condemned, on a correction too, and the plan says why. The signed sheet shows the number, and reopening keeps it. The new axle can itself be condemned. A number answers no question about a reading.
- **An order to replace an axle stands** through any sheets and corrections that lack that axle. No number is asked for while the axle is off the tram. Once it's back, the sheet has a reminder of the order and a box for the number.
- **Limits.** The depot has one set, and they can't get tighter from axle to bogie to tram. The examples apply until it saves its own, even unchanged. A tram has one to six bogies (wheel assemblies), each with two axles.
- **A tram's length** can be changed at any time. Bogies are added or taken off at the rear, and the page names any that would go and asks first. An open sheet keeps its remarks and all that's entered for the wheels and axles that remain. Added boxes are blank, and what was entered for a bogie that goes doesn't come back. Signed sheets keep the wheels that they had.
- **No correction can be signed while the tram has a bogie that was added since the sheet was first signed,** before or after reopening, even if it was taken off and put back. The correction would backdate that bogie's readings. The page can't tell this from a length that was wrong all along, so it refuses both, says why, and says that a new inspection is needed. A shortened tram can still be corrected.
- **The latest signed sheet says if the tram's length isn't its own,** on paper too, and also while it's reopened or a later one is open.
- **A pass never covers a bogie that's added after it was signed,** whatever its name, since it may be another one. While the tram has such a bogie, that pass says so, on paper too, and can't make the tram read "Passed". If it's the latest sheet, the tram reads "Not inspected". Earlier releases didn't record this, so a bogie that was taken off and put back under one of them, with no sheet signed between, can't be told apart from one that stayed.
- **Hints and questions go by names.** A wheel that the sheet before doesn't have is hinted at and questioned as on a first visit.
- **Marks.** A sheet that's signed by the example limits says "Example limits", for good. So do the samples' own sheets, and an unsigned plan while the examples apply. Sheets from before the mark existed don't get it. A sample tram's sheets say "Sample tram".
- **A yes is for the tram as it was.** If a tram has changed since the page asked to discard, reopen, shorten, remove or restore over it, a yes changes nothing, and the page says so. If the question was about several trams, none of them is touched, and nor are the limits.
- **A restore doesn't merge.** A tram in the backup replaces the one here, after a warning if signed sheets would go. Corrected sheets count for that too.
- **Signed sheets needn't store their targets.** They keep their readings, their limits and which rules they were signed under, and the plan is worked out again from those. A sheet from before windows and ranges has neither. It gives one size for a replacement, and the next sheet expects that size.

The owner hasn't been asked about these, which follow a change of length.

- **A shortened tram stays passed,** and a work order stands at any length.
- **A reopened sheet has the tram's present length,** just as if the length were changed after reopening. The question says so first, and the earlier sheet stays whole in History.
- **The last sheet that had an axle says whether it's to be replaced,** even if it was then corrected by one without that axle. So a serial number that was signed isn't asked for again, and a pass that an earlier release signed without one ends the order, unless it's corrected. Only replacements stand in this way, and cuts don't.
- **Discarding a sheet doesn't undo a change of length.**
- **The wear chart** has a line for each bogie that any sheet measured, with a gap where a sheet lacks it.

## What's proved

These hold for all readings and limits that the page accepts. They share four gaps.

- They're about the rules in site/src/rules. That the screens pass on what the fitter does, with the right tram, day and limits, and show the answers, is only tested.
- They don't cover saving. A full device, or two tabs that change a tram at the same instant, can still lose a reading or a signed sheet.
- They know a wheel or an axle only by its name, like 3L or axle 4. They know that a bogie was added only from a change of length, so not if it was swapped without one, or if a restore has brought back the tram as it was before.
- Planning and signing are proved never to crash, and planning always ends. The other proofs say nothing of a step that crashes.

**The plan**

- The targets satisfy the axle, bogie and tram limits at once, counting any replacements.
- If the wheels finish anywhere in their windows and ranges, with each new axle's two within its limit, the tram is matched, each fault is cut out, and no wheel is below scrap.
- No wheel's target exceeds its present diameter, and none is below the scrap size.
- Every faulty wheel that stays is cut enough to restore it, as "Cut depths" says.
- Each cut is at least the least cut, unless its window's bottom is right at the scrap size.
- The cuts are the smallest. With the same axles replaced, no other targets that keep these rules leave any wheel larger, or the top of any range.
- A window is its target plus and minus the tolerance. A range is never empty or above new, and its bottom is the smallest size, down to scrap, that matches the other axles' tops.
- With both of the lathe's limits at 0, every job, target and verdict is what the first rules gave, which had no windows or ranges.
- An axle is replaced in just these cases:
  - The fitter condemns it.
  - The sheet before ordered it replaced, or an older one did and every sheet since has lacked it, and no serial number is given.
  - One of its wheels is below the scrap size, or has a fault that no window at or above scrap would cure.
- The list of axles to replace has each of those once, and no other. Both wheels of a new axle have the same largest size.
- Each cut is the wheel's diameter less its target. The total, the number of wheels to cut and the widest mismatches are right.

**Readings and questions**

- A wheel is measured exactly when all three of its boxes can be read. A box can't be read if it's blank, or has anything but digits, points and commas, apart from spaces at either end. A number that's in range is read correctly if it's typed as the page shows it, like 612.4. Other spellings, like 612 and 612,4, are only tested.
- A reading is questioned in just these cases, by the depot's present limits:
  - A diameter or a flange has grown by more than the gauge error, or shrunk by more than that plus the wear allowed for each 30 days begun. At least one month's wear is allowed.
  - A flat has vanished from a wheel that wasn't to be cut or replaced.
  - A wheel was to be replaced, and its diameter is one that the old wheel could have, by the same allowances.
  - A wheel is larger than new by more than the gauge error. On a first visit, or for a wheel that the sheet before doesn't have, that's the only question.
- Readings are compared with the last sheet that wasn't corrected. A reopened sheet isn't compared with itself, or with one that it corrected.
- Wear is allowed for the time between the two days of measuring. That's the day a sheet is first signed, or today if it never has been, however long ago its readings were typed.
- After a work order, readings are compared with what the work should have left: a diameter in the window or range that was signed, and a flange that's restored, and may be as much thicker as the window's deepest cut could make it. A replaced wheel's flange isn't questioned. A diameter that's in its window is never said to have grown or shrunk.
- A flat is expected to be gone only if it was over the order's limit, or its axle was to be replaced. Otherwise its last reading is expected. The hints under the boxes are only tested.
- "I measured it again" vouches for one box, and lapses if its number changes.
- An open sheet has targets exactly when every wheel is measured and every question answered.

**Signing**

- So long as the saved limits can be read, a sheet can be signed exactly when every wheel is measured, every questioned reading has been measured again, and a name is given. A correction also needs a reason that isn't blank, and a tram with no bogie that was added since the sheet was first signed.
- A signed sheet has the readings, ticks and serial numbers that were written, the fitter's name and the depot's limits. If the depot has none, it has the examples and records that.
- Signing copies the remarks, and lists as measured again just the readings that were questioned. That those two then reach the tram's history is only tested.
- A new sheet's day of measuring is the day that it's signed. A correction keeps the first signature's, and records its own day and reason.
- A tram is passed exactly when it has no open sheet, and its latest signed sheet is a pass that has every wheel that the tram now has, with no bogie on the tram that was added since. On a pass, no axle is condemned, and all the wheels are sound and matched by the limits that it was signed under, which may not be today's.
- No sheet is signed as a pass while the tram has an axle that was ordered replaced, with no serial number. That goes for the sheet before's order, and for any older one, corrected or not, if every sheet since has lacked the axle. A correction of the order itself asks for no number, and can only have the axle if its bogie has stayed on. An axle that's off the tram needs none. Passes from earlier releases still stand.
- A new sheet has no readings or serial numbers. A reopened one has the readings, ticks and serial numbers that were signed for the wheels and axles that the tram still has, and vouches only for the readings that were listed as measured again. Any other boxes are blank.
- Short of removing a tram or restoring over it, no signed sheet is lost or altered, and only a signature adds one. So discarding a reopened sheet leaves the signed one standing, whatever was typed meanwhile.
- A signed sheet's jobs, targets, windows, ranges and verdict are those that the rules it was signed under give for its readings and limits. Under the first rules, a replacement has one size. Each new sheet and correction is signed under the present ones. That a sheet from an earlier release loads with the first rules is only tested.
- The page gets a yes about a tram before it discards or reopens that tram's sheet, takes a bogie off it, removes it or restores over it. This rests on Stet's experimental model of pages. It covers the functions in depot.stet that do those things today, and wouldn't notice any other one there removing or overwriting a tram. So it's only tested that adding a tram overwrites none. What the question says, and that the tram hasn't changed since, are only tested too.

**Changing the length**

- An open sheet keeps its remarks, and every reading, recheck, tick and serial number of the wheels and axles that remain. It keeps nothing of a bogie that goes, and an added one has nothing entered.
- No signed sheet changes, and a work order stands. Choosing the present length changes nothing.
- Adding a bogie never leaves a tram passed, and no sheet that was signed before ever covers that bogie. Each still covers the bogies that have stayed, and a new one covers them all.
- An open sheet always has the tram's present length, and is signed with it.

## What's only tested

Everything that's drawn or worded is only tested: the tables, charts, reasons and advice. So are saving, the limits form, use from two tabs, and these rules.

- Readings and limits are in tenths of a millimeter, with a point or a comma. "612", "612.", "612.40" and ".5" are read too. A finer number is refused, and never rounded.
- A number isn't questioned until the fitter pauses or moves on. Its question waits for a click or a tap on the sheet to finish, so that nothing moves from under it.
- Changing the limits replans open sheets and questions them afresh, and leaves signed ones as they were.
- Each order that stands has its own reminder. A correction that would be refused says why from the start, and has no form to sign. A card never draws an added bogie as sound before it's measured.
- A wheel that only the least cut takes so low is said to match the wheel that first forced its cut. The least cut is said to set a target whenever the cut is exactly that.
- On a phone, each wheel's entry in the plan begins with its target and window, and twelve of them take less than two screens.
- The page suggests replacing an axle if that would spare the other wheels at least 10 mm of cuts in all.
- A printed work order has the tram, the signature, every target and window, the lathe's two limits and the axles to replace with their ranges, and fits the width of A4. A plan that's unsigned, superseded, reopened or corrected says so, and so does the latest signed sheet while a later one is open or the tram has another length, and any pass while the tram has a bogie that was added since. Those cautions and the two marks are at the top, and again with the table of targets. That's tested with Chromium's print styles, which don't show where pages break. The longest tram's table, with its cautions, is short enough for one A4 or Letter page.
- A backup has the limits only if they've been set. If it leaves out limits or a tram that can't be read, the page says so, and the file's name ends in "incomplete".
- Restoring a backup replaces the limits and the trams that are in it, and leaves other trams alone. It first names each tram that would lose a signed sheet.
- Trams, limits and a backup that were saved in January 2027 still load, and show the targets and verdicts that were signed. Don't go back to an earlier release. Any of them would pass a bogie that was put back, and forget that it was in any tram that it saved. One from before changes of length can't read a tram whose signed sheets have another length, or a backup that has one. One from before windows would show newer orders with the wrong targets, and drop their rules and the lathe's limits from any tram that it saved. One from before corrections would drop their reasons, the serial numbers and the marks too.
- If the device is full, the page says so until a save succeeds, and what was saved before isn't harmed. Changes to trams stay on the page, go in a backup, and are saved with the next change that has room. Limits have to be saved again, but apply meanwhile as the depot's own, with no "Example limits" mark. If another tab saves a tram first, the tab with unsaved changes stops until it's reloaded, and offers only a backup.
- While the saved limits can't be read, the page says so, and no sheet can be signed.
- If the browser refuses to read the saved trams, the page says so in place of its screens, and writes none. So it can't be used where a site may store nothing.
- A saved tram that can't be read is reported, and a new tram can't take its number until it's removed. The report offers to remove it, and asks first. The page notices if it's mended or removed meanwhile, but not if it's only damaged in another way.

## What's checked at run time

A saved tram, the saved limits and a backup are checked as they're read, and refused if a reading is out of range, the limits contradict each other, a sheet doesn't have one to six whole bogies, an open sheet doesn't have its tram's length, a sheet under the first rules has a tolerance or a least cut, a lengthening is recorded after a sheet that isn't there, or a correction has changed its day of measuring. Beyond that a backup is trusted, a set of limits that lacks one gets the example's value for it, and a signature is just a typed name. If two tabs change one tram at the same instant, the later save wins.

## The code

In site/src, rules/ has the rules and their claims, with no vars or views, and plan.stet is the place to start. depot.stet has the saved state, and views/ has the screens. test/ has a script for the one fault that a page test can't cause, a refused read.

A signed sheet stores its readings and limits, and its plan is worked out again from those, so a change to the planning rules would change old sheets too. Two checks would then fail, and neither should be edited to match: rules/as_signed.stet and rules/as_signed_with_windows.stet are records of the rules that sheets were signed under, and golden/ has data as the page saved it, which depot.tests loads. Each sheet saves which rules those were, so to change them, add a case to `Rules` in plan.stet.

The page uses Stet's look, data table, tabs, dialogs, menus, toasts, file button and icons. It leaves out the data table's editable grid, because each reading needs a box that's always open, with its last value and any question beneath it. The fleet is cards and not a table, so that each tram has room for its drawing.
