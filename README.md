# Tram Wheel Inspection Sheet

A depot inspection form that turns wheel measurements into the smallest cuts that restore worn wheels while keeping the whole tram matched. It runs in the browser with no server, and keeps its data there. It's written in Stet, whose pages are experimental.

    stet run --watch    # serves it at http://127.0.0.1:8080
    stet test           # needs Node 22.15 or later, and Chromium
    stet prove
    stet release        # writes site/dist, for a host that answers unknown paths with index.html

## Using it

1. Set the **Depot limits** from your maintenance manual. The page starts with made-up examples.
2. Pick a tram or add one. Of the samples, 2041 shows one thin flange forcing cuts on six other wheels, and 2057 has a slip to put right.
3. Under **Readings**, enter each wheel's diameter, flange thickness and longest flat. Correct any reading that's questioned, or say that you measured it again. Tick Condemn to replace an axle whatever it measures.
4. **Plan** gives each wheel's target and the reason for it, and the axles to replace. Sign it as a pass or a work order, and print it.

**History** has a tram's signed sheets and a chart of its wear. The fleet's screen can save a backup and restore one.

## Open questions about the spec

The brief is silent on these, so a depot should check the answers.

- **How deep is a restoring cut?** A flat that's over the limit is cut out completely, as a chord of the tread. A thin flange costs a set amount of diameter for each millimeter that it lacks of the restored thickness. The deeper cut counts. There's no least cut and no margin, so a cut may be 0.1 mm, and targets often sit right on a limit.
- **What replaces an axle?** One whose wheels match the rest. The plan gives the largest size that does, up to a new wheel's. The old wheels get no target.
- **Can a tram that needs work pass?** No. Its sheet is a work order, and it takes a new sheet to pass. That sheet reminds the fitter of the order, but can't tell whether a condemned axle was really changed.
- **Do limits differ between trams?** No. The depot has one set, and they can't get tighter from axle to bogie to tram. A tram has one to six bogies (wheel assemblies), each with two axles.

## What's proved

These hold for all readings and limits that the page accepts. A proof says nothing of a call that panics.

- The targets satisfy the axle, bogie and tram limits at once, counting any replacements.
- No wheel's target exceeds its present diameter, and none is below the scrap size.
- Every wheel that stays is cut enough to restore it, by the rule above.
- The cuts are the smallest. With the same axles replaced, no other targets that keep these rules leave any wheel larger.
- An axle is replaced exactly when the fitter condemns it, or one of its wheels can't be restored at or above the scrap size.
- A sheet with an unmeasured wheel can't be signed, and a wheel with a blank box is unmeasured. Reading the numbers out of the boxes is only tested.
- A full sheet is accepted exactly when it has a name and no open question. Deciding what to question is only tested.
- A tram is passed exactly when it has no open sheet, and its latest signed sheet has every wheel sound and matched, and no axle condemned.
- Reopening a signed sheet and then discarding it leaves the history as it was.
- The page asks before it discards a sheet, removes trams or restores a backup. This rests on Stet's experimental model of pages.

## What's only tested

Everything that's drawn or worded is only tested: the tables, charts, totals, reasons and advice. So are saving, backups, the limits form, use from two tabs, and these rules.

- Readings are in tenths of a millimeter, with a point or a comma. Anything else leaves the wheel unmeasured.
- A diameter or a flange is questioned if it has grown by more than the gauge error, or shrunk by more than that plus the wear allowed for each 30 days begun. After a work order, it's compared with what the work should have left. A flat that has vanished without a cut is questioned, and so is a wheel that's larger than new.
- "I measured it again" lapses if the number changes. No targets are shown while a reading is missing or questioned.
- Changing the limits replans open sheets, and leaves signed ones as they were.
- The page suggests replacing an axle if that would spare the other wheels at least 10 mm of cuts in all.

The printed layout has only been looked at, in Chromium. A signature is just a typed name, and a backup is trusted if it's well formed. If two tabs change one tram at the same instant, the later save wins.

## The code

In site/src, rules/ has the rules and their claims, with no vars or views, and plan.stet is the place to start. depot.stet has the saved state, and views/ has the screens. A signed sheet stores its readings and limits, and its plan is worked out again from those, so a change to the planning rules would change old sheets too.

The page uses Stet's look, data table, tabs, dialogs, menus, toasts, file button and icons. It leaves out the data table's editable grid, because each reading needs a box that's always open, with its last value and any question beneath it. The fleet is cards and not a table, so that each tram has room for its drawing.
