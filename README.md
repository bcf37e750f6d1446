# coat

An optical shop coats lenses with thin layers, whose thicknesses decide which colors are reflected.
If the controller crashes partway through a layer, nobody knows just how thick that layer is, and
the coating may have to be stripped off.

`coat` is a controller that can often save those lenses. It feeds a recipe to a simulated chamber,
and keeps a journal of the run. After a crash it works out how thick the interrupted layer may be.
It then saves either a revised recipe for what's still to come, or advice to strip the lenses.

## Words that this page uses
- A **recipe** lists the layers, and has a **tolerance**, which says how much of each color the
  lenses may reflect. A **run** is the coating of one batch of lenses, and is kept in a folder.
- An **exposure** is one short opening of the chamber's shutter, during which a layer grows. The
  chamber answers it with a **reading**, which says how much grew.
- A layer's **range** is all the thicknesses that it may have, going by the readings. It's a single
  thickness unless a crash has lost a reading, and then the layer is **uncertain**.
- A **measurement** is a range that you've found for a layer with an instrument of your own. It
  **stands** until you **withdraw** it. A layer's **narrowed range** is the part of its range that
  its standing measurements allow, which is all of it if there are none.
- A recipe **passes** if the program's test shows that the lenses will end up within tolerance at
  every thickness in the narrowed ranges.
- A **revision** replaces the recipe for what's still to deposit. It's a **rescue** if the program
  found it, and a **setting** if you made it by hand. To **decide** a run is to save either a rescue
  or advice to strip.

## Try it
Build the program with `stet build`, which writes tmp/main. Then run these lines from the project's
folder. They kill a run in its second layer, and rescue it. The later examples go on in the same
shell.

    project=$PWD
    coat=$project/tmp/main recipe=$project/examples/antireflection.json
    cd "$(mktemp -d)"
    $coat chamber bench --speed 50 &       # the chamber, 50 times as fast as a real one
    $coat check $recipe                    # what the recipe reflects
    $coat new batch $recipe                # start a journal in the folder batch
    timeout -s KILL 1.5 $coat run batch --chamber bench
    $coat status batch                     # "Interrupted in layer 2 of 6", with its range
    $coat inspect bench                    # the truth, which the controller can't see
    $coat rescue batch                     # decide, and deposit nothing. `run` would decide too
    $coat run batch --chamber bench        # "Complete, by revision 1."
    $coat history batch | grep -v step     # the whole run, less its exposures and readings
    kill $!

If the kill happens to fall between two exposures, no reading is lost, and the run needs no rescue.
Ctrl-C, SIGTERM or SIGHUP pauses `run` after its next reading, so those never call for one.

The exit code is 1 if the lenses should be stripped or a recipe misses its tolerance, 2 for a bad
command, recipe, measurement or setting, and 3 for trouble with the disk, the journal or the
chamber.

A journal from an earlier build may hold a recipe that doesn't pass today. `status` then says
"Held", and `run` and `rescue` decide again, as after a crash. If the run is complete, they warn
that the lenses may miss the tolerance, and exit with 1.

## Measuring a layer
Before you strip the lenses, measure the witness piece, which is the sample that's coated along with
them. Neither `measure` nor `withdraw` needs the chamber. This example starts from a saved run whose
lenses are to be stripped:

    mkdir doomed && cp $project/src/journals/stripped_in_layer_6 doomed/journal
    $coat measure doomed 6 44.8 45.3       # layer 6 is now from 44.8 to 45.3 nm thick
    $coat rescue doomed                    # "Ready for layer 6 of 6, by revision 3."
    $coat withdraw doomed 1                # measurement 1 was a mistake, so the run is "Held"

You can measure any finished layer or the first unfinished one. `status` shows its narrowed range as
"measured nm", and every verdict and search goes by that. "deposited nm" still goes by the readings
alone. A measurement that narrows a range lifts advice to strip, and the next `run` or `rescue`
decides afresh.

**A measurement is trusted until it's withdrawn.** One that contradicts the layer's range is
refused, but a wrong one inside it can get bad lenses called good. Once it's withdrawn, every range
is as if it had never been taken, and a recipe that relied on it is held until it's decided again.

**`measure` can't always know that an exposure is over,** since it doesn't ask the chamber. A
chamber that stalls with its shutter open, until after `run` has timed out, adds nothing for that
exposure. But one that has closed its shutter and is slow to save the lenses still adds it, perhaps
after you've measured, and bad lenses can then be called good. It's safe to measure if the last
`run` paused or completed, or once the chamber's process has exited. So after a crash or a timeout,
stop the chamber and wait for it to exit before you measure.

## Setting a layer by hand
Whenever no controller has the run, you can say where a layer should end. `set` needs no chamber:

    $coat new trial $recipe
    $coat set trial 6 104.2                # save a revision in which layer 6 ends at 104.2 nm

What's already on the layer counts, by the middle of its narrowed range. Every other layer still
gets what it was going to, and an untouched layer that's set to 0 is left out. After a crash, the
revision takes the place of a rescue. You can't take material off a layer, or change a finished one.

**Read the last line, since `set` exits with 0 even if its revision won't be followed.** If it says
"Held", the revision misses the tolerance. Set it right, or the next `run` or `rescue` will replace
it, as after a crash, and may advise stripping.

A setting whose revision passes lifts advice to strip. `set` then says "Ready", and the next `run`
follows it. One that misses is saved, and the advice stands. A setting that an earlier build saved
lifts nothing, so set that layer again.

## Writing a recipe
A recipe is a JSON file, such as [examples/antireflection.json](examples/antireflection.json).
Lengths have up to three decimal places. The numbers in parentheses are the defaults.

| Field | What it has |
|-|-|
| `glass_index` | The refractive index of the lens |
| `materials` | For each name, an `index` and a rate in `nm_per_second` |
| `layers` | A `material` and a thickness in `nm` for each, from the glass outward |
| `tolerance` | Bands of colors, `from_nm` to `to_nm` by `step_nm` (5), that have to be reflected from `min_percent` (0) to `max_percent` (100) |
| `readings` | Optional: the `shortest_seconds` (1) and `longest_seconds` (10) between readings |

## How it works
The controller syncs each exposure to the journal before it asks the chamber for it. So at most one
reading is ever missing, and the layer is between its last reading and the most that one exposure
can add. A layer gets shorter exposures if the colors are sensitive to its thickness, or if one is
near its limit. The chamber keeps a *stamp* of its last exposure, which is the checksum of that
exposure's line in the journal, so that a journal can tell its own lenses.

After a crash, a search adjusts the rest of the interrupted layer and the later ones, until the
coating is in tolerance at every combination of thicknesses in that layer's range and in any that
earlier crashes left. It looks near the old recipe and then near the original design, and last tries
what's still to deposit, unchanged. **It can miss even a nearby rescue.** In
[src/journals/rescue_missed](src/journals/rescue_missed) it advised stripping, though half a
nanometer more on layer 5 passes. You can `set` such a plan by hand.

With 101 layers and 202 colors, a rescue takes about a second after a dozen crashes, and 9 s after a
crash in every layer. Giving up takes about 6 s after one crash, and 18 s after thirteen.

## How cautious the test is
For each color, the test works out two bounds, which are the least and the most that the lenses may
reflect, and `status` shows them. It follows an outline of all the light that the layers so far may
reflect, outward from the glass. With one or two uncertain layers that's exact, but for rounding.
With more, the outline is enlarged whenever it gets too intricate, which can only refuse a good
plan.

This is how far the bounds were beyond the worst coatings that a separate search found, in
percentage points. The random coatings had indexes from 1.35 to 2.35, and three exact layers as
well.

| Coating | Uncertain layers | Widest range | Bounds measured | 9 in 10 within | 99 in 100 within | Worst |
|-|-:|-:|-:|-:|-:|-:|
| Random | 1 | 300 nm | 1,000 | 0.0001 | 0.0001 | 0.0001 |
| Random | 2, 3 | 25 nm | 2,000 | 0.0001 | 0.0001 | 0.0001 |
| Random | 6 | 15 nm | 1,000 | 0.0001 | 0.0001 | 0.0002 |
| Random | 12 | 15 nm | 1,000 | 0.0001 | 0.0007 | 0.08 |
| Random | 20 | 6 nm | 400 | 0.0001 | 0.29 | 3.1 |
| Random | 40 | 3 nm | 400 | 0.009 | 0.13 | 4.4 |
| The filter of 101 layers | 12 | 2.2 nm | 400 | 0.0001 | 0.0003 | 0.0003 |
| The filter of 101 layers | 101 | 0.5 nm | 80 | 0.0007 | 0.004 | 0.004 |

There's one exception, even for one uncertain layer. If a range takes in a resonance between mirrors
that each pass less than about 1e-11 of the light, a float can't follow it. The bounds are then 0%
and 100%.

## What's proved
`stet prove --thorough` proves these rules for every input. What's proved of the true thicknesses
assumes that the chamber holds the run's own lenses, reads exactly, and deposits only what it's
asked, at most 10% too fast. The simulator is proved to keep to that rate, and to report just what
it deposited.

**Depositing**
- The chamber is only sent an exposure that the journal has just accepted and synced, and only once.
  The journal accepts one only for the first unfinished layer, in that layer's material, by the
  recipe that's in force. A revised recipe comes into force only once it's been written and synced.
- Once a reading is lost, no exposure is accepted before a rescue or a setting. After advice to
  strip, none is accepted before a setting that passes, or else a measurement that narrows a range
  and then a rescue or a setting.
- `run` records and sends nothing if the chamber says that its lenses are another run's, or its
  count of exposures or its stamp of the last one contradicts the journal. That doesn't prove that
  the lenses are the run's own.
- `run` also records and sends nothing if the chamber says that its lenses are bare, and any layer's
  narrowed range starts above 0. Until one does, any bare lenses are accepted.
- Nothing alters a finished layer's "deposited nm", not even a measurement, a withdrawal or a
  setting.
- The true thicknesses stay within the ranges that the readings give, from each event to the next.

**Measuring and setting**
- A measurement that's true when it's taken stays true as its layer grows, provided that the last
  exposure was over by then. If all that haven't been withdrawn are true, so is every narrowed
  range.
- A narrowed range is just the thicknesses that the readings and those measurements allow. No
  measurement changes another or reuses its number, and a withdrawn one leaves no trace in a range.
- A measurement lifts advice to strip if it narrows a range, and not otherwise.
- A setting lifts it if its revision passes, and not otherwise.
- A setting is the next revision. Its layer is to end at the thickness that was set, counting from
  the middle of its narrowed range, rounded down. What any other layer is still to get doesn't
  change.
- A setting is refused if its layer doesn't exist, already has more, or is finished at another
  thickness. Nothing else about the layers gets it refused.
- Those refusals record nothing, not even an interruption. Nor does a measurement or a withdrawal
  that's refused because of what the journal says.

**Tolerance**

A recipe has to be within tolerance at every tested color, and at every thickness in the narrowed
ranges. These parts of that rule are proved. They take the program's own formula for reflection as
given, and say nothing of a color that isn't tested.
- Neither a rescue nor an exposure is written unless its recipe passes the test, on the narrowed
  ranges as they then are. A setting is written whether or not it passes.
- A run ends with just the ranges that were tested, unless it's interrupted again, a layer is set or
  its measurements change.
- Deciding after a crash leaves a run complete, to be stripped, or ready with a recipe that passes,
  unless it stops with an error. A run that's already ready with such a recipe is left alone.
- Stripping is never advised while what's still to deposit passes unchanged.
- Colors are tested at both edges of each band, and at most a step apart.
- With up to 12 uncertain layers, a recipe that passes is within tolerance at every combination of
  the ends of their ranges.
- With any number, it's within tolerance as each one crosses its range in steps of at most 0.25 nm,
  while the others are at their middles, or at either of two combinations of their ends.
- A recipe passes only if the test's two bounds for each color are within the limits. That every
  other combination of thicknesses lies between those bounds is only tested.

**The journal**
- Recording an event adds just one line, which says that event and continues the checksums. Read
  back at that place, the line gives the same event, which is applied in the same way. A journal
  that's opened goes on from all the whole lines in its file, and adds to that file.
- These proofs cover one line at a time, and trust the system to write and sync as it's asked.

## What's only tested
`stet test --thorough --scripts` tries these on examples, generated inputs and simulated faults.
- The optics agree with the textbook's matrix method.
- The test's bounds enclose every combination of thicknesses, and do so closely. They're compared
  with a search by the textbook's method, and their geometry with single points that take the same
  steps.
- The search finds a rescue where the recipe has to change. It may miss one, and then advises
  stripping.
- `measure`, `withdraw` and `set` record the numbers that you typed, and record nothing for a bad
  number or a busy run.
- The measurements and withdrawals that are refused are those that a slow model refuses. That model
  also checks every range.
- Sensitive layers, and those near a limit, are read most often.
- A whole journal survives a restart, and damage is told from a last line that a crash tore. A
  journal that was cut short, or whose end was wiped and looks like one line, can't be told from a
  shorter one. `run` notices only if it has lost an exposure that the chamber carried out. Otherwise
  every command goes by what's left, so a lost withdrawal or setting is undone.
- A chamber that stalls with its shutter open adds nothing once its controller has gone.
- Stamps tell two copies of a run apart.
- Messages cross the chamber's socket unchanged, and the commands print the right text and exit with
  the right codes.
- The true lenses stay within the journal's ranges and end up in tolerance, through kills, power
  cuts, torn writes, failing disks and two controllers at once.
