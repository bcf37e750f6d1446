# coat

Coats lenses in a simulated chamber, and keeps a journal of the run. After a crash it bounds the
thickness of the interrupted layer, and saves either a revised recipe for what's still to come, or a
recommendation to strip the lenses.

## Try it
Build it with `stet build`, which writes tmp/main. This kills a run in its second layer, and
rescues it:

    coat=$PWD/tmp/main recipe=$PWD/examples/antireflection.json
    cd "$(mktemp -d)"
    $coat chamber bench --speed 50 &       # the chamber, 50 times as fast as a real one
    $coat check $recipe                    # what the recipe reflects
    $coat new batch $recipe                # start a journal in the folder batch
    timeout -s KILL 1.5 $coat run batch --chamber bench
    $coat status batch                     # "Interrupted in layer 2 of 6", with its bounds
    $coat inspect bench                    # the truth, which the controller can't see
    $coat rescue batch                     # decide, and deposit nothing. `run` would decide too
    $coat run batch --chamber bench        # "Complete, by revision 1."
    $coat history batch | grep -v step     # the whole run, less its exposures and readings
    kill $!

Ctrl-C, SIGTERM or SIGHUP pauses `run` after its next reading, so no rescue is needed. The exit code
is 1 if the lenses should be stripped or a recipe misses its tolerance, 2 for a bad command,
recipe, measurement or setting, and 3 for trouble with the disk, the journal or the chamber.

A journal from an earlier build may hold a recipe that doesn't pass today. `status` then says
"Held", and `run` and `rescue` decide again, as after a crash. If the run is complete, they warn
that the lenses may miss the tolerance, and exit with 1.

## Measuring a layer
Before you strip the lenses, measure the witness piece. Neither command needs the chamber:

    $coat measure batch 6 44.8 45.3        # layer 6 is now from 44.8 to 45.3 nm thick
    $coat withdraw batch 1                 # measurement 1 was a mistake

You can measure any finished layer or the first unfinished one. Its range narrows to the overlap,
which `status` shows as "measured nm", and every verdict and search goes by that. "deposited nm"
still goes by the readings alone. A measurement that narrows a range lifts advice to strip, and the
next `run` or `rescue` decides afresh.

**A measurement is trusted until it's withdrawn.** One that contradicts the layer's range is
refused, but a wrong one inside it can get bad lenses called good. Once it's withdrawn, every range
is as if it had never been taken, and a recipe that relied on it is held until it's decided again.

**`measure` can't always know that an exposure is over,** since it doesn't ask the chamber. A
chamber that stalls with its shutter open, until after `run` has timed out, adds nothing for that
exposure. But one that has closed its shutter and is slow to save the lenses still adds it, perhaps
after you've measured, and bad lenses can then be called good. It's safe to measure if the last
`run` paused or completed, or once the chamber's process has exited. So after a crash or a timeout,
stop the chamber and wait for it to exit before you measure.

## Setting a layer by hand
Whenever no controller has the run, you can say where a layer should end. It needs no chamber:

    $coat set batch 6 104.2                # save a revision in which layer 6 ends at 104.2 nm

What's already on the layer counts, by the middle of its narrowed range. Every other layer still
gets what it was going to, and an untouched layer that's set to 0 is left out. After a crash, the
revision takes the place of a rescue. You can't take material off a layer, or change a finished one.

**Read the last line, since `set` exits with 0 even if its revision won't be followed.** If it says
"Held", the revision misses the tolerance. Set it right, or the next `run` or `rescue` will replace
it, as after a crash, and may advise stripping.

A setting whose revision passes lifts advice to strip. `set` then says "Ready", and the next `run`
follows it. One that misses is saved, and the advice stands. A setting that an earlier build saved
lifts nothing, so set that layer again.

## A recipe
[examples/antireflection.json](examples/antireflection.json) is one. Lengths have up to three
decimal places.

| Field | What it has |
|-|-|
| `glass_index` | The refractive index of the lens |
| `materials` | For each name, an `index` and a rate in `nm_per_second` |
| `layers` | A `material` and a thickness in `nm` for each, from the glass outward |
| `tolerance` | Bands of colors, `from_nm` to `to_nm` by `step_nm` (5), that have to be reflected from `min_percent` (0) to `max_percent` (100) |
| `readings` | Optional: the `shortest_seconds` (1) and `longest_seconds` (10) between readings |

## How it works
The chamber deposits only in short *exposures*, and the controller syncs each one to the journal
before it asks for it. So at most one reading is ever missing, and the layer is between its last
reading and the most that one exposure can add. A layer gets shorter exposures if it's sensitive,
or if a color is near its limit. The chamber keeps a *stamp* of its last exposure, which is that
line's checksum, so that a journal can tell its own lenses.

A search then adjusts the rest of that layer and the later ones, until the coating is in tolerance
at every combination of thicknesses in that range and in any that earlier crashes left. It looks
near the old recipe and then near the original design, and last tries what's still to deposit,
unchanged. **It can miss even a nearby rescue.** In [src/journals/rescue_missed](src/journals/rescue_missed) it
advised stripping, though half a nanometer more on layer 5 passes. You can `set` such a plan by
hand.

With 101 layers and 202 colors, a rescue takes about a second after a dozen crashes, and 9 s after a
crash in every layer. Giving up takes about 6 s after one crash, and 18 s after thirteen.

## How cautious the test is
For each color, the test works out two bounds, and `status` shows them. It follows an outline of all
the light that the layers so far may reflect, outward from the glass. With one or two uncertain
layers that's exact, but for rounding. With more, the outline is enlarged whenever it gets too
intricate, which can only refuse a good plan.

This is how far the bounds were beyond the worst coatings that a separate search found, in
percentage points. The random coatings had indexes from 1.35 to 2.35, and three exact layers as
well.

| Coating | Uncertain layers | Widest range | Bounds measured | 9 in 10 within | 99 in 100 within | Worst |
|-|-:|-:|-:|-:|-:|-:|
| Random | 1 | 300 nm | 1,000 | 0.0001 | 0.0001 | 0.0001 |
| Random | 2, 3 | 25 nm | 2,000 | 0.0001 | 0.0001 | 0.0001 |
| Random | 6 | 15 nm | 1,000 | 0.0001 | 0.0001 | 0.0002 |
| Random | 12 | 15 nm | 1,000 | 0.0001 | 0.0007 | 0.08 |
| Random | 20 | 6 nm | 400 | 0.0001 | 0.29 | 3.1 |
| Random | 40 | 3 nm | 400 | 0.009 | 0.13 | 4.4 |
| The filter of 101 layers | 12 | 2.2 nm | 400 | 0.0001 | 0.0003 | 0.0003 |
| The filter of 101 layers | 101 | 0.5 nm | 80 | 0.0007 | 0.004 | 0.004 |

There's one exception, even for one uncertain layer. If a range takes in a resonance between mirrors
that each pass less than about 1e-11 of the light, a float can't follow it. The bounds are then 0%
and 100%.

## What's proved
What's proved of the true thicknesses assumes that the chamber holds the run's own lenses, reads
exactly, and deposits only what it's asked, at most 10% too fast. The simulator is proved to keep to
that rate, and to report just what it deposited.

**Depositing**
- The chamber is only sent an exposure that the journal has just accepted and synced, and only once.
  The journal accepts one only for the first unfinished layer, in that layer's material, by the
  recipe that's in force. A revised recipe comes into force only once it's been written and synced.
- Once a reading is lost, no exposure is accepted before a rescue or a setting. After a
  recommendation to strip, none is accepted before a setting that passes, or else a measurement that
  narrows a range and then a rescue or a setting.
- `run` records and sends nothing if the chamber says that its lenses are another run's, or its
  count of exposures or its stamp of the last one contradicts the journal. That doesn't prove that
  the lenses are the run's own.
- `run` also records and sends nothing if the chamber says that its lenses are bare, and any layer's
  narrowed range starts above 0. Until one does, any bare lenses are accepted.
- Nothing alters a finished layer's "deposited nm", not even a measurement, a withdrawal or a
  setting.
- The true thicknesses stay within the ranges that the readings give, from each event to the next.

**Measuring and setting**
- A measurement that's true when it's taken stays true as its layer grows, provided that the last
  exposure was over by then. If all that haven't been withdrawn are true, so is every narrowed
  range.
- A narrowed range is just the thicknesses that the readings and those measurements allow. No
  measurement changes another or reuses its number, and a withdrawn one leaves no trace in a range.
- A measurement lifts advice to strip if it narrows a range, and not otherwise.
- A setting lifts it if its revision passes, and not otherwise.
- A setting is the next revision. Its layer is to end at the thickness that was set, counting from
  the middle of its narrowed range, rounded down. What any other layer is still to get doesn't
  change.
- A setting is refused if its layer doesn't exist, already has more, or is finished at another
  thickness. Nothing else about the layers gets it refused.
- Those refusals record nothing, not even an interruption. Nor does a measurement or a withdrawal
  that's refused because of what the journal says.

**Tolerance**

A recipe has to be within tolerance at every tested color, and at every thickness in the narrowed
ranges. These parts of that rule are proved. They take the program's own formula for reflection as
given, and say nothing of a color that isn't tested.
- Neither a rescue nor an exposure is written unless its recipe passes the test, on the narrowed
  ranges as they then are. A setting is written whether or not it passes.
- A run ends with just the ranges that were tested, unless it's interrupted again, a layer is set or
  its measurements change.
- Deciding after a crash leaves a run complete, to be stripped, or ready with a recipe that passes,
  unless it stops with an error. A run that's already ready with such a recipe is left alone.
- Stripping is never advised while what's still to deposit passes unchanged.
- Colors are tested at both edges of each band, and at most a step apart.
- With up to 12 uncertain layers, a recipe that passes is within tolerance at every combination of
  the ends of their ranges.
- With any number, it's within tolerance as each one crosses its range in steps of at most 0.25 nm,
  while the others are at their middles, or at either of two combinations of their ends.
- A recipe passes only if the test's two bounds for each color are within the limits. That every
  other combination of thicknesses lies between those bounds is only tested.

**The journal**
- Recording an event adds just one line, which says that event and continues the checksums. Read
  back at that place, the line gives the same event, which is applied in the same way. A journal
  that's opened goes on from all the whole lines in its file, and adds to that file.
- These proofs cover one line at a time, and trust the system to write and sync as it's asked.

## What's only tested
- The optics, against the textbook's matrix method.
- That the bounds enclose every combination of thicknesses, and how closely. They're compared with a
  search by the textbook's method, and their geometry with single points that take the same steps.
- That the search finds a rescue where the recipe has to change. It may miss one, and then
  recommends stripping.
- That `measure`, `withdraw` and `set` record the numbers that you typed, and record nothing for a
  bad number or a busy run.
- Which measurements and withdrawals are refused, against a slow model that also checks every range.
- That sensitive layers, and those near a limit, are read most often.
- That a whole journal survives a restart, and that damage is told from a torn last line. A journal
  that was cut short, or whose end was wiped and looks like one line, can't be told from a shorter
  one. `run` notices only if it has lost an exposure that the chamber carried out. Otherwise every
  command goes by what's left, so a lost withdrawal or setting is undone.
- That a chamber which stalls with its shutter open adds nothing once its controller has gone.
- That stamps tell two copies of a run apart.
- That messages cross the socket unchanged, what the commands print, and their exit codes.
- That the true lenses stay within the journal's bounds and end up in tolerance, through kills,
  power cuts, torn writes, failing disks and two controllers at once.
