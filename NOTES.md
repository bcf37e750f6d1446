# Notes

## Rules that must always hold
1. A finished layer is never deposited again.
2. A finished layer is never altered in the record, even when a run is decided again, or the layer
   is measured, or its measurement is withdrawn.
3. If the program calls a recipe good, the lenses end up in tolerance at every tested color,
   whatever their true thicknesses are within the journal's bounds.
4. Nothing is deposited by a recipe that doesn't pass, or by a revised one before it's durable.
5. What's really on the lenses is always within the ranges that the readings give. If the standing
   measurements are true, it's within the narrowed ranges too, which are the journal's bounds.
6. Nothing is deposited by a journal that isn't the lenses' own. Bare lenses are never coated by a
   journal which says that they aren't bare.
7. After advice to strip, nothing is deposited until a later revision passes and is durable.
8. A withdrawn measurement leaves no trace in any range.
9. Setting one layer doesn't change what any other is still to get.
10. A `set` that's refused records nothing, not even the interruption.
11. The program never decides to strip while what's still to deposit passes unchanged.

## Other rules
- The interrupted layer may be topped up. That moves its range of thickness, and doesn't narrow it.
- A reading that wasn't saved is gone. The controller never asks the chamber for it.
- The search keeps near the old recipe. Before it advises stripping, it also starts from the
  original design, and last tries what's still to deposit, unchanged. It needn't look further than
  that.
- A plan that the test can't show to hold is refused, but never just for its number of crashes. With
  one or two uncertain layers, the figures are within 0.01 points of the truth, unless a resonance
  is too narrow for a float, where rule 3 comes first. The same thicknesses get the same verdict on
  any machine.
- Light comes straight down from the air. Films absorb nothing, an index is the same at every color,
  and the back of the lens is ignored.
- The chamber's rate drifts by up to 10% either way, its readings are exact, and it closes its
  shutter at a layer's end. The bounds rely on the rate and the readings, and on no clock.
- A chamber's folder holds one batch of lenses, which belongs to the first run that deposits there.
  A copy of that run's folder is refused there once the other copy has deposited without it.
  The chamber serves one controller at a time, and closes its shutter early if that one hangs up.
- If a chamber stalls for over a second with its shutter open, and comes back to find its controller
  gone, that exposure adds nothing and isn't counted. It doesn't matter whether the controller timed
  out or was killed. Nor does an order add anything if its controller left before it was read.
- If any layer's narrowed range starts above 0, `run` refuses bare lenses. It records nothing and
  exits with 3, and its error says "measurement". Otherwise any chamber with bare lenses is
  accepted. Lenses are still bare after an exposure that added nothing.
- A controller waits 5 s for a chamber to start, and 30 s for an answer that's due.
- `new` refuses a recipe that misses its own tolerance, and a folder that already has a run.
- An index is from 1 to 10, a layer at most 1 mm, a color a whole number of nanometers up to 1 mm,
  and the time between readings whole seconds up to an hour. An unknown field in a recipe is
  refused.
- A layer is read often enough that one lost reading moves no color by more than a quarter of its
  band's width, and takes none past its limits, as far as the recipe's `readings` allow. Both are
  measured from the middle of the doubt, in steps of 0.25 nm.
- A rescue changes only thicknesses, and may leave a layer out. It's saved as a new revision even if
  the later layers stay as they were. The search stops at the first plan that passes.
- `run` and `rescue` judge the recipe that's in force again when they read a journal. If it doesn't
  pass and a layer is unfinished, they decide again as after a crash, but record an interruption
  only if a reading was lost. `run` checks the chamber first. Until then `status` says "Held", and
  marks the colors that are out of tolerance. A recipe that still passes is left alone.
- If a complete run's recipe doesn't pass, they record nothing, say that the lenses may miss the
  tolerance, and exit with 1. `status` begins with the same line, and exits with 0.
- A measurement that narrows a range lifts advice to strip. The run is then interrupted, and is
  decided afresh, even if that measurement is withdrawn. A setting whose revision passes lifts it
  too. The run is then ready, and the next `run` follows that revision. Nothing else lifts it. While
  the advice stands, `status` shows the closest plan that was found.
- A measurement is of a finished layer or the first unfinished one, as it is at that time. It
  narrows the layer's range to their overlap, which then moves with each reading and widens with
  each lost one. One that narrows nothing is still recorded. Their numbers start at 1, and are never
  reused.
- Every verdict and search goes by the narrowed ranges, as do "final nm" and the colors. "deposited
  nm", and the lines that say a layer was interrupted or finished, go by the readings alone.
- "measured nm" is shown while any measurement stands. Like "deposited nm", it allows for an
  exposure that hasn't been read.
- `measure` and `withdraw` need no chamber and decide nothing. They record a lost reading's
  interruption first, end with the line that `status` would begin with, and exit with 0.
- They record nothing and exit with 2 for a bad or negative number, LOW above HIGH, a layer that
  hasn't been reached or doesn't exist, a measurement that shares no thickness with the narrowed
  range, or withdrawing one that doesn't stand. A torn last line may still be set aside. They exit
  with 3 if a controller has the run.
- `set` saves a revision in which one layer ends at NM, even if no thickness changes. What's already
  on the layer counts, by the middle of its narrowed range, rounded down to 0.001 nm. An untouched
  layer that's set to 0 is left out. Revisions are numbered along with the rescues'.
- `set` needs no chamber. It records a lost reading's interruption first, and its revision takes the
  place of a rescue. An interrupted layer that isn't the one set still gets all that it was going
  to. It ends with the line that `status` would begin with, and exits with 0.
- A setting that misses is saved, so that several layers can be set in turn, but it isn't followed.
  Advice to strip stands. If there's none, the run is held, and unless it's set to something that
  passes first, the next `run` or `rescue` decides again.
- `set` refuses a finished layer any thickness but its own, with exit code 2. That one saves a
  revision which changes nothing, even on a complete run.
- `set` exits with 2 for a bad or negative number, NM above 1,000,000, a layer that doesn't exist,
  or NM below what's already on the layer. A torn last line may still be set aside. It exits with 3
  if a controller has the run.
- A torn last line of the journal is moved to a file `torn-line-N` beside it, or `torn-line-N-2` and
  so on if that's taken. Damage anywhere else stops every command on that run, and the file is left
  as it is. So does a bad end that's too long to be one line. `status` and `history` move nothing,
  and warn that they've left a torn line out.
- `status` says "Running" while a controller has a run that it can go on with, even if it's waiting
  for a chamber. Once an interruption is recorded, it says "Interrupted" until the run is decided.
- A setting that an earlier build saved lifts no advice to strip, even if it passes.
- A paused `run` ends by the signal that it got. A chamber that's told to stop exits with 0.
