# Notes

## Rules that must always hold
1. A finished layer is never deposited again, or altered in the record.
2. If the program calls a recipe good, the lenses end up in tolerance at every tested color,
   whatever their true thicknesses are within the narrowed ranges.
3. Nothing is deposited by a recipe that doesn't pass, or by a revised one before it's durable.
   After advice to strip, it takes a later revision.
4. What's really on the lenses is always within the ranges that the readings give. If the standing
   measurements are true, it's within the narrowed ranges too. A withdrawn one leaves no trace in
   any range.
5. Nothing is deposited by a journal that isn't the lenses' own, such as on bare lenses by one which
   says that they aren't bare.
6. Setting one layer doesn't change what any other is still to get.
7. A `set` that's refused records nothing, not even the interruption.
8. The program never decides to strip while what's still to deposit passes unchanged.

## Other rules
**Recipes and verdicts**
- An index is from 1 to 10, a layer at most 1 mm, a color a whole number of nanometers up to 1 mm,
  and the time between readings whole seconds up to an hour. An unknown field is refused.
- `new` refuses a recipe that misses its own tolerance, and a folder that already has a run.
- Light comes straight down from the air. Films absorb nothing, an index is the same at every color,
  and the back of the lens is ignored.
- No plan is refused just for its number of crashes. With one or two uncertain layers, the figures
  are within 0.01 points of the truth, but for the resonances that README.md excepts. The same
  thicknesses get the same verdict on any machine.

**The chamber**
- Its rate drifts by up to 10% either way, and it closes its shutter at a layer's end. The ranges
  rely on the rate and the readings, and on no clock.
- Its folder holds one batch of lenses, which belongs to the first run that deposits there. A copy
  of that run's folder is refused there once the other copy has deposited without it.
- It serves one controller at a time, and closes its shutter early if that one hangs up. But an
  exposure adds nothing, and isn't counted, if the chamber stalled in it for over a second and came
  back to find its controller gone for any reason, or if the controller left before its order was
  read.
- Lenses are still bare after an exposure that added nothing. When `run` refuses bare lenses, it
  exits with 3, and its error says "measurement".
- A controller waits 5 s for a chamber to start, and 30 s for an answer that's due. It never asks
  for a reading that wasn't saved.
- A layer is read often enough that one lost reading moves no color by more than a quarter of its
  band's width, and takes none past its limits, as far as the recipe's `readings` allow. Both are
  measured from the middle of the doubt, in steps of 0.25 nm.
- A chamber that's told to stop exits with 0. A paused `run` ends by the signal that it got.

**Deciding**
- A rescue changes only thicknesses, and may leave a layer out. It's saved as a new revision even if
  the later layers stay as they were. The search stops at the first plan that passes.
- When a held run is decided again, an interruption is recorded only if a reading was lost. `run`
  checks the chamber before it decides. Neither `run` nor `rescue` records anything for a complete
  run.
- Only a measurement that narrows a range, or a setting that passes, lifts advice to strip. After
  such a measurement the run is interrupted, and is decided afresh even if that's withdrawn.

**Measuring, withdrawing and setting**
- These commands record a lost reading's interruption first, decide nothing, end with the line that
  `status` would begin with, and exit with 0. They exit with 3 if a controller has the run.
- They record nothing and exit with 2 for a bad or negative number, LOW above HIGH, NM above
  1,000,000, withdrawing a measurement that doesn't stand, or any refusal that README.md gives. A
  torn last line may still be set aside.
- A measurement is of the layer as it is at that time, and has to share a thickness with its
  narrowed range. One that narrows nothing is still recorded. Their numbers start at 1.
- A layer's range, narrowed or not, moves with each later reading and widens with each lost one. So
  topping up an interrupted layer doesn't narrow it.
- `set` saves a revision even if no thickness changes, as when a finished layer is set to its own
  thickness, which works on a complete run too. The middle of a range is rounded down to 0.001 nm.
  Settings and rescues share one series of revision numbers.

**What's shown**
- `status` says "Running" while a controller has a run that it can go on with, even if it's waiting
  for a chamber. Once an interruption is recorded, it says "Interrupted" until the run is decided.
- `status` marks the colors that are out of tolerance, and exits with 0 whatever the verdict. While
  advice to strip stands, it shows the closest plan that was found. For a complete run whose recipe
  doesn't pass, it begins with the warning that `run` gives.
- "final nm" and the colors go by the narrowed ranges. The lines that say a layer was interrupted or
  finished go by the readings alone.
- "measured nm" is shown while any measurement stands. Like "deposited nm", it allows for an
  exposure that hasn't been read.

**The journal**
- A torn last line is moved to a file `torn-line-N` beside the journal, or `torn-line-N-2` and so on
  if that's taken. `status` and `history` move nothing, and warn that they've left it out.
- Damage anywhere else stops every command on that run, and the file is left as it is. So does a bad
  end that's too long to be one line.
