# Notes

## Open questions about the spec
- **May the original design be tried when a saved recipe is far off?** A run that's decided again is
  searched near that recipe, like any other. So a badly wrong one can get lenses stripped that the
  original design would have saved. We take the ticket's word that the search needn't look further.

## Rules that must always hold
1. A finished layer is never deposited again.
2. A finished layer is never altered in the record, even when a run is decided again.
3. If the program calls a recipe good, the lenses end up in tolerance at every tested color,
   whatever their true thicknesses are within the journal's bounds.
4. Nothing is deposited by a recipe that doesn't pass, or by a revised one before it's durable.
5. What's really on the lenses is always within the bounds that the journal gives.
6. Nothing is deposited on lenses that should be stripped, or by a journal that isn't theirs.

## Other rules
- The interrupted layer may be topped up. That moves its range of thickness, and doesn't narrow it.
- A reading that wasn't saved is gone. The controller never asks the chamber for it.
- The search keeps near the old recipe, and needn't look further than it does.
- A plan that the test can't show to hold is refused, but never just for its number of crashes. With
  one or two uncertain layers, the figures are within 0.01 points of the truth, unless a resonance
  is too narrow for a float, where rule 3 comes first. The same thicknesses get the same verdict on
  any machine.
- Light comes straight down from the air. Films absorb nothing, an index is the same at every color,
  and the back of the lens is ignored.
- The chamber's rate drifts by up to 10% either way, its readings are exact, and it closes its
  shutter at a layer's end. The bounds rely on the rate and the readings, and on no clock.
- A chamber's folder holds one batch of lenses, which belongs to the first run that deposits there.
  A copy of that run's folder is refused there once the other copy has deposited without it.
  The chamber serves one controller at a time, and closes its shutter early if that one hangs up.
- Until a run has saved its first reading, any chamber with bare lenses is accepted for it.
- A controller waits 5 s for a chamber to start, and 30 s for an answer that's due.
- `new` refuses a recipe that misses its own tolerance, and a folder that already has a run.
- An index is from 1 to 10, a layer at most 1 mm, a color a whole number of nanometers up to 1 mm,
  and the time between readings whole seconds up to an hour. An unknown field in a recipe is
  refused.
- A layer is read often enough that one lost reading moves no color by more than a quarter of its
  band's width, as far as the recipe's `readings` allow. That's measured from the middle of the
  doubt, in steps of 0.25 nm.
- A rescue changes only thicknesses, and may leave a layer out. It's saved as a new revision even if
  the later layers stay as they were. The search stops at the first plan that passes.
- `run` and `rescue` judge the recipe that's in force again when they read a journal. If it doesn't
  pass and a layer is unfinished, they decide again as after a crash, but record an interruption
  only if a reading was lost. `run` checks the chamber first. Until then `status` still says
  "Ready", and marks the colors that are out of tolerance.
- If a complete run's recipe doesn't pass, they record nothing, say that the lenses may miss the
  tolerance, and exit with 1. `status` begins with the same line, and exits with 0.
- A recommendation to strip is final. `status` shows the closest plan that was found.
- A torn last line of the journal is moved to a file `torn-line-N` beside it, or `torn-line-N-2` and
  so on if that's taken. Damage anywhere else stops every command on that run, and the file is left
  as it is. So does a bad end that's too long to be one line. `status` and `history` move nothing,
  and warn that they've left a torn line out.
- `status` says "Running" whenever a controller has the run, even one that's waiting for a chamber.
- A paused `run` ends by the signal that it got. A chamber that's told to stop exits with 0.
