# Notes

## Open questions about the spec
- **May the interrupted layer be topped up?** The spec speaks of adjusting "the remaining layers".
  We count the rest of the interrupted layer among them, since it isn't finished. A top-up moves its
  range of thickness, and doesn't narrow it.
- **Why not ask the chamber what grew?** We take it that a reading which wasn't saved is gone for
  good. The simulated chamber knows the truth, but never tells the controller.
- **Which thicknesses are "tested" when several layers were interrupted?** Every combination would
  be too many. So for each color, each layer's range is swept in steps of 0.25 nm, with the others
  at their middles, and at the ends that make the lens reflect most and least. For up to 12 such
  layers, those ends are found by trying every combination. For more, they're searched for 8
  layers at a time, which can miss. Both leave room for a bad lens, and we accept that rather than
  strip lenses that are very likely good:
  - **Should a rescue have to hold everywhere within the ranges?** In 1 of 1,850 random runs that
    were rescued from three crashes, a thickness that wasn't tested reflected 33.61%, where the limit
    was 33.36%. Ruling that out takes a slower test, and would strip more lenses.
  - **Should a run with 13 or more interrupted layers be stripped instead?** In 1 of 13 that were
    rescued from 16 crashes, 2 of the 65,536 combinations of ends missed the tolerance, the worse by
    0.9 points.
- **How far may a rescue stray?** The search starts near the old recipe. About 8% of the random runs
  that it stripped had a rescue that changed some layers by up to 150 nm. We take it that this would
  be a new design. Looking that far would make giving up slower.

## Rules that must always hold
1. A finished layer is never deposited again.
2. A finished layer is never altered in the record, even when a run is decided again.
3. A rescue is accepted only if it meets tolerance at every tested color and thickness.
4. Nothing is deposited by a recipe that doesn't pass, or by a revised one before it's durable.
5. What's really on the lenses is always within the bounds that the journal gives.
6. Nothing is deposited on lenses that should be stripped, or by a journal that isn't theirs.

## Other rules
- Light comes straight down from the air. Films absorb nothing, an index is the same at every color,
  and the back of the lens is ignored.
- The chamber's rate drifts by up to 10% either way, its readings are exact, and it closes its
  shutter at a layer's end. The bounds rely on the rate and the readings, and on no clock.
- A chamber's folder holds one batch of lenses, which belongs to the first run that deposits there.
  A copy of that run's folder is refused there once the other copy has deposited without it.
  The chamber serves one controller at a time, and closes its shutter early if that one hangs up.
- Until a run has saved its first reading, any chamber with bare lenses is accepted for it.
- A controller waits 5 s for a chamber to start, and 30 s for an answer that's due.
- `new` refuses a recipe that misses its own tolerance, and a folder that already has a run.
- An index is from 1 to 10, a layer at most 1 mm, a color a whole number of nanometers up to 1 mm,
  and the time between readings whole seconds up to an hour. An unknown field in a recipe is refused.
- A layer is read often enough that one lost reading moves no color by more than a quarter of its
  band's width, as far as the recipe's `readings` allow. That's measured from the middle of the
  doubt, in steps of 0.25 nm.
- A rescue changes only thicknesses, and may leave a layer out. It's saved as a new revision even if
  the later layers stay as they were. The search stops at the first plan that passes.
- `run` and `rescue` judge the recipe that's in force again when they read a journal. If it doesn't
  pass and a layer is unfinished, they decide again as after a crash, but record an interruption only
  if a reading was lost. `run` checks the chamber first. Until then `status` still says "Ready", and
  marks the colors that are out of tolerance.
- If a complete run's recipe doesn't pass, they record nothing, say that the lenses may miss the
  tolerance, and exit with 1. `status` begins with the same line, and exits with 0.
- A recommendation to strip is final. `status` shows the closest plan that was found.
- A torn last line of the journal is moved to a file `torn-line-N` beside it, or `torn-line-N-2` and
  so on if that's taken. Damage anywhere else stops every command on that run, and the file is left
  as it is. So does a bad end that's too long to be one line. `status` and `history` move nothing,
  and warn that they've left a torn line out.
- `status` says "Running" whenever a controller has the run, even one that's waiting for a chamber.
- A paused `run` ends by the signal that it got. A chamber that's told to stop exits with 0.
