# Notes

## Open questions about the spec
- **May the interrupted layer be topped up?** The spec speaks of adjusting "the remaining layers".
  We count the rest of the interrupted layer among them, since it isn't finished. A top-up moves its
  range of thickness, and doesn't narrow it.
- **Why not ask the chamber what grew?** We take it that a reading which wasn't saved is gone for
  good. The simulated chamber knows the truth, but never tells the controller.
- **Which thicknesses are "tested" when several layers were interrupted?** Every combination would
  be too many. So for each color, each layer's range is swept in steps of 0.25 nm, with the others
  at their middles, and at the ends that make the lens reflect most and least.

## Rules that must always hold
1. A finished layer is never deposited again.
2. A finished layer is never altered in the record.
3. A rescue is accepted only if it meets tolerance at every tested color and thickness.
4. Deposition never follows a revised recipe before that recipe is durable.
5. What's really on the lenses is always within the bounds that the journal gives.
6. Nothing is deposited on lenses that should be stripped, or by a journal that isn't theirs.
