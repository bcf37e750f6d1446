# coat

Coats lenses in a simulated chamber, and keeps a journal of the run. After a crash it bounds the
thickness of the interrupted layer, and saves either a revised recipe for what's still to come, or a
recommendation to strip the lenses.

## Try it
Build it with `stet build`, which writes tmp/main. This kills a run in its second layer, and
rescues it:

    coat=$PWD/tmp/main recipe=$PWD/examples/antireflection.json
    cd "$(mktemp -d)"
    $coat chamber bench --speed 50 &       # the chamber, 50 times as fast as a real one
    $coat check $recipe                    # what the recipe reflects
    $coat new batch $recipe                # start a journal in the folder batch
    timeout -s KILL 1.5 $coat run batch --chamber bench
    $coat status batch                     # "Interrupted in layer 2 of 6", with its bounds
    $coat inspect bench                    # the truth, which the controller can't see
    $coat rescue batch                     # decide, and deposit nothing. `run` would decide too
    $coat run batch --chamber bench        # "Complete, by revision 1."
    $coat history batch | grep -v step     # the whole run, less its exposures and readings
    kill $!

Ctrl-C, SIGTERM or SIGHUP pauses `run` after its next reading, so no rescue is needed. The exit code
is 1 if the lenses should be stripped or a recipe misses its tolerance, 2 for a bad command or
recipe, and 3 for trouble with the disk, the journal or the chamber.

## A recipe
[examples/antireflection.json](examples/antireflection.json) is one. Lengths have up to three
decimal places.

| Field | What it has |
|-|-|
| `glass_index` | The refractive index of the lens |
| `materials` | For each name, an `index` and a rate in `nm_per_second` |
| `layers` | A `material` and a thickness in `nm` for each, from the glass outward |
| `tolerance` | Bands of colors, `from_nm` to `to_nm` by `step_nm` (5), that have to be reflected from `min_percent` (0) to `max_percent` (100) |
| `readings` | Optional: the `shortest_seconds` (1) and `longest_seconds` (10) between readings |

## How it works
The chamber deposits only in short *exposures*, and the controller syncs each one to the journal
before it asks for it. So at most one reading is ever missing, and the layer is between its last
reading and the most that one exposure can add. Sensitive layers get shorter exposures.

A search then adjusts the rest of that layer and the later ones, until the coating is in tolerance
across that range, and across any that earlier crashes left. With 101 layers and 202 colors, a
rescue takes under a second, and giving up takes about five.

## What's proved
- The chamber is only asked for an exposure that the journal has just accepted and synced. The
  journal accepts one only for the first unfinished layer, by the recipe that's in force. A revised
  recipe comes into force only once it's been written and synced.
- No event alters a finished layer, whether it's new or replayed.
- A rescue is written only if it's within tolerance at every tested color and thickness. That's
  checked on every write. Colors are tested at both edges of each band and at most a step apart, and
  each uncertain layer at both ends of its range and at most 0.25 nm apart.
- Unless it's interrupted again, a run ends at just the thicknesses that its rescue was tested on.
- An interrupted layer's range widens by the most that its exposure can deposit, and the
  simulator's formula for growth never gives more.
- Once a reading is lost, no exposure is accepted before a rescue, and none ever after a
  recommendation to strip. None is sent if the chamber's count of exposures contradicts the journal.

## What's only tested
- The optics, against the textbook's matrix method. So is the choice of thicknesses to test
  together when several layers are uncertain, against every combination of their ends.
- That the search finds a rescue where there is one. It may miss one, and then recommends stripping.
- That sensitive layers are read most often.
- That the journal's bytes read back as the events that were written, and that a restart keeps them.
- That the true lenses stay within the journal's bounds and end up in tolerance, through kills,
  power cuts, torn writes, failing disks and two controllers at once.
