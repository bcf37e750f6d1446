# Reviews

## 2027-01-08, at f63fc39
Three bugs, all seen in the built program. "The example" is examples/antireflection.json.

### Bugs, worst first
**1. A run coats bare lenses that its own measurement rules out, and calls the bad result good.**
Give the example `"readings": {"shortest_seconds": 10, "longest_seconds": 10}`, and start two
chambers, `a` and `b`.

    coat run batch --chamber a       # killed late in its first exposure, with 2.583 nm on the lenses
    coat measure batch 1 2.5 2.7     # which is true
    coat run batch --chamber b       # the wrong chamber

- Right: refuse `b` with exit code 3 (rules 3, 5 and 6 in NOTES.md). NOTES.md accepts bare lenses
  until the first reading, but this journal says that its lenses have at least 2.5 nm.
- Got: "Complete, by revision 1.", exit code 0 and no warning. `status` gives layer 1 as 13.600 to
  13.800 nm, and at most 0.1061% at 420 nm. `inspect b` shows 11.100 nm, so those lenses reflect
  0.468%, where 0.15% is allowed.

**2. Lenses are to be stripped though half a nanometer more on one layer saves them.** Use the
example's glass and materials, with:

    "layers": [
      {"material": "TiO2", "nm": 185.2}, {"material": "SiO2", "nm": 94.2},
      {"material": "TiO2", "nm": 58.5}, {"material": "MgF2", "nm": 99.6},
      {"material": "TiO2", "nm": 58.5}, {"material": "SiO2", "nm": 94.2}],
    "tolerance": [
      {"from_nm": 610, "to_nm": 610, "max_percent": 70.48},
      {"from_nm": 590, "to_nm": 590, "min_percent": 72.38, "max_percent": 72.5},
      {"from_nm": 430, "to_nm": 430, "max_percent": 44.43},
      {"from_nm": 580, "to_nm": 580, "max_percent": 73.04}],
    "readings": {"shortest_seconds": 3, "longest_seconds": 3}

Kill `run` in layer 5's first exposure, which leaves 0 to 0.990 nm, and run `rescue`.

- Right: a rescue, since NOTES.md has the search look near the old recipe. On a copy that's taken
  before `rescue`, `set copy 5 59` says "Ready", and that run ends with the true lenses in tolerance.
- Got: "no rescue was found: strip the lenses" and exit code 1. The same `set` is then too late.

It's rare. Of 4,778 strips with two layers to go, a grid found a rescue for three, which moved a
layer by 0.5, 1 and 15 nm. With one layer to go it found none in 14,941. README.md admits that the
search may miss, but the miss that it describes is one that "amounts to a new design".

**3. `status` doesn't say "Running" for an interrupted run that a controller has.** This one is
minor. Copy src/journals/lost to batch/journal, run `measure batch 3 24 25`, and start `run` with a
chamber that isn't up yet. Ask for `status` while it waits.

- Right: "Running", which NOTES.md promises even for a controller that's waiting for a chamber.
- Got: "Interrupted in layer 3 of 6. No rescue has been decided yet.", while `set` is refused
  because a controller has the run.

### Gaps for the owner to decide
README.md or NOTES.md allows each of these, and each can cost a batch.
- **Should `run` notice a journal that has lost only what came after its last exposure?** With bug
  1's recipe and 3.43 nm on layer 1, I measured 5.4 to 5.6, withdrew that, and put back the journal
  from before the withdrawal. `run` said "Complete", unwarned, and the lenses reflect 0.368% where
  0.15% is allowed. A lost `set` also passes unnoticed. A damaged last line does get a warning, but
  the command goes on.
- **Should a slip in `set` be able to condemn lenses for good?** Take one layer of 100 nm of MgF2,
  with at most 1.3% from 540 to 560 nm. I set it to 299, which passes, paused at 112.184 nm, and then
  typed 2990. That said "Held" and exited with 0, and `run` advised stripping. Setting 299 again
  doesn't lift the advice, and no measurement can, since an exact range can't be narrowed. It's
  rare: none of about 12,000 random settings after a crash and a rescue led to a strip.
- **Should `run` replace a held setting and deposit, without asking?** In a run like that one, 2985
  was replaced by 295.809 nm, which was deposited at once. It prints the rescue, and exits with 0.
- **Should `new` warn of a band that's tested too coarsely?** It accepts 468.085 nm of TiO2 for at
  most 5% from 440 to 550 nm with a `step_nm` of 110. That reflects 32% at 489 nm.

### What else was tried, and held
- 2,389 random runs that mix lost readings, rescues, `measure`, `withdraw` and `set`, with indexes
  from 1 to 10 and empty layers. A script wrote their exposures and readings. Every range, refusal
  and figure that it checked agreed with a separate model and the matrix method.
- Odd numbers, layers and recipes. Thirty `set`s at once. A setting, a measurement and a withdrawal
  torn at every byte.
- A journal that's replaced, overwritten, deleted or moved during `run`, which stops with 3. Linked
  folders, `nohup`, and a full or closed output.
- A killed chamber, exposures of 400 s in real time, and a controller that's suspended for 130 s.
- Odd names for a chamber's folder. `@b` and a name of 100 letters are refused, with a message.
- A million colors (0.7 s for `status`), 1,001 layers (0.1 s for a rescue) and a range of 1 mm
  (10 s). A whole run of a 41-layer infrared mirror, with 501 colors and up to 600 s between
  readings, took 87 s at the chamber's top speed, beside five hours of real depositing.
