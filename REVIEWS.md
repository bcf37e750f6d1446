# Reviews

## 2027-01-08, at f63fc39
Three bugs, all seen in the built program. "The example" is examples/antireflection.json.

### Bugs, worst first
**1. A run coats bare lenses that its own measurement rules out, and calls the bad result good.**
Give the example `"readings": {"shortest_seconds": 10, "longest_seconds": 10}`, and start two
chambers, `a` and `b`.

    coat run batch --chamber a       # killed late in its first exposure, with 2.583 nm on the lenses
    coat measure batch 1 2.5 2.7     # which is true
    coat run batch --chamber b       # the wrong chamber

- Right: refuse `b` with exit code 3 (rules 3, 5 and 6 in NOTES.md). NOTES.md accepts bare lenses
  until the first reading, but this journal says that its lenses have at least 2.5 nm.
- Got: "Complete, by revision 1.", exit code 0 and no warning. `status` gives layer 1 as 13.600 to
  13.800 nm, and at most 0.1061% at 420 nm. `inspect b` shows 11.100 nm, so those lenses reflect
  0.468%, where 0.15% is allowed.

**2. Lenses are to be stripped though half a nanometer more on one layer saves them.** Use the
example's glass and materials, with:

    "layers": [
      {"material": "TiO2", "nm": 185.2}, {"material": "SiO2", "nm": 94.2},
      {"material": "TiO2", "nm": 58.5}, {"material": "MgF2", "nm": 99.6},
      {"material": "TiO2", "nm": 58.5}, {"material": "SiO2", "nm": 94.2}],
    "tolerance": [
      {"from_nm": 610, "to_nm": 610, "max_percent": 70.48},
      {"from_nm": 590, "to_nm": 590, "min_percent": 72.38, "max_percent": 72.5},
      {"from_nm": 430, "to_nm": 430, "max_percent": 44.43},
      {"from_nm": 580, "to_nm": 580, "max_percent": 73.04}],
    "readings": {"shortest_seconds": 3, "longest_seconds": 3}

Kill `run` in layer 5's first exposure, which leaves 0 to 0.990 nm, and run `rescue`.

- Right: a rescue, since NOTES.md has the search look near the old recipe. On a copy that's taken
  before `rescue`, `set copy 5 59` says "Ready", and that run ends with the true lenses in tolerance.
- Got: "no rescue was found: strip the lenses" and exit code 1. The same `set` is then too late.

It's rare. Of 4,778 strips with two layers to go, a grid found a rescue for three, which moved a
layer by 0.5, 1 and 15 nm. With one layer to go it found none in 14,941. README.md admits that the
search may miss, but the miss that it describes is one that "amounts to a new design".

**3. `status` doesn't say "Running" for an interrupted run that a controller has.** This one is
minor. Copy src/journals/lost to batch/journal, run `measure batch 3 24 25`, and start `run` with a
chamber that isn't up yet. Ask for `status` while it waits.

- Right: "Running", which NOTES.md promises even for a controller that's waiting for a chamber.
- Got: "Interrupted in layer 3 of 6. No rescue has been decided yet.", while `set` is refused
  because a controller has the run.

### Gaps for the owner to decide
README.md or NOTES.md allows each of these, and each can cost a batch.
- **Should `run` notice a journal that has lost only what came after its last exposure?** With bug
  1's recipe and 3.43 nm on layer 1, I measured 5.4 to 5.6, withdrew that, and put back the journal
  from before the withdrawal. `run` said "Complete", unwarned, and the lenses reflect 0.368% where
  0.15% is allowed. A lost `set` also passes unnoticed. A damaged last line does get a warning, but
  the command goes on.
- **Should a slip in `set` be able to condemn lenses for good?** Take one layer of 100 nm of MgF2,
  with at most 1.3% from 540 to 560 nm. I set it to 299, which passes, paused at 112.184 nm, and then
  typed 2990. That said "Held" and exited with 0, and `run` advised stripping. Setting 299 again
  doesn't lift the advice, and no measurement can, since an exact range can't be narrowed. It's
  rare: none of about 12,000 random settings after a crash and a rescue led to a strip.
- **Should `run` replace a held setting and deposit, without asking?** In a run like that one, 2985
  was replaced by 295.809 nm, which was deposited at once. It prints the rescue, and exits with 0.
- **Should `new` warn of a band that's tested too coarsely?** It accepts 468.085 nm of TiO2 for at
  most 5% from 440 to 550 nm with a `step_nm` of 110. That reflects 32% at 489 nm.

### What else was tried, and held
- 2,389 random runs that mix lost readings, rescues, `measure`, `withdraw` and `set`, with indexes
  from 1 to 10 and empty layers. A script wrote their exposures and readings. Every range, refusal
  and figure that it checked agreed with a separate model and the matrix method.
- Odd numbers, layers and recipes. Thirty `set`s at once. A setting, a measurement and a withdrawal
  torn at every byte.
- A journal that's replaced, overwritten, deleted or moved during `run`, which stops with 3. Linked
  folders, `nohup`, and a full or closed output.
- A killed chamber, exposures of 400 s in real time, and a controller that's suspended for 130 s.
- Odd names for a chamber's folder. `@b` and a name of 100 letters are refused, with a message.
- A million colors (0.7 s for `status`), 1,001 layers (0.1 s for a rescue) and a range of 1 mm
  (10 s). A whole run of a 41-layer infrared mirror, with 501 colors and up to 600 s between
  readings, took 87 s at the chamber's top speed, beside five hours of real depositing.

## 2027-01-09, at daff399
Two more bugs, both seen in the built program. The code is the same as in the review above.

### Bugs, worst first
**1. A layer grows after a true measurement, and the bad lenses are called good.** It takes a
chamber that stalls during an exposure and later comes back. Give the example
`"readings": {"shortest_seconds": 10, "longest_seconds": 10}`, and start `chamber bench --speed 20`.

    coat run batch --chamber bench   # SIGSTOP the chamber in step 2, so that `run` times out
    coat inspect bench               # layer 1 has 3.105 nm
    coat measure batch 1 3.005 3.205 # which is true. Then SIGCONT the chamber
    coat inspect bench               # 6.141 nm: the lost exposure has landed after all
    coat run batch --chamber bench

- Right: layer 1's range still holds the truth, or else the run is refused or warned of (rules 3 and
  5 in NOTES.md). README.md says that a measurement that's true when it's taken stays true as its
  layer grows, and nothing says to wait for the chamber before measuring.
- Got: "Complete, by revision 1.", exit code 0 and no warning. `status` gives layer 1 as 13.650 to
  13.750 nm, and at most 0.0918% at 460 nm. It has 16.686 nm, and reflects 0.514% there, where 0.15%
  is allowed.

A chamber that was stopped just before it got the order added nothing.

**2. Lenses are to be stripped though their own recipe still passes, unchanged.** Use the example's
glass and materials, with:

    "layers": [{"material": "MgF2", "nm": 99.6}, {"material": "TiO2", "nm": 58.5}],
    "tolerance": [
      {"from_nm": 680, "to_nm": 680, "min_percent": 36.4},
      {"from_nm": 430, "to_nm": 430, "min_percent": 31.2, "max_percent": 32.9}],
    "readings": {"shortest_seconds": 10, "longest_seconds": 10}

Kill `run` in its first exposure, which leaves 0 to 11 nm, and run `rescue`.

- Right: a rescue, since the search keeps near the old recipe, and that recipe itself passes. On a
  copy that's taken before `rescue`, `set copy 2 58.5` changes no thickness and says "Ready". That
  run ends with the true lenses in tolerance.
- Got: "no rescue was found: strip the lenses" and exit code 1. With a *stricter* tolerance, which
  adds `"max_percent": 40` at 680 nm, the same crash is rescued.

It's akin to bug 2 above, but here nothing had to change. It also happens with one layer to go:
58.5 nm of TiO2, for at least 31.72% at 510 nm and 30.29% at 690 nm, with 5 s between readings. It
takes tight limits. I set those of up to six colors within 0.1 points of what the unchanged recipe
reflects after a crash, and 5,449 of 93,373 such runs were stripped. None was, of 81,877 mirrors
with just one band.

### A gap for the owner to decide
- **Should a layer be read more often when its recipe is close to a limit?** NOTES.md goes by a
  band's width, so "at least 29.6%" counts as 70 points of room. 58.5 nm of TiO2, for at least that
  from 450 to 700 nm, has only 0.3 points, and is read every 10 s, the longest allowed. A crash then
  leaves 3.3 nm of doubt, no plan passes, and the lenses are stripped. With `longest_seconds` 1 the
  same crash is rescued. SPEC.md asks for readings "most often during sensitive layers".

### What else was tried, and held
- The bounds of 27,950 degenerate coatings, with equal indexes, films of air, exact quarter and half
  waves, and ranges of over a whole turn. Also those of 1,476 band-pass filters, with up to 20
  uncertain layers. A separate search by the matrix method found nothing outside them. With a dozen
  or more uncertain layers, a measurement can loosen a bound, by up to 0.6 points here. I didn't see
  that change a verdict.
- 2,344 rescues and strips of band-pass filters that crashed up to 16 times. The 140 runs that were
  completed met their limits at the colors that I checked. The slowest strip took 54 s, with 95
  layers and 15 crashes. Giving up on 301 layers after one crash took 7 s.
- A journal of 615,700 lines (0.2 s for `status`, `history` or `rescue`).
- Recipes with repeated fields, nulls, a byte-order mark or CRLF, or given twice or through a pipe.
  Materials whose names look like a journal's syntax. The largest and smallest whole numbers.
- Options in any order, and one folder for both a run and its chamber. Callers that send the chamber
  junk and hang up. A journal that's a symbolic link to another folder is refused, with exit code 3.
