import system { FakeDisk, FakeLog }
import ./events { Rescue }
import ./samples
import ./story { Story }

with Fs, Disk, FileInfo, FileControl = FakeDisk.new(), Log = FakeLog.new()

fn create_example() { create("run", samples.header(samples.antireflection())) }

// Records an exposure of one second, whose reading is lost.
fn interrupt(edit journal: Journal) {
  journal.record(:exposure(journal.run.next_exposure(1)))
  journal.record(:interrupted(journal.run.bounded_layer()))
}

test "a run is never replaced by a new one" {
  create_example()
  expect create_example() fails Refusal.exists
}

test "a second controller is refused, and a reader isn't" {
  create_example()
  expect not read("run").has_controller
  var journal = Journal.open("run")
  expect Journal.open("run") fails Refusal.busy
  interrupt(edit journal)
  expect read("run").has_controller and read("run").history.run == journal.run
}

test "after each kind of event, the file says just what was recorded" {
  var story = Story.interrupted(samples.antireflection(), seconds: 1)
  story.rescue([13.5, 39.1, 49.1, 21.1, 35.5, 104.7])
  story.tell(:paused)
  story.expose(60)
  story.read()
  story.finish_layer()
  story.expose(1)
  story.lose_reading()
  story.strip(story.run.remaining)

  create_example()
  var journal = Journal.open("run")
  for at, event in story.told {
    journal.record(event)
    saved = read("run").history
    expect saved.entries.map(entry => entry.event) == story.told[..at + 1]
    expect saved.run == journal.run
  }
}

test "a rescue that's out of tolerance isn't written" {
  create_example()
  var journal = Journal.open("run")
  interrupt(edit journal)
  before = io.read("run/journal")
  bad = Rescue { revision: 1, remaining: [20, 39.1, 49.1, 21.1, 35.5, 104.7] }
  expect journal.record(:rescue(bad)) fails Refusal.out_of_tolerance
  expect io.read("run/journal") == before and journal.run.revision == 0
}

test "no exposure is written for a recipe that's read back and misses its tolerance" {
  var design = samples.antireflection()
  design.layers[0].nm = 30
  create("run", samples.header(design))
  var journal = Journal.open("run")
  before = io.read("run/journal")
  expect journal.record(:exposure(journal.run.next_exposure(1))) fails Refusal.unfit_recipe
  expect io.read("run/journal") == before
}

test "a rescue is in force only if it's on the disk, whenever the power fails" {
  create_example()
  Fs.power_loss_after = each(0..30)
  var revision = 0
  {
    var journal = Journal.open("run")
    interrupt(edit journal)
    good = Rescue { revision: 1, remaining: [13.5, 39.1, 49.1, 21.1, 35.5, 104.7] }
    journal.record(:rescue(good))
    revision = journal.run.revision
  } catch io.Error(_) {}

  Disk.restart(each(0..10))
  expect Journal.open("run").run.revision >= revision
}

test "a torn line is set aside, and the journal goes on from the line before" {
  create_example()
  io.save("run/journal", concat([io.read("run/journal"), "1234abcd \{\"at"]))
  var journal = Journal.open("run")
  interrupt(edit journal)
  expect io.read_text("run/torn-line-2") == `1234abcd {"at`
  expect read("run").history.entries.size == 2
}

test "a damaged journal is left as it is" {
  create_example()
  damaged = concat([io.read("run/journal"), "not\na record\n"])
  io.save("run/journal", damaged)
  expect Journal.open("run") fails history.Damaged { line_number: 2 }
  expect io.read("run/journal") == damaged
}

test "a second tear at the same line is kept beside the first" {
  create_example()
  for torn in ["first", "second"] {
    io.save("run/journal", concat([io.read("run/journal"), torn]))
    _ = Journal.open("run")
  }

  expect io.read_text("run/torn-line-2") == "first"
  expect io.read_text("run/torn-line-2-2") == "second"
}

test "the recipe that's in force is judged again by each measurement" {
  create_example()
  var story = Story.interrupted(samples.antireflection(), seconds: 30)
  story.rescue(story.run.remaining)
  io.save("run/journal", story.journal_lines().join(""))

  var journal = Journal.open("run")
  expect not journal.passes
  journal.record(:measurement(journal.run.next_measurement(1, Range.exactly(0))))
  expect journal.passes and read("run").history.run == journal.run
}

test "no exposure is written for a revision that was set by hand and misses its tolerance" {
  create_example()
  var journal = Journal.open("run")
  journal.record(:setting(journal.run.next_setting(6, 90)))
  expect journal.record(:exposure(journal.run.next_exposure(1))) fails Refusal.unfit_recipe
  journal.record(:setting(journal.run.next_setting(6, 104.2)))
  journal.record(:exposure(journal.run.next_exposure(1)))
  expect read("run").history.run == journal.run
}

test "a setting that misses its tolerance isn't written as lifting advice to strip" {
  create_example()
  var journal = Journal.open("run")
  journal.record(:setting(journal.run.next_setting(6, 90)))
  journal.record(:strip(events.Recommendation { closest: journal.run.remaining }))
  before = io.read("run/journal")
  setting = events.Setting { ..journal.run.next_setting(6, 91), lifts_advice: true }
  expect journal.record(:setting(setting)) fails Refusal.out_of_tolerance
  expect io.read("run/journal") == before
}
