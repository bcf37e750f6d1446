import ./events { Reading, Rescue }
import ./samples
import ./story { Story }
import ./thickness

fn header() -> Header { samples.header(samples.antireflection()) }

// A layer that's interrupted, rescued and finished.
fn rescued_layer() -> List<Event> {
  var story = Story.interrupted(samples.antireflection(), seconds: 2)
  story.rescue([0.5, 39, 49, 21, 35, 104])
  story.expose(2)
  story.read()
  story.finish_layer()
  story.told
}

fn lines_of(told: [Event]) -> List<Text> { samples.journal_lines(samples.antireflection(), told) }

test "a journal reads back as it was written" {
  text = lines_of(rescued_layer()).join("")
  history = replay(text)
  expect history.header == header() and history.entries.map(entry => entry.event) == rescued_layer()
  expect history.size == text.size and history.run.finished[0].describe() == "0.500 to 1.160"
}

test "a journal that's cut anywhere keeps each whole line" {
  lines = lines_of(rescued_layer())
  text = lines.join("")
  for size in lines[0].size..=text.size {
    history = replay(text[..size])
    whole = text[..size].count("\n")
    expect history.entries.size == whole - 1 and history.size == lines[..whole].join("").size
  }

  expect replay(text[..lines[0].size - 1]) fails Damaged { line_number: 1 }
}

test "a changed byte is damage, unless it may be a torn last line" (position: u16, flip: u8) {
  lines = lines_of(rescued_layer())
  var bytes = copy lines.join("").bytes
  at = Int(position) % lines[..6].join("").size
  line_number = bytes[..at].count(byte => byte == '\n') + 1
  bytes[at] ^= max(flip, 1)
  expect replay(bytes) fails damage and damage.line_number == line_number
}

test "a lost newline is damage if a line follows it, and is torn if none does" {
  lines = lines_of(rescued_layer())
  var joined = copy lines.join("").bytes, unended = copy lines.join("").bytes
  joined[lines[..6].join("").size - 1] = 0
  expect replay(joined) fails Damaged { line_number: 6 }
  unended[unended.size - 1] = 0
  expect replay(unended).entries.size == 5
}

test "a last line with a hole in it is torn" {
  var bytes = copy lines_of(rescued_layer()).join("").bytes
  bytes[bytes.size - 20] = 0
  expect replay(bytes).entries.size == 5
}

test "lines that were dropped or swapped are damage" {
  var dropped = lines_of(rescued_layer()), swapped = lines_of(rescued_layer())
  dropped.remove_range(1, 3)
  swapped.swap(1, 2)
  expect replay(dropped.join("")) fails Damaged { line_number: 2 }
  expect replay(swapped.join("")) fails Damaged { line_number: 2 }
}

test "a whole line that breaks the run's rules is damage, even at the end" {
  expect replay(lines_of(rescued_layer() + [rescued_layer()[3]]).join("")) fails Damaged {
    line_number: 8,
  }
}

test "a line with the right checksum is damage if it isn't a record of its kind" {
  expect replay(seal(0, "\{}").text) fails Damaged { line_number: 1 }
  first = header().line()
  expect replay(first.text + seal(first.checksum, "\{}").text) fails Damaged { line_number: 2 }
}

test "a sector of zeros over the last few lines is damage, and not one torn line" {
  lines = lines_of(rescued_layer())
  var bytes = copy lines.join("").bytes
  for edit byte in bytes[bytes.size - 512..] { byte = 0 }

  expect replay(bytes) fails Damaged { line_number: 3 }
}

test "damage across the last two lines isn't one torn line" {
  lines = lines_of(rescued_layer())
  var bytes = copy lines.join("").bytes
  end = lines[..6].join("").size
  (bytes[end - 2], bytes[end - 1]) = (0, 0)
  expect replay(bytes) fails Damaged { line_number: 6 }
}

test "whatever stretch is overwritten, it's damage if it starts before the last line" (
  count: u8,
  from_end: u16,
  size: u16,
  fill: u8,
) {
  lines = lines_of(rescued_layer().first_items(2 + Int(count) % 5))
  var bytes = copy lines.join("").bytes
  before_last = lines[..lines.size - 1].join("").size
  start = before_last - 1 - Int(from_end) % before_last
  line_number = bytes[..start].count(byte => byte == '\n') + 1
  first = bytes[start]
  for edit byte in bytes[start..min(start + 1 + Int(size), bytes.size)] { byte = fill }

  if first == fill { bytes[start] ^= 1 }
  expect replay(bytes) fails damage and damage.line_number == line_number
}

// A rescue of this many layers could be longer than it and the line after it are.
test "damage across a long rescue and the last line isn't one torn line" {
  var story = Story.interrupted(samples.of_indexes(1.52, List.filled(101, 2.0)), seconds: 2)
  story.rescue(story.run.remaining)
  story.expose(2)

  lines = story.journal_lines()
  var bytes = copy lines.join("").bytes
  end = lines[..4].join("").size
  for edit byte in bytes[end - 20..end + each(0, 10, 30)] { byte = 0 }

  expect replay(bytes) fails Damaged { line_number: 4 }
}

test "whatever a crash leaves of one line is torn, however long that line could be" (
  kept: u8,
  seconds: recipe.Seconds,
  plan: [thickness.Amount; 6],
  micros: u32,
) {
  count = each(0..6)
  told = rescued_layer()[..count]
  past = replay(lines_of(told).join(""))
  run = past.run
  next: List<Event> = match run.phase {
    :ready => [:exposure(run.next_exposure(seconds)), :finished(run.bounded_layer()), :paused]
    :exposing(open) => [
      :reading(Reading { step: open.step, growth: open.most_growth() }),
      :interrupted(run.bounded_layer()),
    ]
    else => [
      :rescue(Rescue { revision: 1, remaining: plan }),
      :strip(events.Recommendation { closest: plan }),
    ]
  }

  at = Moment.checked_from_micros(1_800_000_000_000_000 + Int(micros)) else panic("it's in 2027")
  for event in next.filter(event => run.allows(event)) {
    var torn = copy Entry { at, event }.line(past.checksum).text.bytes
    for edit byte in torn[Int(kept) % torn.size..] { byte = 0 }

    expect replay(concat([lines_of(told).join(""), torn])).entries.size == count
  }
}

test "a long rescue with no interruption before it can be torn, but only where one is due" {
  var design = samples.of_indexes(1.52, List.filled(101, 2.0))
  rescue: Event = :rescue(Rescue { revision: 1, remaining: Run.new(design).remaining })
  expect replay(samples.journal_lines(design, [rescue]).join("").trim_end()) fails Damaged {
    line_number: 2,
  }

  design.tolerance[0].min_percent = 99.0
  expect replay(samples.journal_lines(design, [rescue]).join("").trim_end()).entries.is_empty()
}

// Whether the run was interrupted, is ready, should be stripped or is complete, it can be measured.
fn stopped_stories() -> List<List<Event>> {
  plan: events.Plan = [0, 0, 0, 0, 0, 0]
  interrupted = Story.interrupted(samples.antireflection(), seconds: 2)
  var stripped = copy interrupted, complete = copy interrupted
  stripped.strip(plan)
  complete.rescue(plan)
  for _ in plan { complete.finish_layer() }

  [interrupted.told, rescued_layer(), stripped.told, complete.told]
}

test "a measurement's line can be torn, however high it ends" {
  told = each(stopped_stories())
  past = replay(lines_of(told).join(""))
  thickness = Range { low: 0.5, high: Nm.units(Int.max_value()) }
  event: Event = :measurement(past.run.next_measurement(1, thickness))
  line = Entry { at: Moment.epoch() + 1us, event }.line(past.checksum).text
  expect replay(lines_of(told).join("") + line).entries.last()?.event == event
  expect replay(concat([lines_of(told).join(""), List.filled(line.size, u8(0))])) == past
}

test "zeros over two measurements are damage, even after a run has ended" {
  var told = each(stopped_stories())
  whole = lines_of(told).join("").size
  for number in 1..=2 {
    told.push(:measurement(events.Measurement {
      number,
      layer: 1,
      thickness: Range { low: 0, high: 9 },
    }))
  }

  var bytes = copy lines_of(told).join("").bytes
  for edit byte in bytes[whole..] { byte = 0 }

  expect replay(bytes) fails damage and damage.line_number == told.size
}

test "a withdrawal's line can be torn, and zeros over two of them are damage" {
  var told = each(stopped_stories())
  thickness = Range { low: 0, high: 9 }
  for number in 1..=2 {
    told.push(:measurement(events.Measurement { number, layer: 1, thickness }))
  }

  for measurement in 1..=2 { told.push(:withdrawal(events.Withdrawal { measurement })) }

  lines = lines_of(told)
  var bytes = copy lines.join("").bytes
  for edit byte in bytes[lines[..told.size].join("").size..] { byte = 0 }

  run = replay(bytes).run
  expect run.standing.size == 1

  // On a run that's ready, the two could be one exposure, whose line is longer than both.
  if run.phase is :ready { return }
  for edit byte in bytes[lines[..told.size - 1].join("").size..] { byte = 0 }

  expect replay(bytes) fails damage and damage.line_number == told.size
}

test "a setting's line can be torn, and zeros over two of them are damage" {
  var told = each(stopped_stories())
  run = replay(lines_of(told).join("")).run
  nm: thickness.Amount = if run.phase is :complete { 0 } else { thickest }
  for later in 1..=2 {
    told.push(:setting(events.Setting { revision: run.revision + later, layer: 6, nm }))
  }

  lines = lines_of(told)
  var bytes = copy lines.join("").bytes
  for edit byte in bytes[lines[..told.size].join("").size..] { byte = 0 }

  expect replay(bytes).run.revision == run.revision + 1
  for edit byte in bytes[lines[..told.size - 1].join("").size..] { byte = 0 }

  expect replay(bytes) fails damage and damage.line_number == told.size
}
