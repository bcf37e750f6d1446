import ./events { Reading, Rescue }
import ./samples

fn header() -> Header { samples.header(samples.antireflection()) }

// A layer that's interrupted, rescued and finished.
fn story() -> List<Event> {
  var run = Run.new(samples.antireflection()), told = List<Event>()
  for step in 0..6 {
    event: Event = match step {
      0 | 3 => :exposure(run.next_exposure(2))
      1 => :interrupted(run.bounded_layer())
      2 => :rescue(Rescue { revision: 1, remaining: [0.5, 39, 49, 21, 35, 104] })
      4 => :reading(Reading { step: 2, growth: 0.5 })
      else => :finished(run.bounded_layer())
    }

    run.apply(event) catch _ { panic("the story is in order") }
    told.push(event)
  }

  told
}

fn lines_of(told: [Event]) -> List<Text> { samples.journal_lines(samples.antireflection(), told) }

test "a journal reads back as it was written" {
  text = lines_of(story()).join("")
  history = replay(text)
  expect history.header == header() and history.entries.map(entry => entry.event) == story()
  expect history.size == text.size and history.run.finished[0].describe() == "0.500 to 1.160"
}

test "a journal that's cut anywhere keeps each whole line" {
  lines = lines_of(story())
  text = lines.join("")
  for size in lines[0].size..=text.size {
    history = replay(text[..size])
    whole = text[..size].count("\n")
    expect history.entries.size == whole - 1 and history.size == lines[..whole].join("").size
  }

  expect replay(text[..lines[0].size - 1]) fails Damaged { line_number: 1 }
}

test "a changed byte is damage, unless it may be a torn last line" (position: u16, flip: u8) {
  lines = lines_of(story())
  var bytes = copy lines.join("").bytes
  at = Int(position) % lines[..6].join("").size
  line_number = bytes[..at].count(byte => byte == '\n') + 1
  bytes[at] ^= max(flip, 1)
  expect replay(bytes) fails damage and damage.line_number == line_number
}

test "a lost newline is damage if a line follows it, and is torn if none does" {
  lines = lines_of(story())
  var joined = copy lines.join("").bytes, unended = copy lines.join("").bytes
  joined[lines[..6].join("").size - 1] = 0
  expect replay(joined) fails Damaged { line_number: 6 }
  unended[unended.size - 1] = 0
  expect replay(unended).entries.size == 5
}

test "a last line with a hole in it is torn" {
  var bytes = copy lines_of(story()).join("").bytes
  bytes[bytes.size - 20] = 0
  expect replay(bytes).entries.size == 5
}

test "lines that were dropped or swapped are damage" {
  var dropped = lines_of(story()), swapped = lines_of(story())
  dropped.remove_range(1, 3)
  swapped.swap(1, 2)
  expect replay(dropped.join("")) fails Damaged { line_number: 2 }
  expect replay(swapped.join("")) fails Damaged { line_number: 2 }
}

test "a whole line that breaks the run's rules is damage, even at the end" {
  expect replay(lines_of(story() + [story()[3]]).join("")) fails Damaged { line_number: 8 }
}

test "a line with the right checksum is damage if it isn't a record of its kind" {
  expect replay(seal(0, "\{}").text) fails Damaged { line_number: 1 }
  first = header().line()
  expect replay(first.text + seal(first.checksum, "\{}").text) fails Damaged { line_number: 2 }
}

test "a sector of zeros over the last few lines is damage, and not one torn line" {
  lines = lines_of(story())
  var bytes = copy lines.join("").bytes
  for edit byte in bytes[bytes.size - 512..] { byte = 0 }

  expect replay(bytes) fails Damaged { line_number: 3 }
}

test "damage across the last two lines isn't one torn line" {
  lines = lines_of(story())
  var bytes = copy lines.join("").bytes
  end = lines[..6].join("").size
  (bytes[end - 2], bytes[end - 1]) = (0, 0)
  expect replay(bytes) fails Damaged { line_number: 6 }
}
