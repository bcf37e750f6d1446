// The journal's format. Each line is a checksum and a JSON record, and the first is the header. A
// checksum also covers the lines before it, so a line can't be dropped or moved unnoticed.
import crc
import json { Json }
import ./events { Event, Reading, Rescue }
import ./recipe { Recipe }
import ./run { Run }
import ./thickness { Nm, Range, thickest }
import ./verdict

pub type RunId = Text where it.size == 32 and it.bytes.all(byte => byte is '0'..='9' | 'a'..='f')

pub data Header { run: RunId, at: Moment, recipe: Recipe }
pub data Entry { at: Moment, event: Event }

Header is Json { is_saved = true }
Entry is Json { is_saved = true }

pub data History {
  header: Header,
  entries: List<Entry>,
  run: Run,           // what the entries add up to
  stamps: List<u32>,  // the checksum of each exposure's line
  checksum: u32,      // of the last whole line
  size: Size,         // where that line ends. Anything further is a torn write.
}

pub data Damaged { line_number: Int }

pub data Line { text: Text, checksum: u32 }

// Whether the text is one line that says just this value, and follows a line with that checksum.
pub spec fn is_line_of<T: Json>(text: [u8], previous_checksum: u32, value: T) -> Bool {
  text == sealed(previous_checksum, record_in(text)) and json.spells(record_in(text), value)
}

// The checksum that the next line continues from.
pub spec fn checksum_of(text: [u8], previous_checksum: u32) -> u32 {
  crc.crc32c_of(previous_checksum, record_in(text))
}

spec fn sealed(previous_checksum: u32, record: [u8]) -> [u8] {
  Int(crc.crc32c_of(previous_checksum, record)).hex(8).bytes + [' '] + record + ['\n']
}

spec fn record_in(text: [u8]) -> [u8] {
  if text.size < 10 { [] } else { text[9..text.size - 1] }
}

pub fn Header.line(self) -> Line {
  claim is_line_of(result.text, 0, self) and result.checksum == checksum_of(result.text, 0)

  seal(0, json.encode(self))
}

pub fn Entry.line(self, previous_checksum: u32) -> Line {
  claim is_line_of(result.text, previous_checksum, self)
  claim result.checksum == checksum_of(result.text, previous_checksum)

  seal(previous_checksum, json.encode(self))
}

fn seal(previous_checksum: u32, record: Str) -> Line {
  claim result.text == sealed(previous_checksum, record) and record_in(result.text) == record
  claim result.checksum == checksum_of(result.text, previous_checksum)

  checksum = crc.crc32c(previous_checksum, record)
  Line { text: "{Int(checksum).hex(8)} {record}\n", checksum }
}

type Unsealed { record: [u8], checksum: u32, size: Size }

// Returns the first line of `bytes`, if it's whole.
fn unseal(previous_checksum: u32, bytes: [u8]) -> Unsealed? {
  claim if result is some(line) {
    line.size <= bytes.size
      and bytes[..line.size] == sealed(previous_checksum, line.record)
      and line.checksum == crc.crc32c_of(previous_checksum, line.record)
  }

  claim every record: List<u8> {
    if not record.has('\n') and sealed(previous_checksum, record).is_prefix_of(bytes) {
      result is some(line) and line.record == record
    }
  }

  end = try bytes.find('\n')
  (stated, some(record)) = bytes[..end].cut(' ') else return none
  checksum = crc.crc32c(previous_checksum, record)
  if stated != Int(checksum).hex(8).bytes { return none }
  Unsealed { record, checksum, size: end + 1 }
}

// Each line is synced before the next is written, so a crash can tear only the last. The header is
// saved whole or not at all. A bad line anywhere else is damage, and is never skipped.
pub fn replay(bytes: [u8]) -> History {
  claim if succeeds { result.size <= bytes.size }

  // The run starts from the header that was written.
  claim if succeeds { identical(result.run.design, result.header.recipe) }
  claim every text: List<u8> {
    every written: Header {
      if succeeds and is_line_of(text, 0, written) and text.is_prefix_of(bytes) {
        json.is_copy(result.header, written)
      }
    }
  }

  // It reads on until no whole line is left, and returns what that came to.
  claim if succeeds {
    last History.read_line(read, source) returned false
      and identical(result, read)
      and source == bytes
  }

  first = unseal(0, bytes) else fail Damaged { line_number: 1 }
  header = json.decode_saved<Header>(first.record) catch _ { fail Damaged { line_number: 1 } }
  var history = History {
    run: Run.new(header.recipe),
    header,
    entries: [],
    stamps: [],
    checksum: first.checksum,
    size: first.size,
  }

  while history.read_line(bytes) {}

  rest = bytes[history.size..]
  is_too_long = not rest.is_empty() and rest.size > longest_next_line(history.run)
  if is_too_long or is_over_a_line(history.checksum, rest) { fail history.damage_at_next_line() }
  history
}

// The most that a crash could have left of the next line.
fn longest_next_line(run: Run) -> Size {
  // A pause is shorter than any of these, and a recommendation to strip is shorter than a rescue.
  rescue: Event =
    :rescue(Rescue { revision: run.revision + 1, remaining: run.remaining.map(_ => thickest) })
  var longest: List<Event> = match run.phase {
    :ready => [:exposure(run.next_exposure(3600)), :finished(run.bounded_layer())]
    :exposing(open) => [
      :reading(Reading { step: open.step, growth: open.most_growth() }),
      :interrupted(run.bounded_layer()),
    ]
    :interrupted => [rescue]
    :condemned(_) | :complete => []
  }

  // A rescue can be as long as many other lines, so it's only allowed for where one is due.
  if run.phase is :ready and not verdict.passes(run) { longest.push(rescue) }

  // A measurement can't start above its layer's range, but it may end anywhere. A withdrawal or a
  // setting is shorter.
  if run.phase is not :exposing(_) {
    for layer in 1..=run.layer_number() {
      thickness = Range { low: run.deposited(layer).high, high: Nm.units(Int.max_value()) }
      longest.push(:measurement(run.next_measurement(layer, thickness)))
    }
  }

  at = Moment.epoch() + 1us  // A time is longest when it has microseconds.
  longest.map(event => Entry { at, event }.line(0).text.size).max()
    else panic("some event can always come next")
}

// Each entry's line has this once. A name can't, since its quotes are escaped.
const event_key = `"event":`

// Whether these bytes go on past the end of a line, even one whose newline was damaged.
fn is_over_a_line(previous_checksum: u32, bytes: [u8]) -> Bool {
  if bytes.find('\n') is some(end) and end + 1 < bytes.size { return true }
  if bytes.cut_bytes(event_key).1 is some(after) and after.contains(event_key) { return true }
  (stated, some(text)) = bytes.cut(' ') else return false
  var checksum = previous_checksum
  for at in 0..text.size - 2 {
    checksum = crc.crc32c(checksum, text[at..at + 1])
    if text[at] == '}' and stated == Int(checksum).hex(8).bytes { return true }
  }

  false
}

// Applies the next line of the journal, or returns false if there's no whole one.
fn History.read_line(edit self, bytes: [u8]) -> Bool {
  require @size <= bytes.size

  claim @size <= bytes.size and identical(@header, old @header)
  claim identical(@run.design, old @run.design)
  claim if succeeds and not result { identical(self, old self) }

  // A line that was written for an entry is read back as that entry, and its event is applied.
  claim every text: List<u8> {
    every entry: Entry {
      if is_line_of(text, old @checksum, entry)
          and text.is_prefix_of(bytes[old @size..])
          and (old @run).allows(entry.event) {
        succeeds
          and result
          and @entries == old @entries + [entry]
          and identical(@run, (old @run).after(entry.event))
          and @checksum == checksum_of(text, old @checksum)
          and @size == old @size + text.size
      }
    }
  }

  line = unseal(@checksum, bytes[@size..]) else return false
  entry = json.decode_saved<Entry>(line.record) catch _ { fail @damage_at_next_line() }
  @run.apply(entry.event) catch _ { fail @damage_at_next_line() }
  if entry.event is :exposure(_) { @stamps.push(line.checksum) }
  @entries.push(entry)
  (@checksum, @size) = (line.checksum, @size + line.size)
  true
}

fn History.damage_at_next_line(self) -> Damaged { Damaged { line_number: @entries.size + 2 } }
