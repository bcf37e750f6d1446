// What a controller and the chamber say to each other, as lines of JSON on CHAMBER/socket. The
// chamber sends a Greeting, and then answers each Order with a Reading once its shutter has closed.
import error
import json { Json }
import net
import streams
import system
import ./exposure { Exposure }
import ./history { RunId }

// Which run has coated the lenses, if any, and the last of its exposures that was carried out.
pub data Greeting {
  run: RunId? = none,
  last_step: Int = 0,
  last_stamp: Stamp,

  // The count doesn't say this, since an exposure may be cut short before it adds anything. A
  // chamber from an earlier build doesn't send it, and the default then rules nothing out.
  may_have_grown: Bool = true,
}

// It's the only test for bare lenses. The count is here for the sake of those earlier chambers.
pub fn Greeting.shows_bare_lenses(self) -> Bool { @last_step == 0 or not @may_have_grown }

pub data Order { run: RunId, exposure: Exposure, stamp: Stamp }

// The checksum of an exposure's line in the journal. It covers the lines before, so it tells apart
// copies of a run that have gone separate ways. It isn't an optional, which a message could leave
// out, so a chamber that's too old to keep stamps is refused before anything is recorded.
pub type Stamp = unstamped | stamped(u32)

pub Greeting is Json { may_have_grown as "has_grown" }
pub Order is Json

pub unique type Channel { pub readonly connection: net.Conn, lines: streams.LineReader }

pub fn Channel.new(take connection: net.Conn) -> Channel {
  Channel { connection, lines: streams.LineReader.new(system.no_limit) }
}

pub fn Channel.send<T: Json>(self, message: T) { @connection.add("{json.encode(message)}\n") }

// Returns none if the other side has hung up.
pub fn Channel.receive<T: Json + Owned>(edit self) -> T? {
  if not @connection.next_line(edit @lines) { return none }
  json.decode_strict<T>(@lines.line()) catch e { fail error.other("a message is malformed: {e}") }
}

test "a greeting shows bare lenses by what has grown, or else by its count of exposures" {
  (fields, is_bare) = each(
    (`"last_step": 0`, true),
    (`"last_step": 1`, false),
    (`"last_step": 1, "has_grown": false`, true),
    (`"last_step": 1, "has_grown": true`, false),
  )

  greeting = json.decode_strict<Greeting>("\{\"last_stamp\": \"unstamped\", {fields}}")
  expect greeting.shows_bare_lenses() == is_bare
}
