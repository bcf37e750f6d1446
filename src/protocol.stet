// What a controller and the chamber say to each other, as lines of JSON on CHAMBER/socket. The
// chamber sends a Greeting, and then answers each Order with a Reading once its shutter has closed.
import error
import json { Json }
import net
import streams
import system
import ./exposure { Exposure }
import ./history { RunId }

// Which run has coated the lenses, if any, and the last of its exposures that was carried out.
pub data Greeting {
  run: RunId? = none,
  last_step: Int = 0,
  last_stamp: Stamp,
  has_grown: Bool = true,  // An exposure may be cut short before it adds anything.
}

pub fn Greeting.shows_bare_lenses(self) -> Bool { @last_step == 0 or not @has_grown }

pub data Order { run: RunId, exposure: Exposure, stamp: Stamp }

// The checksum of an exposure's line in the journal. It covers the lines before, so it tells apart
// copies of a run that have gone separate ways. It isn't an optional, which a message could leave
// out, so a chamber that's too old to keep stamps is refused before anything is recorded.
pub type Stamp = unstamped | stamped(u32)

pub Greeting is Json
pub Order is Json

pub unique type Channel { pub readonly connection: net.Conn, lines: streams.LineReader }

pub fn Channel.new(take connection: net.Conn) -> Channel {
  Channel { connection, lines: streams.LineReader.new(system.no_limit) }
}

pub fn Channel.send<T: Json>(self, message: T) { @connection.add("{json.encode(message)}\n") }

// Returns none if the other side has hung up.
pub fn Channel.receive<T: Json + Owned>(edit self) -> T? {
  if not @connection.next_line(edit @lines) { return none }
  json.decode_strict<T>(@lines.line()) catch e { fail error.other("a message is malformed: {e}") }
}
