// A run's folder, and the journal in it. This is the only code that writes there.
import io
import ./events { Event }
import ./history { Entry, Header, History, RunId }
import ./run { Run }
import ./thickness { Range }
import ./tolerance
import ./verdict

// Only one controller at a time has a run's journal open. `run` never gets ahead of the disk.
pub unique type Journal {
  pub readonly id: RunId,
  pub readonly run: Run,
  pub readonly stamps: List<u32>,  // the checksum of each exposure's line
  pub readonly passes: Bool,       // `verdict.passes(run)`, which is too slow to ask at each event
  checksum: u32,
  log: io.Appender,
  lock: io.Lock,

  // The thicknesses that `passes` was judged on. The claim below can't call `run.outlook()` for
  // them, since that isn't proved to return.
  judged: ProofOnly<List<Range>>,
}
  // Whether the run was just written or was read back, the verdict is never stale.
  claim if @run.phase is :interrupted | :condemned(_) {
    not @passes
  } else {
    @run.ends_at(@judged) and @passes == tolerance.is_met(@run.design, @judged)
  }

  // Nothing that's recorded alters a finished layer.
  claim every method {
    old @run.finished.size <= @run.finished.size
      and @run.finished[..old @run.finished.size] == old @run.finished
  }

pub table Refusal  | message: Str {
  exists           | "there's already a run in that folder"
  busy             | "another controller is working on that run"
  out_of_tolerance | "that rescue doesn't meet the tolerance"
  unfit_recipe     | "the recipe that's in force doesn't meet the tolerance"
}

// Long enough to outlast a command that's only reading.
const lock_wait = 2s

fn file_in(folder: Path) -> Path { "{folder}/journal" }

pub fn create(folder: Path, header: Header) {
  // A journal starts as its header's line, and never replaces another.
  claim never uses files except [io.make_folders, io.save_new]
  claim if succeeds {
    last io.save_new(path, text) returned _
      and path == file_in(folder)
      and history.is_line_of(text, 0, header)
  }

  io.make_folders(folder)
  io.save_new(file_in(folder), header.line().text) catch io.Error { reason: :exists, .. } {
    fail Refusal.exists
  }
}

pub data Snapshot { history: History, has_controller: Bool }

// Reads a run without disturbing its controller, if it has one.
pub fn read(folder: Path) -> Snapshot {
  claim never uses files except [io.read, io.lock]

  _lock = io.lock("{folder}/", 0s, shared: true) catch io.Error { reason: :busy, .. } {
    return Snapshot { history: history.replay(io.read(file_in(folder))), has_controller: true }
  }

  // Nobody is writing, so a part of a line isn't one that's on its way.
  bytes = io.read(file_in(folder))
  past = history.replay(bytes)
  if past.size < bytes.size {
    Log.line("coat: the journal's last line is torn or damaged, and is left out")
  }

  Snapshot { history: past, has_controller: false }
}

pub fn Journal.open(folder: Path) -> Journal {
  // What's replayed is saved again before it's acted on, with only a torn end left off.
  claim if succeeds {
    last io.read(_, _) returned found
      and last history.replay(_) returned past
      and last io.save(_, saved, _) returned _
      and saved == found[..past.size]
  }

  // No byte is lost. Only the journal is ever replaced, and only once its torn end is in a new
  // file.
  claim never uses files except [io.lock, io.read, io.save, io.save_new, io.open_appender]
  claim before io.save(path, kept, _) {
    path == file_in(folder)
      and last io.read(_, _) returned found
      and (kept == found or (last io.save_new(_, torn) returned _ and kept + torn == found))
  }

  // The journal goes on from just what that file says, and adds to the same file.
  claim before history.replay(bytes) {
    last io.read(path, _) returned found and path == file_in(folder) and found == bytes
  }

  claim before io.open_appender(path, _) {
    path == file_in(folder) and last io.save(saved, _, _) returned _ and saved == path
  }

  claim if succeeds {
    last history.replay(_) returned past
      and identical(result.run, past.run)
      and result.id == past.header.run
      and result.stamps == past.stamps
      and result.checksum == past.checksum
  }

  // The system releases the lock however this process ends, so a crash doesn't leave it stale.
  lock = io.lock("{folder}/", lock_wait) catch io.Error { reason: :busy, .. } { fail Refusal.busy }
  bytes = io.read(file_in(folder))
  History { header, entries, run, stamps, checksum, size } = history.replay(bytes)

  // A checksum doesn't say who wrote a line, or how that program judged it.
  passes = verdict.passes(run)

  if size < bytes.size {
    name = set_aside(folder, entries.size + 2, bytes[size..])
    Log.line("coat: the journal's last line was torn, and is set aside as {name}")
  }

  // After a failed sync, Linux may still serve bytes that no later sync will save. So what was read
  // is only known to be durable once it's in a new file.
  io.save(file_in(folder), bytes[..size])
  Journal {
    id: header.run,
    passes,
    judged: outlook_for_proofs(run),
    run,
    stamps,
    checksum,
    log: io.open_appender(file_in(folder)),
    lock,
  }
}

// The call has to be made for real, so that a proof knows that it returned.
fn outlook_for_proofs(run: Run) -> ProofOnly<List<Range>> {
  outlook = run.outlook()
  proof_only(outlook)
}

// Saves a torn line in a new file, and returns its name. The same line may have been torn before.
fn set_aside(folder: Path, line_number: Int, torn: [u8]) -> Text {
  claim if succeeds { last io.save_new(_, saved) returned _ and saved == torn }

  var tears = 0
  loop {
    tears += 1
    name = if tears == 1 { "torn-line-{line_number}" } else { "torn-line-{line_number}-{tears}" }
    io.save_new("{folder}/{name}", torn) catch io.Error { reason: :exists, .. } { continue }
    return name
  }
}

// Makes the event durable, and only then applies it.
pub fn Journal.record(edit self, event: Event) {
  claim before io.Appender.add(_, _) { (old @run).allows(event) }

  // A rescue is never written unless it meets tolerance over all that the lenses may be.
  claim before io.Appender.add(_, _) {
    if event is :rescue(rescue) {
      tolerance.is_met(old @run.design, (old @run).outlook_with(rescue.remaining))
    }
  }

  // Nor is an exposure, unless its recipe does.
  claim before io.Appender.add(_, _) {
    if event is :exposure(_) {
      (old @run).ends_at(old @judged) and tolerance.is_met(old @run.design, old @judged)
    }
  }

  // Advice to strip ends only by a measurement, which leaves the run to be decided, or by a setting
  // that passes.
  claim if old @run.phase is :condemned(_) and @run.phase is not :condemned(_) {
    (event is :measurement(_) and @run.phase is :interrupted)
      or (event is :setting(_) and @run.phase is :ready and @passes)
  }

  // An exposure is only accepted for the first unfinished layer, and by the recipe that's in force.
  claim if succeeds and event is :exposure(open) {
    old @run.phase is :ready
      and open.layer == old @run.finished.size + 1
      and open.revision == old @run.revision
      and open.limit == old @run.remaining[0]
  }

  // Just one line is added. It says this event, and its checksum continues from the line before.
  claim io.Appender.add.calls.size <= 1
  claim never uses files except [io.Appender.add, io.Appender.sync]
  claim before io.Appender.add(_, text) {
    any entry: Entry {
      entry.event == event and history.is_line_of(text, old @checksum, entry)
    }
  }

  claim if succeeds {
    last io.Appender.add(_, text) returned _
      and @checksum == history.checksum_of(text, old @checksum)
  }

  // The recipe that's in force changes only by a rescue or a setting, and nothing changes without a
  // sync.
  claim if event is not :rescue(_) | :setting(_) { @run.revision == old @run.revision }
  claim if succeeds { io.Appender.add returned _ }
  claim after io.Appender.add(_, _) returned _ {
    if succeeds { io.Appender.sync returned _ }
  }

  claim if succeeds { identical(@run, (old @run).after(event)) }
  claim if fails { identical(@run, old @run) }
  claim @id == old @id

  next = @run.after(event)
  passes = @passes_after(event, next)
  if not passes and refusal_unless_passing(event) is some(refusal) { fail refusal }

  line = Entry { at: Clock.now(), event }.line(@checksum)
  @log.add(line.text)
  @log.sync()
  if event is :exposure(_) { @stamps.push(line.checksum) }
  if not keeps_verdict(event) { @judged = outlook_for_proofs(next) }
  (@run, @passes, @checksum) = (next, passes, line.checksum)
}

// What `verdict.passes(next)` says. A rescue is asked about by its plan, which comes to the same,
// since the proof that it was judged needs to see that very call.
fn Journal.passes_after(self, event: Event, next: Run) -> Bool {
  if keeps_verdict(event) { return @passes }
  if event is :rescue(rescue) { return verdict.would_pass(@run, rescue.remaining) }
  verdict.passes(next)
}

// These events only carry out the recipe that's in force, so the run still ends where it would
// have.
fn keeps_verdict(event: Event) -> Bool {
  event is :exposure(_) | :reading(_) | :finished(_) | :paused
}

// Some events are only recorded if the recipe that they leave in force passes.
fn refusal_unless_passing(event: Event) -> Refusal? {
  match event {
    :exposure(_) => :unfit_recipe
    :rescue(_) => :out_of_tolerance
    :setting(setting) if setting.lifts_advice => :out_of_tolerance
    else => none
  }
}
