// Feeds a run's recipe to the chamber. It's the same after a crash as on a fresh start, since all
// that it knows comes from the journal.
import error
import sockets { SignalQueue }
import unix { SignalKind }
import ./events { Event }
import ./history { RunId }
import ./journal { Journal }
import ./link { Link }
import ./pacing
import ./protocol { Greeting }
import ./report
import ./rescue
import ./run { Run }
import ./tolerance

// Deposits until the lenses are complete, or should be stripped. If a signal pauses the run first,
// it returns that signal.
pub fn coat(edit log: Journal, chamber: Path) -> SignalKind? {
  claim before Link.expose(_, _, _, _) { last mismatch returned none }

  // It's this journal and this chamber that are compared, and before anything is recorded.
  claim Link.connect.calls.size <= 1
  claim before mismatch(greeting, id, run, stamps) {
    (any Link.connect returned link { greeting == link.greeting })
      and id == old log.id
      and identical(run, old log.run)
      and stamps == old log.stamps
  }

  claim before Journal.record(_, _) { last mismatch returned none }
  claim before Link.expose(_, id, _, _) { id == old log.id }

  // Nothing is recorded for bare lenses, and so nothing is sent, unless the journal allows that
  // every layer has nothing on it.
  claim before Journal.record(_, _) {
    any Link.connect returned link {
      if link.greeting.shows_bare_lenses() {
        every layer in 1..=old log.run.layer_number() { (old log.run).narrowed(layer).low == 0 }
      }
    }
  }

  if log.run.phase is :complete | :condemned(_) { return none }
  var connection = Link.connect(chamber)
  if mismatch(connection.greeting, log.id, log.run, log.stamps) is some(reason) { fail reason }

  recover(edit log)

  // Stopping during an exposure would lose its reading, so signals wait in a queue until it's
  // saved.
  sockets.receive_signals([:int, :term, :hup], signals => {
    while log.run.phase is :ready {
      if deposit_layer(edit log, edit connection, signals) is some(signal) { return signal }
    }

    none
  })
}

pub table Mismatch | message: Str {
  other_run        | "the lenses in that chamber belong to another run"
  bare_lenses      | "those lenses are bare, but a reading or a measurement says that this run's aren't"
  journal_behind   | "the chamber has done more than the journal records, so this may be an old copy"
  lenses_behind    | "the chamber has done less than the journal records, so these are other lenses"
  other_copy       | "the lenses in that chamber were last coated by another copy of this run"
}

// Says why the journal doesn't describe the lenses in the chamber, if it doesn't.
pub fn mismatch(greeting: Greeting, id: RunId, run: Run, stamps: [u32]) -> Mismatch? {
  // Every exposure that the chamber carried out is in the journal, and so is every one that was
  // read. The last that it carried out was this journal's own. Bare lenses are within every range.
  claim (result is none)
    == ((greeting.run is none or greeting.run == id)
      and (if greeting.shows_bare_lenses() {
        every layer in 1..=run.layer_number() { run.narrowed(layer).low == 0 }
      })
      and run.last_step_read <= greeting.last_step <= run.last_step
      and if greeting.last_stamp is :stamped(stamp) { stamps.get(greeting.last_step - 1) == stamp })

  if greeting.run is some(owner) and owner != id { return :other_run }
  if greeting.shows_bare_lenses() and run.rules_out_bare_lenses() { return :bare_lenses }
  if greeting.last_step > run.last_step { return :journal_behind }
  if greeting.last_step < run.last_step_read { return :lenses_behind }
  if greeting.last_stamp is :stamped(stamp) and stamps.get(greeting.last_step - 1) != stamp {
    return :other_copy
  }

  none
}

// Bounds an exposure whose reading was never saved, and decides what to do about it. A crash
// between the two leaves the decision to the next call. A recipe that doesn't pass is decided again
// in the same way, if any layers remain.
pub fn recover(edit log: Journal) {
  // No run is left stuck, and a recipe that passes is left alone unless a reading was lost.
  claim if succeeds {
    log.run.phase is :condemned(_) | :complete or (log.run.phase is :ready and log.passes)
  }

  claim if old log.run.phase is :ready and old log.passes { Journal.record never called }

  bound_lost_reading(edit log)
  if log.run.phase is :interrupted or (log.run.phase is :ready and not log.passes) {
    announce(edit log, rescue.decide(log.run))
  }
}

// Records a measurement, a withdrawal or a setting, and leaves any decision to `recover`.
pub fn amend(edit log: Journal, event: Event) {
  require event is :measurement(_) | :withdrawal(_) | :setting(_)

  // If it's refused, nothing is recorded. Otherwise only an interruption comes with it.
  claim if (old log.run).objection_to(event) is not none { fails and Journal.record never called }
  claim before Journal.record(_, recorded) { recorded == event or recorded is :interrupted(_) }
  claim if succeeds {
    last Journal.record(_, recorded) returned _ and recorded == event
  }

  if log.run.objection_to(event) is some(objection) { fail objection }
  bound_lost_reading(edit log)
  announce(edit log, event)
}

fn bound_lost_reading(edit log: Journal) {
  if log.run.phase is :exposing(_) { announce(edit log, :interrupted(log.run.bounded_layer())) }
}

fn deposit_layer(edit log: Journal, edit connection: Link, signals: SignalQueue) -> SignalKind? {
  // A recorded exposure is never sent twice.
  claim before Link.expose(_, _, _, _) { Link.expose.calls.size < Journal.record.calls.size }
  claim before Link.expose(_, _, _, _) { Link.expose never failed }
  claim before Link.expose(_, _, _, _) {
    after Link.expose(_, _, _, _) returned _ { Journal.record called }
  }

  // A reading is recorded just as the chamber gave it.
  claim before Journal.record(_, event) {
    if event is :reading(reading) { last Link.expose returned given and given == reading }
  }

  seconds = pacing.seconds_between_readings(log.run)
  while log.run.remaining[0] > 0 {
    if signals.next(0s) is some(signal) {
      announce(edit log, :paused)
      return signal
    }

    exposure = log.run.next_exposure(seconds)
    log.record(:exposure(exposure))
    reading = connection.expose(log.id, exposure, :stamped(log.stamps[exposure.step - 1]))
    if not log.run.allows(:reading(reading)) {
      fail error.other("the chamber's reading doesn't fit the exposure that it was given")
    }

    log.record(:reading(reading))
  }

  announce(edit log, :finished(log.run.bounded_layer()))
  none
}

fn announce(edit log: Journal, event: Event) {
  log.record(event)
  Console.print(report.describe(event, log.run))
}
