// Builds the events of a run one at a time, for tests that need a journal which says them.
import ./events { Event, Plan, Reading, Recommendation, Rescue }
import ./recipe { Recipe, Seconds }
import ./run { Run }
import ./samples

pub type Story { pub readonly run: Run, pub readonly told: List<Event> = [] }

pub fn Story.new(design: Recipe) -> Story { Story { run: Run.new(design) } }

// It begins with an exposure of this many seconds, whose reading is lost.
pub fn Story.interrupted(design: Recipe, seconds: Seconds) -> Story {
  var story = Story.new(design)
  story.expose(seconds)
  story.lose_reading()
  story
}

pub fn Story.tell(edit self, event: Event) {
  samples.apply(edit @run, event)
  @told.push(event)
}

pub fn Story.expose(edit self, seconds: Seconds) { @tell(:exposure(@run.next_exposure(seconds))) }

// The exposure has added all that it could.
pub fn Story.read(edit self) {
  :exposing(open) = @run.phase else panic("an exposure is under way")
  @tell(:reading(Reading { step: open.step, growth: open.most_growth() }))
}

pub fn Story.lose_reading(edit self) { @tell(:interrupted(@run.bounded_layer())) }

pub fn Story.finish_layer(edit self) { @tell(:finished(@run.bounded_layer())) }

pub fn Story.rescue(edit self, plan: Plan) {
  @tell(:rescue(Rescue { revision: @run.revision + 1, remaining: plan }))
}

pub fn Story.strip(edit self, closest: Plan) { @tell(:strip(Recommendation { closest })) }

pub fn Story.journal_lines(self) -> List<Text> { samples.journal_lines(@run.design, @told) }
