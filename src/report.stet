// The text that the commands print.
import unicode
import ./events { Event, Setting }
import ./history { History }
import ./lenses { Lenses }
import ./recipe { Recipe }
import ./run { Objection, Run }
import ./thickness { Range }
import ./tolerance

// A table, and whether the coating that it shows passes. Judging can take seconds, so the verdict
// is read off the figures, and isn't worked out again.
pub data Figures { text: Text, passes: Bool }

// What a coating reflects of each tested color, beside what it's allowed to.
pub fn spectrum(design: Recipe, ranges: [Range]) -> Figures {
  var rows: List<List<Text>> = [["color", "reflects %", "allowed %"]]
  var passes = true
  for band in design.tolerance {
    for wavelength in band.wavelengths() {
      percents = tolerance.tested_percents(design, ranges, wavelength)
      var row: List<Text> = [
        "{wavelength} nm",
        describe_percents(percents),
        "{band.min_percent} to {band.max_percent}",
      ]

      if not percents.all(percent => band.allows(percent)) {
        row.push("out of tolerance")
        passes = false
      }

      rows.push(row)
    }
  }

  Figures { text: unicode.format_table(rows, [:right, :right, :right]), passes }
}

fn describe_percents(percents: [F64]) -> Text {
  sorted = percents.sorted_by(percent => percent)
  (least, most) = (sorted[0].to_fixed(4), sorted[sorted.size - 1].to_fixed(4))
  if least == most { least } else { "{least} to {most}" }
}

// Where a run stands, each layer's thickness, and what the finished lenses will reflect.
pub fn status(run: Run, has_controller: Bool) -> Text {
  figures = match run.phase {
    :ready | :complete => prospects(run, run.remaining)
    :condemned(closest) => prospects(run, closest)
    :exposing(_) if has_controller => prospects(run, run.remaining)
    // The old recipe no longer says how the lenses will end up.
    :exposing(_) | :interrupted => Figures {
      text: unicode.format_table(deposits(run), layer_columns),
      passes: false,
    }
  }

  "{headline(run, has_controller, figures.passes)}\n\n{figures.text}"
}

pub fn headline(run: Run, has_controller: Bool, passes: Bool) -> Text {
  place = "layer {run.layer_number()} of {run.design.layers.size}"
  following = if run.revision == 0 { "the original recipe" } else { "revision {run.revision}" }
  match run.phase {
    :complete if not passes => "Complete, by {following}, but the lenses may miss the tolerance."
    :complete => "Complete, by {following}."
    :condemned(_) => "Strip the lenses. Even the closest plan that was found misses the tolerance."
    :ready | :exposing(_) if has_controller => "Running {place}, by {following}."
    :ready if not passes => "Held in {place}. No rescue has been decided yet."
    :ready => "Ready for {place}, by {following}."
    :exposing(_) | :interrupted => "Interrupted in {place}. No rescue has been decided yet."
  }
}

const layer_columns: List<unicode.Align> = [:right, :left, :right, :right, :right, :right]

fn deposits(run: Run) -> List<List<Text>> {
  var rows: List<List<Text>> = [["layer", "material", "designed nm", "deposited nm"]]
  for at, layer in run.design.layers {
    deposited: Text = if at <= run.finished.size { run.deposited(at + 1).describe() } else { "-" }
    rows.push(["{at + 1}", layer.material, "{layer.nm}", deposited])
  }

  if run.standing.is_empty() { return rows }
  rows[0].push("measured nm")
  for layer in 1..rows.size {
    is_measured = run.standing.any(measurement => measurement.layer == layer)
    rows[layer].push(if is_measured { run.narrowed(layer).describe() } else { "-" })
  }

  rows
}

fn prospects(run: Run, plan: events.Plan) -> Figures {
  outlook = run.outlook_with(plan)
  var rows = deposits(run)
  rows[0].push("final nm")
  for at, range in outlook { rows[at + 1].push(range.describe()) }

  colors = spectrum(run.design, outlook)
  Figures { ..colors, text: "{unicode.format_table(rows, layer_columns)}\n{colors.text}" }
}

// Every event of a run, a line for each.
pub fn timeline(past: History) -> Text {
  layers = past.header.recipe.layers.size.with_noun("layer", "layers")
  var text = "{past.header.at}  run {past.header.run} created, with {layers}\n"
  var run = Run.new(past.header.recipe)
  for entry in past.entries {
    run.apply(entry.event) catch _ { panic("a history's events are in order") }
    text.add("{entry.at}  {describe(entry.event, run)}\n")
  }

  text
}

// `run` is as the event left it.
pub fn describe(event: Event, run: Run) -> Text {
  match event {
    :exposure(open) =>
      "step {open.step}: {open.material} on layer {open.layer} for up to {open.seconds} s"
    :reading(reading) => "step {reading.step}: grew {reading.growth} nm"
    :finished(done) => "layer {done.layer} finished at {done.thickness.describe()} nm"
    :paused => "paused, with all growth recorded"
    :interrupted(cut) => "layer {cut.layer} was interrupted at {cut.thickness.describe()} nm"
    :rescue(rescue) =>
      "rescued by revision {rescue.revision}: still to deposit {rescue.remaining} nm"
    :strip(_) => "no rescue was found: strip the lenses"
    :measurement(taken) =>
      "measurement {taken.number}: layer {taken.layer} measured at {taken.thickness.describe()} nm"
    :withdrawal(withdrawn) => "measurement {withdrawn.measurement} was withdrawn"
    :setting(Setting { revision, layer, nm, .. }) =>
      "layer {layer} set to {nm} nm by revision {revision}: still to deposit {run.remaining} nm"
  }
}

pub fn explain(objection: Objection) -> Text {
  match objection {
    :no_such_layer(layer) => "there's no layer {layer}"
    :not_reached(layer) => "layer {layer} hasn't been reached"
    :contradicts(known) =>
      "that contradicts what's known of layer {known.layer}: {known.thickness.describe()} nm"
    :not_standing(number) => "measurement {number} doesn't stand, so it can't be withdrawn"
    :already_thicker(layer, nm) => "layer {layer} already has {nm} nm"
    :already_finished(layer, nm) => "layer {layer} is already finished, at {nm} nm"
  }
}

pub fn coats(batch: Lenses) -> Text {
  var rows: List<List<Text>> = [["layer", "material", "true nm"]]
  for coat in batch.coats { rows.push(["{coat.layer}", coat.material, "{coat.nm}"]) }

  unicode.format_table(rows, layer_columns)
}
