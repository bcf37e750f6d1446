// The text that the commands print.
import unicode
import ./recipe { Recipe }
import ./thickness { Range }
import ./tolerance

// What a coating reflects of each tested color, beside what it's allowed to.
pub fn spectrum(design: Recipe, ranges: [Range]) -> Text {
  var rows: List<List<Text>> = [["color", "reflects %", "allowed %"]]
  for band in design.tolerance {
    for wavelength in band.wavelengths() {
      percents = tolerance.tested_percents(design, ranges, wavelength)
      var row: List<Text> = [
        "{wavelength} nm",
        describe_percents(percents),
        "{band.min_percent} to {band.max_percent}",
      ]

      if not percents.all(percent => band.allows(percent)) { row.push("out of tolerance") }
      rows.push(row)
    }
  }

  unicode.format_table(rows, [:right, :right, :right])
}

fn describe_percents(percents: [F64]) -> Text {
  sorted = percents.sorted_by(percent => percent)
  (least, most) = (sorted[0].to_fixed(4), sorted[sorted.size - 1].to_fixed(4))
  if least == most { least } else { "{least} to {most}" }
}
