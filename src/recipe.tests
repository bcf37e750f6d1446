import ./samples

fn complaint(old_text: Str, new_text: Str) -> Text {
  _ = parse(samples.antireflection_json.replace(old_text, new_text)) catch e { return "{e}" }
  "accepted"
}

test "the example is read exactly" {
  design = parse(samples.antireflection_json)
  expect design.layers.size == 6 and design.layers[5] == Layer { material: "MgF2", nm: 104.7 }
  expect design.material_of(1) == Material { index: 1.46, nm_per_second: 0.8 }
  expect design.tolerance == [Band { from_nm: 420, to_nm: 680, step_nm: 20, max_percent: 0.15 }]
}

test "a mistake is refused, and named" {
  expect complaint(`"material": "MgF2"`, `"material": "Gold"`).contains("unknown material")
  expect complaint("max_percent", "max_precent").contains("max_precent")
  expect complaint("13.7", "-13.7").contains("layers[0].nm")
  expect complaint("0.3 ", "0 ").contains("nm_per_second")
  expect complaint("1.52", "0.5").contains("glass_index")
  expect complaint("1.52", `"NaN"`).contains("glass_index")
  expect complaint("420", "700").contains("from_nm is above to_nm")
  expect complaint("0.15", "0").contains("has to be below max_percent")
  expect complaint("MgF2", `Mg\u001b`).contains("plain text")
}

test "a recipe with nothing to deposit or nothing to meet is refused" {
  start = `{"glass_index": 1.5, "materials": {"A": {"index": 2, "nm_per_second": 1}}, `
  no_layers = start + `"layers": [], "tolerance": [{"from_nm": 500, "to_nm": 500}]}`
  no_bands = start + `"layers": [{"material": "A", "nm": 1}], "tolerance": []}`
  expect parse(no_layers) fails e and "{e}".contains("at least one layer")
  expect parse(no_bands) fails e and "{e}".contains("at least one band")
}

test "a band is tested at both of its edges" {
  expect Band { from_nm: 400, to_nm: 425, step_nm: 10 }.wavelengths() == [400, 410, 420, 425]
  expect Band { from_nm: 633, to_nm: 633 }.wavelengths() == [633]
}

test "a band allows its limits, and nothing that isn't a number" {
  band = Band { from_nm: 400, to_nm: 400, min_percent: 1.0, max_percent: 2.0 }
  expect band.allows(1.0) and band.allows(2.0)
  expect not band.allows(0.999) and not band.allows(2.001) and not band.allows((-1.0).sqrt())
}
