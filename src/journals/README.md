# Saved journals

Tests open these by `shop.with_saved`. Most were written by earlier builds, so they also show that
old journals still read the same. Don't edit one, since each line's checksum covers all before it.
"The example" is [examples/antireflection.json](../../examples/antireflection.json).

## Runs that can go on
| File | What it holds |
|-|-|
| `two_layers_unstarted` | A new run, whose thin first layer can be left out. |
| `paused_in_layer_5` | The example, paused with 14.5 nm on layer 5. |
| `measured_in_layer_3` | The example, rescued and then measured in layer 3. |
| `old_setting_then_rescued` | `rescue_missed`, set by an earlier build, which lifted nothing, and then measured and rescued. |
| `every_event` | Two layers, with every kind of event. It ends with a setting that passes. |

## Runs that end in an exposure whose reading was lost
| File | What it holds |
|-|-|
| `crashed_in_layer_2` | The example, with 19.550 to 20.441 nm on layer 2. |
| `crashed_twice_in_layer_3` | The example, rescued once, with 23.198 to 25.178 nm on layer 3. |
| `one_layer_passes_unchanged` | Its limits are tight, and the recipe passes unchanged. |
| `two_layers_pass_unchanged` | The same, with two layers. |
| `read_too_seldom` | One layer near its limit, with 3.3 nm of doubt, which no plan makes up for. |

## Runs that are to be stripped
| File | What it holds |
|-|-|
| `stripped_in_layer_6` | The example, after its third crash. Measuring layer 6 saves it. |
| `stripped_after_typo` | One layer, paused at 112.184 nm, and set to 2990 nm in place of 299. |
| `rescue_missed` | The search found nothing, though half a nanometer more on layer 5 passes. |
| `stripped_then_set_by_old_build` | Its last setting passes, but was saved before a setting could lift the advice. |

## Runs that are held, since their saved rescue doesn't pass
| File | What it holds |
|-|-|
| `held_in_layer_1` | The example, about to make layer 1 30 nm thick. Another plan still passes. |
| `held_far_from_design` | The example, with each later layer 100 nm off. The search has to start from the design. |
| `held_too_late` | `held_in_layer_1`, followed as far as layer 6, when nothing can save it. |

## Complete runs, with that many uncertain layers
| File | What it holds |
|-|-|
| `two_ranges_miss` | The lenses miss the tolerance inside the ranges. |
| `three_ranges_pass` | The ranges are wide, and the lenses are good throughout. |
| `six_ranges_miss` | The lenses miss the tolerance inside the ranges. |
| `fifteen_ranges_miss` | The lenses miss the tolerance at one combination of the ends of the ranges. |
| `fifteen_ranges_pass` | A mirror that was interrupted in every layer. |
