{
  "glass_index": 1.52,
  "materials": {
    "TiO2": { "index": 2.35, "nm_per_second": 0.3 },
    "SiO2": { "index": 1.46, "nm_per_second": 0.8 },
    "MgF2": { "index": 1.38, "nm_per_second": 1.0 }
  },
  "layers": [
    { "material": "TiO2", "nm": 13.7 },
    { "material": "SiO2", "nm": 39.1 },
    { "material": "TiO2", "nm": 49.1 },
    { "material": "SiO2", "nm": 21.1 },
    { "material": "TiO2", "nm": 35.5 },
    { "material": "MgF2", "nm": 104.7 }
  ],
  "tolerance": [
    { "from_nm": 420, "to_nm": 680, "step_nm": 20, "max_percent": 0.15 }
  ]
}
