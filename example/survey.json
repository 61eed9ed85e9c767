{
  "name": "Example Survey",
  "nside": 512,
  "longitude": -70.8,
  "filters": [
    {"name": "g", "depth": 24.3, "nights": 2, "max_seeing": 1.5},
    {"name": "r", "depth": 24.0, "nights": 2, "min_exposure_depth": 22}
  ],
  "seasons": [
    {"name": "2025B", "starts": "2025-08-01"},
    {"name": "2026B", "starts": "2026-08-01"}
  ],
  "regions": [
    {"name": "Deep field", "shapes": [{"type": "circle", "ra": 53, "dec": -28, "radius": 0.5}]},
    {"name": "Equator", "shapes": [{"type": "box", "ra_from": 358.5, "ra_to": 1.5, "dec_from": -1.5, "dec_to": 1.5}]},
    {"name": "South pole", "shapes": [{"type": "circle", "ra": 0, "dec": -90, "radius": 1.5}]}
  ]
}
