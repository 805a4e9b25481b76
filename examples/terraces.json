{
  "start": "2027-05-01 06:00",
  "days": 3,
  "sources": [
    {"name": "canal", "elevation_m": 104, "inflow_m3h": [12, 12, 8]}
  ],
  "fields": [
    {"name": "top", "elevation_m": 103, "area_m2": 2000, "depth_mm": 40, "target_mm": 50,
     "overflow_mm": 120, "overflows_to": "east", "loss_mm_per_day": [6]},
    {"name": "east", "elevation_m": 102, "area_m2": 1000, "depth_mm": 90, "target_mm": 60,
     "overflow_mm": 100, "overflows_to": "bottom", "loss_mm_per_day": [6]},
    {"name": "west", "elevation_m": 101.8, "area_m2": 3000, "depth_mm": 30, "target_mm": 50,
     "overflow_mm": 120, "overflows_to": "drain", "loss_mm_per_day": [8]},
    {"name": "bottom", "elevation_m": 100.5, "area_m2": 1500, "depth_mm": 50, "target_mm": 50,
     "overflow_mm": 120, "overflows_to": "drain", "loss_mm_per_day": [8]}
  ],
  "gates": [
    {"name": "intake", "from": "canal", "to": ["top"], "capacity_m3h": 20},
    {"name": "fork", "from": "top", "to": ["east", "west"], "capacity_m3h": 16, "sill_mm": 20},
    {"name": "step", "from": "east", "to": ["bottom"], "capacity_m3h": 8, "sill_mm": 20},
    {"name": "outfall", "from": "bottom", "to": ["drain"], "capacity_m3h": 8}
  ],
  "treatments": [
    {"field": "east", "chemical": "thiobencarb", "applied": "2027-04-29 06:00", "hold_hours": 96}
  ]
}
