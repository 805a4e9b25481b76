{
  "start": "2027-05-01 06:00",
  "days": 2,
  "sources": [{"name": "canal", "elevation_m": 101, "inflow_m3h": [10]}],
  "fields": [
    {"name": "east", "elevation_m": 100, "area_m2": 1200, "depth_mm": 88, "target_mm": 50,
     "overflow_mm": 100, "overflows_to": "drain", "loss_mm_per_day": [6]},
    {"name": "west", "elevation_m": 99, "area_m2": 1200, "depth_mm": 20, "target_mm": 50,
     "overflow_mm": 100, "overflows_to": "drain", "loss_mm_per_day": [6]}
  ],
  "gates": [{"name": "fork", "from": "canal", "to": ["east", "west"], "capacity_m3h": 10}],
  "treatments": [
    {"field": "east", "chemical": "molinate", "applied": "2027-05-01 06:00", "hold_hours": 24}
  ]
}
