{
  "year": 2027,
  "future_percent": 50,
  "waiting_credit": 5,
  "limits": [
    {"year": 2027, "permits": 40, "sewer": 11000, "affordable_reserve": 10, "single_lot_reserve": 4},
    {"year": 2028, "permits": 40, "sewer": 11000, "affordable_reserve": 10, "single_lot_reserve": 4},
    {"year": 2029, "permits": 30, "sewer": 9000, "affordable_reserve": 8, "single_lot_reserve": 4}
  ],
  "applications": [
    {"name": "Mill Pond", "score": 71, "phases": [
      {"homes": 8, "sewer": 2400, "granted": 2026},
      {"homes": 6, "sewer": 1800, "granted": 2027}
    ]},
    {"name": "Orchard Hill", "score": 88, "phases": [
      {"homes": 16, "sewer": 4800},
      {"homes": 14, "sewer": 4200},
      {"homes": 12, "sewer": 3600}
    ]},
    {"name": "Quarry Ridge", "score": 74, "credit": 5, "phases": [{"homes": 18, "sewer": 5400}]},
    {"name": "Depot Commons", "category": "affordable", "score": 65, "phases": [
      {"homes": 12, "sewer": 2600}
    ]},
    {"name": "14 Elm Street", "category": "single_lot", "score": 40, "phases": [
      {"homes": 1, "sewer": 300}
    ]}
  ]
}
