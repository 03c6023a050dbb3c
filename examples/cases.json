[
  {
    "name": "Recorder only",
    "history": [{"event": "fault", "component": "recorder", "hours": "12:00", "flights": 5}],
    "now": {"hours": "900:00", "flights": 410}
  },
  {
    "name": "Second probe",
    "history": [
      {"event": "fault", "component": "t2_a", "hours": "1000:10", "flights": 400},
      {"event": "fault", "component": "t2_b", "hours": "1030:00", "flights": 412}
    ],
    "now": {"hours": "1031:45", "flights": 413},
    "conditions": ["no_icing"]
  },
  {
    "name": "Backup without its supply",
    "history": [
      {"event": "fault", "component": "p3_a", "hours": "2000:00", "flights": 800},
      {"event": "fault", "component": "sensor_supply", "hours": "2040:30", "flights": 817}
    ],
    "now": {"hours": "2041:00", "flights": 818}
  },
  {
    "name": "Flight too long",
    "history": [{"event": "fault", "component": "alternator", "hours": "300:00", "flights": 90}],
    "now": {"hours": "318:20", "flights": 95},
    "conditions": ["not_etops"],
    "next_flight": "2:15"
  },
  {
    "name": "Wrong repair",
    "history": [
      {"event": "fault", "component": "t2_b", "hours": "50:00", "flights": 20},
      {"event": "fault", "component": "fuel_valve", "hours": "61:05", "flights": 24},
      {"event": "repair", "component": "t2_b", "hours": "61:05", "flights": 24}
    ],
    "now": {"hours": "61:05", "flights": 24}
  }
]
