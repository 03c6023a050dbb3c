{
  "components": [
    {"name": "alternator"},
    {"name": "aircraft_28v"},
    {"name": "channel_a", "needs": ["power"]},
    {"name": "channel_b", "needs": ["power"]},
    {"name": "sensor_supply"},
    {"name": "t2_a", "needs": ["channel_a"]},
    {"name": "t2_b", "needs": ["channel_b", "sensor_supply"]},
    {"name": "p3_a", "needs": ["channel_a"]},
    {"name": "p3_b", "needs": ["channel_b", "sensor_supply"]},
    {"name": "air_data"},
    {"name": "fuel_valve"},
    {"name": "recorder"}
  ],
  "functions": [
    {"name": "power", "sources": ["alternator", "aircraft_28v"], "essential": true},
    {"name": "control", "sources": ["channel_a", "channel_b"], "essential": true},
    {"name": "inlet_temperature", "sources": ["t2_a", "t2_b", "air_data"], "essential": true},
    {"name": "burner_pressure", "sources": ["p3_a", "p3_b"], "essential": true},
    {"name": "cross_check", "sources": ["p3_a", "p3_b"], "at_least": 2, "essential": false}
  ],
  "conditions": ["no_icing", "not_etops"],
  "entries": [
    {"combination": ["recorder"], "allowances": [
      {"name": "RECORDER", "backups": [], "unrestricted": true}
    ]},
    {"combination": ["alternator"], "allowances": [
      {"name": "ALT", "backups": ["aircraft_28v"], "conditions": ["not_etops"], "hours": "20", "flights": 6}
    ]},
    {"combination": ["channel_a"], "allowances": [
      {"name": "CH-A", "backups": ["channel_b"], "hours": "125"}
    ]},
    {"combination": ["sensor_supply"], "allowances": [
      {"name": "SUPPLY", "backups": ["t2_a", "p3_a"], "hours": "125"}
    ]},
    {"combination": ["t2_a"], "allowances": [
      {"name": "T2-A", "backups": ["t2_b"], "hours": "500"},
      {"name": "T2-A-AIR", "backups": ["air_data"], "conditions": ["no_icing"], "hours": "50", "flights": 20}
    ]},
    {"combination": ["t2_b"], "allowances": [
      {"name": "T2-B", "backups": ["t2_a"], "hours": "500"},
      {"name": "T2-B-AIR", "backups": ["air_data"], "conditions": ["no_icing"], "hours": "50", "flights": 20}
    ]},
    {"combination": ["p3_a"], "allowances": [
      {"name": "P3-A", "backups": ["p3_b"], "hours": "250"}
    ]},
    {"combination": ["p3_b"], "allowances": [
      {"name": "P3-B", "backups": ["p3_a"], "hours": "250"}
    ]},
    {"combination": ["t2_a", "p3_b"], "allowances": [
      {"name": "CROSSED", "backups": [], "hours": "150"}
    ]},
    {"combination": ["alternator", "channel_a"], "allowances": []}
  ]
}
