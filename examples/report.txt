Recorder only: UNRESTRICTED
  faults: recorder
  recorder under RECORDER: no limit

Second probe: TIME LIMITED, 18:25 hours and 7 flights left (requires no_icing)
  faults: t2_a, t2_b
  deciding combination: t2_a, t2_b
  t2_a under T2-A: backup t2_b is out
  t2_a under T2-A-AIR: 18:25 hours and 7 flights left
  t2_b under T2-B: backup t2_a is out
  t2_b under T2-B-AIR: 48:15 hours and 19 flights left
  repair t2_a: TIME LIMITED, 498:15 hours left
  repair t2_b: TIME LIMITED, 468:25 hours left
  repair t2_a + t2_b: UNRESTRICTED

Backup without its supply: FORBIDDEN
  faults: p3_a, sensor_supply
  deciding combination: p3_a, sensor_supply
  components lost with them: p3_b, t2_b
  functions lost: burner_pressure, cross_check
  essential functions lost: burner_pressure
  sensor_supply under SUPPLY: backup p3_a is out
  t2_b under T2-B: 499:30 hours left
  t2_b under T2-B-AIR: condition no_icing isn't met
  p3_a under P3-A: backup p3_b is out
  p3_b under P3-B: backup p3_a is out
  repair sensor_supply: TIME LIMITED, 209:00 hours left
  repair p3_a: TIME LIMITED, 124:30 hours left
  repair p3_a + sensor_supply: UNRESTRICTED

Flight too long: FORBIDDEN
  faults: alternator
  deciding combination: alternator
  alternator under ALT: only 1:40 left for the next flight
  repair alternator: UNRESTRICTED

Wrong repair: FORBIDDEN
  faults: fuel_valve
  deciding combination: fuel_valve
  no allowance listed: fuel_valve
  repair fuel_valve: UNRESTRICTED
