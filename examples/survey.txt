sets of 1: 1 unrestricted, 7 time limited, 4 forbidden
sets of 2: 0 unrestricted, 22 time limited, 44 forbidden
sets of 3: 0 unrestricted, 28 time limited, 192 forbidden
air_data: FORBIDDEN
  no allowance listed: air_data
aircraft_28v: FORBIDDEN
  no allowance listed: aircraft_28v
alternator: TIME LIMITED, 20:00 hours and 6 flights left (requires not_etops)
channel_a: TIME LIMITED, 125:00 hours left
channel_b: FORBIDDEN
  no allowance listed: channel_b
fuel_valve: FORBIDDEN
  no allowance listed: fuel_valve
p3_a: TIME LIMITED, 250:00 hours left
p3_b: TIME LIMITED, 250:00 hours left
recorder: UNRESTRICTED
sensor_supply: TIME LIMITED, 125:00 hours left
t2_a: TIME LIMITED, 500:00 hours left
t2_b: TIME LIMITED, 500:00 hours left
alternator + channel_a: FORBIDDEN
  alternator + channel_a: forbidden by the tables
channel_a + p3_b: FORBIDDEN
  essential functions lost: burner_pressure
  p3_a under P3-A: backup p3_b is out
  p3_b under P3-B: backup p3_a is out
channel_a + sensor_supply: FORBIDDEN
  essential functions lost: burner_pressure
  sensor_supply under SUPPLY: backup t2_a is out
  p3_a under P3-A: backup p3_b is out
  p3_b under P3-B: backup p3_a is out
channel_a + t2_b: TIME LIMITED, 50:00 hours and 20 flights left (requires no_icing)
p3_a + p3_b: FORBIDDEN
  essential functions lost: burner_pressure
  p3_a under P3-A: backup p3_b is out
  p3_b under P3-B: backup p3_a is out
p3_a + sensor_supply: FORBIDDEN
  essential functions lost: burner_pressure
  sensor_supply under SUPPLY: backup p3_a is out
  p3_a under P3-A: backup p3_b is out
  p3_b under P3-B: backup p3_a is out
p3_b + t2_a: TIME LIMITED, 150:00 hours left
sensor_supply + t2_a: FORBIDDEN
  sensor_supply under SUPPLY: backup t2_a is out
t2_a + t2_b: TIME LIMITED, 50:00 hours and 20 flights left (requires no_icing)
out with no entry: cross_check, as with channel_a
