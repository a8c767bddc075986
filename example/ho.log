# Hobart has a fault while Ht is late, and then misses a recording.
station Ho
2027-01-05T16:59:30Z track 0537-441
2027-01-05T17:00:00Z record on
2027-01-05T17:00:10.40Z fault receiver lost phase lock
2027-01-05T17:00:29.75Z clear receiver
2027-01-05T17:01:00Z record off
2027-01-05T17:01:00Z turn 1921-293
2027-01-05T17:01:25Z track 1921-293
2027-01-05T17:01:30Z record on
2027-01-05T17:02:30Z record off
2027-01-05T17:02:30Z turn 0454-234
2027-01-05T17:02:55Z track 0454-234
2027-01-05T17:03:05Z note the disk pack is full
2027-01-05T17:04:00Z idle
