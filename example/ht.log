# Hartebeesthoek is slow to its first source, and takes two more observations to catch up.
station Ht
2027-01-05T16:59:00Z turn 0537-441
2027-01-05T17:00:00Z record on
2027-01-05T17:00:20Z track 0537-441
2027-01-05T17:01:20Z record off
2027-01-05T17:01:20Z turn 1921-293
2027-01-05T17:01:30Z record on
2027-01-05T17:01:55Z track 1921-293
2027-01-05T17:02:45Z record off
2027-01-05T17:02:45Z turn 0454-234
2027-01-05T17:03:00Z record on
2027-01-05T17:03:10Z track 0454-234
2027-01-05T17:04:00Z record off
2027-01-05T17:04:00Z turn OJ287
2027-01-05T17:04:45Z track OJ287
2027-01-05T17:05:00Z record on
2027-01-05T17:05:40Z record off
