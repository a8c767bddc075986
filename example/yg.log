# Yarragadee does everything on time.
station Yg
2027-01-05T16:59:40Z track 0537-441
2027-01-05T17:00:00Z record on
2027-01-05T17:01:00Z turn 1921-293
2027-01-05T17:01:12Z track 1921-293
2027-01-05T17:02:30Z turn 0454-234
2027-01-05T17:02:41Z track 0454-234
2027-01-05T17:04:00Z turn OJ287
2027-01-05T17:04:15Z track OJ287
2027-01-05T17:05:40Z record off
