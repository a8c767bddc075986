observation,source,start,seconds,stations
001,0537-441,2027-01-05T17:00:00Z,60,Ht Ho Yg
002,1921-293,2027-01-05T17:01:30Z,60,Ht Ho Yg
003,0454-234,2027-01-05T17:03:00Z,60,Ht Ho Yg
004,OJ287,2027-01-05T17:05:00Z,40,Ht Yg
