VEX_rev = 1.5;
* The same session as schedule.csv.
$SCHED;
scan 001;
  start = 2027y005d17h00m00s; mode = SX; source = 0537-441;
  station = Ht : 0 sec : 60 sec : 0 ft : 1A : &n : 1;
  station = Ho : 0 sec : 60 sec : 0 ft : 1A : &n : 1;
  station = Yg : 0 sec : 60 sec : 0 ft : 1A : &n : 1;
endscan;
scan 002;
  start = 2027y005d17h01m30s; mode = SX; source = 1921-293;
  station = Ht : 0 sec : 60 sec : 0 ft : 1A : &n : 1;
  station = Ho : 0 sec : 60 sec : 0 ft : 1A : &n : 1;
  station = Yg : 0 sec : 60 sec : 0 ft : 1A : &n : 1;
endscan;
scan 003;
  start = 2027y005d17h03m00s; mode = SX; source = 0454-234;
  station = Ht : 0 sec : 60 sec : 0 ft : 1A : &n : 1;
  station = Ho : 0 sec : 60 sec : 0 ft : 1A : &n : 1;
  station = Yg : 0 sec : 60 sec : 0 ft : 1A : &n : 1;
endscan;
scan 004;
  start = 2027y005d17h05m00s; mode = SX; source = OJ287;
  station = Ht : 0 sec : 40 sec : 0 ft : 1A : &n : 1;
  station = Yg : 0 sec : 40 sec : 0 ft : 1A : &n : 1;
endscan;
