session 09:00-10:00
long-wait 10
limit 0%
visit long 30
visit short 10
slot 9:00 long
slot 9:10 long
slot 9:20 long  fixed # interpreter
slot 9:45 short
