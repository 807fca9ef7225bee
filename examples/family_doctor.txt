session 08:30-12:30
long-wait 20
limit 20%
visit routine 6=10% 8=20% 10=30% 12=20% 15=12% 20=6% 30=2% no-show 7%
visit double 15=25% 20=45% 25=20% 35=10% no-show 10%
visit phone 3=30% 5=40% 8=20% 12=10% no-show 5%
break 10:30-10:50
slot 08:30 routine
slot 08:40 routine
slot 08:50 routine
slot 09:00 double
slot 09:20 routine
slot 09:30 routine
slot 09:40 routine
slot 09:50 routine
slot 10:00 routine
slot 10:10 routine
slot 10:20 routine
slot 10:50 routine
slot 11:00 routine
slot 11:10 routine
slot 11:20 double
slot 11:40 routine
slot 11:50 routine
slot 12:00 routine
slot 12:10 routine
slot 12:20 routine
