# A morning clinic whose late slots run behind.
session 08:30-12:00

# No slot should have more than a 30% chance of a wait of more than 15 minutes.
long-wait 15
limit 30%

visit new     20=20% 30=50% 45=30%  no-show 15%
visit review  10=30% 15=45% 25=25%  no-show 10%
visit phone   5 10

slot  08:30 review
slot  08:50 review
slot  09:10 new
slot  09:45 review
slot  10:05 phone
break 10:15-10:30
slot  10:30 new
slot  11:00 review
slot  11:15 review
slot  11:30 review
slot  11:45 review
