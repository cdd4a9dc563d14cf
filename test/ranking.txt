FITS
1. Care assistant (care): 32.50 paid hours a week, 8.00 of them optional
   Start on Mon 2027-01-25. It fits from 1 of 2 starting weeks.
2. Baker (baker): 21.00 paid hours a week
   Start on Mon 2027-01-25.

MISSES, NEAREST FIRST
3. Store assistant (store): clashes on 2 of 10 required shifts
   In the 14 days from its best start, Mon 2027-01-18:
   Thu 2027-01-21 14:00-22:00  no bus home: you'd miss the Thu 21:50 by 15 min, and wait 9 h 45 min for the Fri 07:50, too long a journey at 10 h 20 min (+1 more)
4. Night guard, four on and four off (guard): clashes on 8 of 28 required shifts
   In the 56 days from its best start, Mon 2027-01-18:
   Wed 2027-01-20 21:30-06:30  overlaps the cafe: you'd be away for 10 min of Wed 16:40-21:20 (+3 more)
   Fri 2027-02-05 21:30-06:30  too little sleep: at most 1 h 10 min unbroken in Fri 21:30-Sat 15:00 (+3 more)
   Sat 2027-02-06 21:30-06:30  overlaps the children overnight: you'd be away for 9 h 40 min of Sat 20:00-Sun 08:00 (+1 more)

NOT CHECKED
5. Porter (porter): no travel is given for the site airport
