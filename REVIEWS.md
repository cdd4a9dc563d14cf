# Reviews

## 2027-01-08, after "Let me walk when there's no bus"
No bug found. The gaps below are as README.md or NOTES.md allows, but could hurt a seeker.

### What was tried
- About 100,000 random seekers and jobs through the built command, against a separate minute-by-minute
  model. They mixed walks, slow buses, stays, both limits, sleep-ins, short nights and shifts across the
  end of the rota, in cycles of up to 14 days. Every verdict agreed. In all 37,000 fits, the printed
  journeys and the count of walks were right, and no time away met a commitment or sleep. The hours and
  the start matched a brute-force search in the 33,000 that were small enough.
- Each kind of case in the ticket, a gap of just two walks and one a minute shorter, and an empty timetable.
- Odd numbers, times and dates, repeated or misplaced fields, and control characters in titles. Files that
  were cut short, doubled, piped or linked, and a full disk for the output.
- 3,000 tied jobs, boards of 10,000, banks of 192 shifts a day, yearly rotas and a thousand-year cycle.
- From the library: a timetable with only a walk, `Plan.walks`, and the edge of `max_cycle_days`.

### For the owner to decide
Unless a case says otherwise, the seeker needs 420 minutes of sleep in 22:00-08:00. Buses run every day,
there at 08:30 and 13:30 and back at 17:10 and 21:50, with a 20-minute ride, and the walk is 50 minutes
each way. The rota has 7 days from Mon 2027-01-11, and its shifts are required.

1. **A walk that's never made can rule a job out.** Buses go there at 08:30 and 14:00 and back at 15:40,
   and the walk home is 240. Shifts at 09:00-12:15 and 14:30-15:30 on day 1 fit, with "staying on site"
   and "home at 16:00". Add a pickup on Mon 16:00-18:00, and the job clashes: "you'd be away for 15 min of
   Mon 16:00-18:00", though they'd be home. With a `longest_stay` of 135 it fits again. NOTES.md chooses
   this, but it sits badly with rule 5. Should only the time that's really spent away count?
2. **A slow bus changes the hours, the walks and how near a miss is.** This is the open question in
   NOTES.md. Here the walk home is 45, and "kids" is at 22:45-23:30.
   - *Freeing time loses hours.* The only bus back is at 23:00. Shifts are at 14:00-22:00, required on day
     1 and optional on days 2 to 5. With kids on Mon to Fri it pays 40.00. With Monday freed, it pays 8.00.
   - *So does another bus.* Kids are every day, with a required 09:00-17:00 on day 1 and the same optional
     shifts. With only the 17:10 back it pays 40.00. With a 23:00 too, it pays 8.00.
   - *A near miss looks hopeless.* The only bus back is at 23:00, kids are on Mon to Fri, and a dentist on
     Mon 15:00-16:00. Shifts at 14:00-22:00 on days 1 to 5 clash "on 5 of 5", though only Monday's can't
     be worked.
   - *One needed walk becomes ten.* Those five shifts have buses at 13:10 and 22:30, and a walk of 45 each
     way. With no commitments there's no walk. With kids on Monday alone, it's "10 journeys in 7 days".
3. **The count of walks assumes that every counted optional shift is worked.** Shifts at 09:00-12:00 on
   days 1 to 5 warn of "5 journeys in 7 days". Add optional ones at 12:00-17:00 and the warning goes,
   though a seeker who doesn't get those hours walks home every day. Should they be told?
4. **Offering a walk can bring a stay far over `longest_stay`.** It's 0, sleep is fixed at 22:00-05:00,
   the buses are at 05:30 and 21:10, and the walk is 300 each way. Shifts at 06:00-09:00 and 18:00-21:00
   on day 1 fit, with nine unpaid hours on site. Only `explain` shows the stay.
5. **No stay replaces a journey across the end of the rota.** Sleep is fixed at 08:00-16:00, the buses are
   at 19:30 and 04:10, and there's no walk. Shifts at 20:00-00:00 on day 7 and 00:00-04:00 on day 1 clash
   on 2 of 2, though only the job's very first shift can't be reached. With the walk they fit, with
   "1 journey in 7 days" for a walk that's made once ever.
6. **School terms make a board take minutes, and limits can triple that.** Travel is 20 minutes each way.
   Each of 10,000 postings has a 28-day rota with 15:00-19:00 every day, optional from Friday to Sunday.
   Other work at 11:30-13:30 on 200 days of a 364-day cycle takes 78 s to rank, or 224 s with a
   `longest_week` of 2400 and a `longest_day` of 720. On every weekday, the same work takes 1 s or 1.5 s.
   README.md warns of the minutes, but says of the limits only that they "add a second or so".
7. **Neither the clocks nor today's date is looked at.** With no travel time, Sat 2027-03-27 15:00-23:00
   and Sun 06:00-12:00 fit with no warning, though in Britain that night leaves six hours' sleep of the
   seven. A posting whose earliest start is a year ago says "Start on Mon 2026-01-05".

## 2027-01-08, a second look
One bug found: a job's optional hours can be counted too low, which changes its rank. No fit or miss was
found to be wrong.

Unless a case says otherwise, the seeker needs 420 minutes of sleep in 22:00-08:00, has no commitments,
and travels 20 minutes each way. The rota has 7 days from Mon 2027-01-11, and its shifts are required.

### Bug: the same shifts pay less, and rank lower, when they're posted as a shorter rota
**Input.** The seeker, and then the board:

    {"sleep": {"from": "22:00", "to": "08:00", "unbroken_minutes": 420}, "longest_day": 840,
     "travel": {"s": {"there": {"minutes": 20}, "back": {"minutes": 20}}}}

    {"postings": [
      {"id": "weekly", "title": "Bank", "site": "s", "cycle_days": 7, "earliest_start": "2027-01-11",
       "shifts": [{"days": [1, 2, 3, 4, 5, 6, 7],
                   "from": "07:30", "to": "21:00", "unpaid_minutes": 60, "optional": true}]},
      {"id": "fortnightly", "title": "Bank", "site": "s", "cycle_days": 14, "earliest_start": "2027-01-11",
       "shifts": [{"days": [1, 2, 3, 4, 5, 6, 7, 8, 9, 10, 11, 12, 13, 14],
                   "from": "07:30", "to": "21:00", "unpaid_minutes": 60, "optional": true}]},
      {"id": "office", "title": "Clerk", "site": "s", "cycle_days": 7, "earliest_start": "2027-01-11",
       "shifts": [{"days": [1, 2, 3, 4, 5], "from": "09:00", "to": "17:00"}]}]}

**The right answer.** Both banks pay 43.75 hours a week, above the office's 40.00. Each offers the same
long day, every day. Two in a row leave no rest of 11 hours, so the best choice is every other day.
SPEC.md ranks by "workable paid hours", and README.md counts "the best-paid choice of whole shifts that
keeps both limits and every other rule".

**What it did.** `rank` gives fortnightly 43.75, office 40.00, and weekly **37.50**, in last place. Add a
commitment at 21:30-21:45 on day 1 of a 14-day cycle from 2027-01-11, which touches no shift or journey,
and weekly rises to 43.75 and first place.

It's rare: 23 of 17,870 random fits, five of them with no limits. In each, the better choice differs from
one combined cycle to the next. If the owner wants the same choice in every cycle, as the limits ticket's
"cycle after cycle" could mean, then it's README.md that promises too much.

### What was tried
- 30,700 random cases through the built command, with rotas of 1 to 56 days, and fits with combined cycles
  of up to 630. They had sleep windows of up to 24 hours, commitments that last for days, sleep-ins and
  both limits, but no buses, which the last review covered. In every fit's diary, no shift met another, a
  commitment or sleep, the weeks kept their limit, and the hours added up.
- 190,000 rewrites of those that should keep the verdict and the hours: time run backwards, the rota begun
  on another day, shifts shuffled or offered twice, a limit that can't be reached, dates near the years
  1000, 1970, 2100 and 7000, and a rota or a commitment written out at twice its length. Only that last
  kind changed an answer, as above. In 6,100 cases, the chosen start matched ranking 11 weeks one by one.
- Ids that are empty or look like flags, titles with Unicode line breaks or direction marks, a byte order
  mark, UTF-16, a site given twice, a way with both `minutes` and `bus`, and buses just after midnight.
- Memory as well as time: 100,000 postings, a 364-day rota against a 365-day calendar, and a bank of 288
  shifts a day over a year.

### For the owner to decide
1. **One yearly commitment makes a board take gigabytes.** Each of 5,000 postings has a 28-day rota with
   09:00-17:00 on weekdays. They rank in 0.1 s and 30 MB. Add a birthday at 18:00-20:00 on one day of a
   365-day cycle, and they take 36 s and 6.5 GB, which grows in step with the board. A board can do it
   alone too: 100 postings with one shift and a `cycle_days` of 365246 take 1.2 GB. README.md warns only
   of time, and the command has no `max_cycle_days`.
2. **An optional day that's posted in halves counts for nothing.** Buses go there at 08:30 and back at
   17:10, with a 20-minute ride. Optional shifts at 09:00-17:00 on days 1 to 5 pay 40.00. As 09:00-13:00
   and 13:00-17:00 they pay 0.00, though the seeker could take both, and no reason is given. That job is
   still a fit, above every near miss, as is one with no shifts at all.
3. **A wide sleep window can keep a seeker up for over a day.** Sleep is the demo's, 420 minutes in
   21:30-15:00. Shifts at 06:00-14:00 and 22:00-07:00 on day 1 fit with no warning. The diary has no sleep
   from Mon 04:30 to Tue 07:20, which is nearly 27 hours.
4. **A broken night rules out a job that takes none of its best sleep.** A feed is at 02:00-02:15 every
   day, which leaves 5 h 45 min unbroken, until 08:00. Shifts at 14:00-22:00 on days 1 to 5 leave just the
   same, but clash on 5 of 5 with "too little sleep". The owner settled this, but it hits new parents.
5. **A commitment can't happen just once, or begin later.** The job is 09:00-17:00 on days 1 to 5. A weekly
   cycle with 10:00-11:00 on day 1, which `starts` on 2029-06-04, rules it out on 2027-01-11. A dentist on
   2027-01-05, given a 365-day cycle, rules it out on 2028-01-05. With the longest cycle, it's unchecked.
6. **A repeated id refuses the board without saying which.** Among 1,000 postings, the whole complaint is
   "two postings have the same id". Nor does a bad route name its site: it's "travel.*.back".
