{"postings": [
  {
    "id": "store", "title": "Store assistant", "site": "retail-park",
    "cycle_days": 7, "earliest_start": "2027-01-18",
    "shifts": [
      {"days": [1, 2, 3], "from": "08:00", "to": "14:00"},
      {"days": [4, 5], "from": "14:00", "to": "22:00", "unpaid_minutes": 30}
    ]
  },
  {
    "id": "care", "title": "Care assistant", "site": "high-street",
    "cycle_days": 14, "earliest_start": "2027-01-18",
    "shifts": [
      {"days": [1, 2, 6, 7, 8, 9, 10], "from": "07:00", "to": "14:30", "unpaid_minutes": 30},
      {"days": [4, 11, 12], "from": "22:00", "to": "07:00", "unpaid_minutes": 60, "optional": true}
    ]
  },
  {
    "id": "guard", "title": "Night guard, four on and four off", "site": "high-street",
    "cycle_days": 8, "earliest_start": "2027-01-18",
    "shifts": [{"days": [1, 2, 3, 4], "from": "21:30", "to": "06:30"}]
  },
  {
    "id": "baker", "title": "Baker", "site": "high-street",
    "cycle_days": 21, "earliest_start": "2027-01-25", "latest_start": "2027-02-08",
    "shifts": [{"days": [1, 2, 3, 9, 10, 11, 17, 18, 19], "from": "05:30", "to": "12:30"}]
  },
  {
    "id": "porter", "title": "Porter", "site": "airport",
    "cycle_days": 7, "earliest_start": "2027-01-18",
    "shifts": [{"days": [4, 5], "from": "09:00", "to": "17:00"}]
  }
]}
