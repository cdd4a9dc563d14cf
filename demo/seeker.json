{
  "sleep": {"from": "21:30", "to": "15:00", "unbroken_minutes": 420},
  "commitments": [
    {"name": "school pickup", "weekdays": ["mon", "tue"], "from": "15:15", "to": "19:00"},
    {"name": "the cafe", "weekdays": ["wed"], "from": "17:00", "to": "21:00", "travel_minutes": 20},
    {
      "name": "the children's weekend",
      "cycle": {"length": 14, "starts": "2027-01-04", "days": [6, 7]},
      "from": "08:00", "to": "20:00"
    },
    {
      "name": "the children overnight",
      "cycle": {"length": 14, "starts": "2027-01-04", "days": [6]},
      "from": "20:00", "to": "08:00", "allows_sleep": true
    }
  ],
  "travel": {
    "high-street": {"there": {"minutes": 20}, "back": {"minutes": 20}},
    "retail-park": {
      "there": {"bus": {"walk_to_stop": 5, "walk_from_stop": 5, "services": [
        {"weekdays": ["mon", "tue", "wed", "thu", "fri", "sat"], "ride_minutes": 25,
         "departures": ["07:20", "08:20", "13:20", "16:20"]}
      ]}},
      "back": {"bus": {"walk_to_stop": 5, "walk_from_stop": 5, "longest_journey": 80, "services": [
        {"weekdays": ["mon", "tue", "wed", "thu", "fri", "sat"], "ride_minutes": 25,
         "departures": ["07:50", "14:20", "17:20", "21:50"]},
        {"weekdays": ["fri"], "ride_minutes": 20, "departures": ["22:30"]}
      ]}}
    }
  }
}
