{
  "rules": {
    "daily_minimum_seconds": 600,
    "tokens": {"days_per_token": 2, "max_held": 2},
    "milestones": [3, 7, 30]
  },
  "listeners": [
    {
      "name": "Ann",
      "now": "2027-01-07T21:30:00+11:00",
      "plays": [
        {"start": "2027-01-01T08:00:00-08:00", "seconds": 600, "device": "phone"},
        {"start": "2027-01-01T08:05:00-08:00", "seconds": 600, "device": "speaker"},
        {"start": "2027-01-02T18:00:00-08:00", "seconds": 1500, "device": "phone"},
        {"start": "2027-01-04T09:30:00-08:00", "seconds": 720, "device": "phone"},
        {"start": "2027-01-06T10:00:00+11:00", "seconds": 900, "device": "phone"},
        {"start": "2027-01-07T07:45:00+11:00", "seconds": 240, "device": "phone"}
      ],
      "late_plays": [
        {"start": "2027-01-03T17:00:00-08:00", "seconds": 1800, "device": "watch"}
      ]
    }
  ]
}
