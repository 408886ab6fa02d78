{
  "time_zone": "America/Los_Angeles",
  "arrive_by": "05:25",
  "lines": 2,
  "days_off": { "weekdays": ["sun"] },
  "roads": [
    { "between": ["Maple Court", "Oak Street"], "minutes": 6 },
    { "between": ["Oak Street", "church"], "minutes": 12 },
    { "between": ["Harbor View", "Pine Hill"], "minutes": 8 },
    { "between": ["Pine Hill", "church"], "minutes": 10 },
    { "between": ["Pine Hill", "Oak Street"], "minutes": 5 }
  ],
  "members": [
    { "name": "Kim Minsu", "phone": "+12135550101", "place": "Maple Court",
      "prep_minutes": 25, "earliest": "04:00", "max_attempts": 3 },
    { "name": "Lee Soonja", "phone": "+12135550102", "place": "Oak Street",
      "prep_minutes": 40, "earliest": "04:15", "max_attempts": 4, "language": "ko" },
    { "name": "Park Jiho", "phone": "+12135550103", "place": "Harbor View",
      "prep_minutes": 20, "earliest": "04:30", "max_attempts": 3 },
    { "name": "Grace Choi", "phone": "+12135550104", "place": "Pine Hill",
      "prep_minutes": 30, "earliest": "04:50", "max_attempts": 2,
      "days_off": { "weekdays": ["sat"], "dates": ["2027-03-02"] } },
    { "name": "Jung Hana", "phone": "+12135550105", "place": "Pine Hill",
      "prep_minutes": 15, "earliest": "04:00", "max_attempts": 2 }
  ],
  "carpools": [
    { "driver": "Kim Minsu", "seats": 3, "passengers": ["Lee Soonja"] },
    { "driver": "Park Jiho", "seats": 2, "passengers": ["Grace Choi"] }
  ]
}
