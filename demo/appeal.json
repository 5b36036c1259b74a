{
  "title": "Riverside Community Hall: Annual Appeal",
  "date": "2027-03-06",
  "causes": [
    { "name": "Roof", "goal": 30000 },
    { "name": "Youth Club", "goal": 12000 },
    { "name": "Food Pantry", "goal": 8000 }
  ],
  "sponsors": [
    {
      "name": "Harbor Bank",
      "cap": 9000,
      "offers": [
        { "percent": 100, "cap": 8000, "cause": "Roof" },
        { "percent": 50, "cap": 2000, "cause": "Youth Club" }
      ]
    },
    {
      "name": "The Okafor Family",
      "offers": [{ "bonus": 2500, "at_donor": 100 }]
    },
    {
      "name": "Mill Street Dental",
      "offers": [{ "percent": 100, "cap": 5000, "min_gift": 250, "per_gift": 500, "until": "20:02" }]
    },
    {
      "name": "Green Grocers",
      "offers": [
        { "percent": 200, "cap": 1500, "cause": "Food Pantry", "from": "20:01" },
        { "bonus": 1000, "at_total": 4000, "cause": "Food Pantry", "until": "21:00" }
      ]
    }
  ]
}
