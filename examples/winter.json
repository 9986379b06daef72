{
  "budgets": { "County": 12000.00, "Winter fund": 6000.00 },
  "stock": { "loft roll": 40, "cavity fill": 20, "draft strip": 30 },
  "calendars": {
    "Ana": ["2027-02-01", "2027-02-03"],
    "Ben": ["2027-02-03", "2027-02-10"]
  },
  "jobs": [
    {
      "home": "12 Alder Road", "budget": "County", "cost": 4200.00,
      "materials": { "loft roll": 14, "draft strip": 6 },
      "earliest": "2027-02-01", "latest": "2027-02-05"
    },
    {
      "home": "3 Birch Lane", "budget": "Winter fund", "cost": 2750.50,
      "materials": { "cavity fill": 12 },
      "earliest": "2027-02-01", "latest": "2027-02-12"
    },
    {
      "home": "48 Cedar Close", "budget": "County", "cost": 8900.00,
      "materials": { "loft roll": 20 },
      "earliest": "2027-02-01", "latest": "2027-02-12"
    },
    {
      "home": "7 Dale View", "budget": "Winter fund", "cost": 3100.00,
      "materials": { "cavity fill": 10, "draft strip": 4 },
      "earliest": "2027-02-01", "latest": "2027-02-12"
    },
    {
      "home": "21 Elm Street", "budget": "County", "cost": 3600.00,
      "materials": { "loft roll": 12 },
      "earliest": "2027-02-15", "latest": "2027-02-19"
    },
    {
      "home": "9 Fern Court", "budget": "County", "cost": 1850.00,
      "materials": { "loft roll": 8, "draft strip": 10 },
      "earliest": "2027-02-08", "latest": "2027-02-12"
    }
  ]
}
