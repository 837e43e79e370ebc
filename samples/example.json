[
  {"id": "1", "name": "Ben Marsh", "people": [], "deductions": [],
   "income": [{"source": "wages", "amount": 400, "per": "week"}]},

  {"id": "2", "name": "Dev Rowan", "deductions": [],
   "income": [{"source": "wages", "amount": 1500, "per": "month"}],
   "people": [{"name": "Sam Rowan", "relationship": "partner", "nights": 365, "income": null}]}
]
