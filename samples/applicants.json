[
  {"id": "A1", "name": "Ada Quill", "people": [], "deductions": [],
   "income": [{"source": "pension", "amount": 1200, "per": "month"}]},

  {"id": "A2", "name": "Ben Marsh", "people": [], "deductions": [],
   "income": [{"source": "wages", "amount": 400, "per": "week"}]},

  {"id": "A3", "name": "Cora Vale", "deductions": [],
   "income": [{"source": "wages", "amount": 900, "per": "two_weeks"}],
   "people": [
     {"name": "Rex Vale", "relationship": "partner", "nights": 365, "opposing_party": true,
      "income": [{"source": "salary", "amount": 64000, "per": "year"}]},
     {"name": "Ivy Vale", "relationship": "child", "nights": 365, "income": []}]},

  {"id": "A4", "name": "Dev Rowan", "deductions": [],
   "income": [{"source": "wages", "amount": 750, "per": "half_month"}],
   "people": [{"name": "Sam Rowan", "relationship": "partner", "nights": 365}]},

  {"id": "A5", "name": "Eli Thorn", "deductions": [],
   "income": [{"source": "wages", "amount": 2000, "per": "month"}],
   "people": [
     {"name": "Mia Thorn", "relationship": "child", "nights": {"low": 150, "high": 200},
      "income": []}]},

  {"id": "A6", "name": "Fay Orchard", "people": [], "deductions": [],
   "income": [{"source": "day labor", "weeks": 4, "payments": [420, 310, null, 515]}]},

  {"id": "A7", "name": "Gus Pike",
   "income": [{"source": "wages", "amount": 2500, "per": "month"}],
   "people": [{"name": "Leo Pike", "relationship": "child", "nights": 182, "income": []}],
   "deductions": [{"kind": "dependent_care", "amount": {"low": 80, "high": 110}, "per": "week"}]},

  {"id": "A8", "name": "Hana Frost", "deductions": [],
   "income": [{"source": "salary", "amount": 41000, "per": "year"}],
   "people": [{"name": "Jo Frost", "relationship": "partner", "nights": 365}]},

  {"id": "A9", "name": "Ines Lark", "deductions": [],
   "income": [{"source": "disability", "amount": 1100, "per": "month"}],
   "people": [
     {"name": "Tom Reed", "relationship": "other", "nights": 365,
      "income": [{"source": "wages", "amount": 700, "per": "week"}]}]},

  {"id": "A10", "name": "Jon Birch", "people": [],
   "income": [{"source": "deliveries", "amount": {"low": 350, "high": 450}, "per": "week"}],
   "deductions": [{"kind": "work_expenses", "amount": {"low": 50, "high": 200}, "per": "month"}]}
]
