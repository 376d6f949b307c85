{
  "setup": {"cost": 180.00, "sheets": 100},
  "papers": [
    {"name": "Silk 300", "positions": 6, "stock": 4000, "price_per_1000": 215.00},
    {"name": "Laid 270", "positions": 4, "stock": 900, "price_per_1000": 342.50}
  ],
  "jobs": [
    {"title": "The Salt Road", "paper": "Silk 300", "finish": "gloss", "quantity": 6000, "spoilage": 180, "deadline": "2027-03-01"},
    {"title": "Winter Bees", "paper": "Silk 300", "finish": "gloss", "quantity": 4000, "spoilage": 120, "deadline": "2027-03-08"},
    {"title": "Low Tide", "paper": "Silk 300", "finish": "gloss", "quantity": 1500, "spoilage": 60, "deadline": "2027-03-15"},
    {"title": "Night Ferry", "paper": "Silk 300", "finish": "matte", "quantity": 2500, "spoilage": 75, "deadline": "2027-03-10"},
    {"title": "Field Notes", "paper": "Laid 270", "finish": "none", "quantity": 2000, "spoilage": 60, "deadline": "2027-03-05"},
    {"title": "Early Poems", "paper": "Laid 270", "finish": "none", "quantity": 600, "spoilage": 30, "deadline": "2027-03-12"},
    {"title": "Letters Home", "paper": "Laid 270", "finish": "none", "quantity": 1200, "spoilage": 40, "deadline": "2027-04-02"}
  ]
}
