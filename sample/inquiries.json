{"inquiries": [
  {"number": 1, "hotel": "Harbor", "group": "Okafor wedding", "asked": {"arrival": "2027-06-12", "nights": 1, "rooms": 40}, "budget": 179, "status": "waiting"},
  {"number": 2, "hotel": "Harbor", "group": "Dental congress", "asked": {"arrival": "2027-06-15", "nights": 2, "rooms": 35}, "budget": 139, "status": "waiting"},
  {"number": 3, "hotel": "Pinecrest", "group": "Ridge Cyclists", "asked": {"arrival": "2027-06-21", "nights": 3, "rooms": 14}, "budget": 89, "status": "waiting"},
  {"number": 4, "hotel": "Pinecrest", "group": "Alvarez reunion", "asked": {"arrival": "2027-06-18", "nights": 2, "rooms": 32}, "status": "waiting"},
  {"number": 5, "hotel": "Harbor", "group": "Youth orchestra", "asked": {"arrival": "2027-06-11", "nights": 2, "rooms": 45}, "budget": 129, "status": "waiting"}
]}
