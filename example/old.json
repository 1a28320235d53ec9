{
  "manuals": ["iron", "jade"],
  "schools": {
    "tiger": {"name": "Tiger"},
    "crane": {"name": "Crane"},
    "snake": {"name": "Snake"}
  },
  "techniques": {
    "rake": {"name": "Rake", "school": "tiger", "cost": {"points": 2}},
    "swipe": {"name": "Swipe", "school": "tiger", "cost": {"points": 3}},
    "roar": {"name": "Roar", "school": "tiger", "cost": {"points": 2, "manuals": {"iron": 1}}},
    "pounce": {"name": "Pounce", "school": "tiger", "cost": {"points": 4}, "requires": ["rake"]},
    "wing": {"name": "Wing Block", "school": "crane", "cost": {"points": 2}},
    "coil": {"name": "Coil", "school": "snake", "cost": {"points": 3}},
    "fang": {"name": "Fang", "school": "snake", "cost": {"points": 5, "manuals": {"jade": 1}}, "requires": ["coil"]}
  }
}
