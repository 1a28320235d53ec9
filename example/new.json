{
  "manuals": ["iron", "jade"],
  "schools": {
    "tiger": {"name": "Tiger"},
    "crane": {"name": "Crane", "excludes": ["snake"]},
    "snake": {"name": "Snake"}
  },
  "techniques": {
    "claw": {"name": "Tiger Claw", "school": "tiger", "cost": {"points": 4}},
    "pounce": {"name": "Pounce", "school": "tiger", "cost": {"points": 6}, "requires": ["claw", "leap"]},
    "wing": {"name": "Wing Block", "school": "crane", "cost": {"points": 2}},
    "leap": {"name": "Crane Leap", "school": "crane", "cost": {"points": 3}},
    "coil": {"name": "Coil", "school": "snake", "cost": {"points": 3}},
    "fang": {"name": "Fang", "school": "snake", "cost": {"points": 4, "manuals": {"jade": 1}}, "requires": ["coil"]}
  }
}
