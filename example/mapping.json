{"rake": "claw", "swipe": "claw", "roar": null}
