{"id": "mei", "history": [{"technique": "rake", "paid": {"points": 2}}, {"technique": "swipe", "paid": {"points": 3}}, {"technique": "roar", "paid": {"points": 2, "manuals": {"iron": 1}}}, {"technique": "pounce", "paid": {"points": 4}}]}
{"id": "bao", "history": [{"technique": "coil", "paid": {"points": 3}}, {"technique": "fang", "paid": {"points": 5, "manuals": {"jade": 1}}}, {"technique": "wing", "paid": {"points": 2}}], "priorities": [{"school": "crane"}]}
{"id": "lin", "history": [{"technique": "roar", "paid": {}}]}
{"id": "jun", "history": [{"technique": "rake", "paid": {"points": 2}}, {"technique": "pounce", "paid": {"points": 4}}, {"technique": "wing", "paid": {"points": 2}}], "savings": {"points": 2}, "for_sale": ["wing"]}
