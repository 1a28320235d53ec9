{"character":"mei","build":[{"technique":"claw","paid":{"points":4,"manuals":{}}},{"technique":"leap","paid":{"points":3,"manuals":{}}},{"technique":"pounce","paid":{"points":4,"manuals":{}}}],"refund":{"points":0,"manuals":{"iron":1}},"from_savings":{"points":0,"manuals":{}},"changes":[{"change":"kept","technique":"claw","was":["rake","swipe"],"has_moved":false,"is_dearer":false,"refund":{"points":1,"manuals":{}}},{"change":"kept","technique":"pounce","was":["pounce"],"has_moved":false,"is_dearer":true,"refund":{"points":0,"manuals":{}}},{"change":"bought","technique":"leap","needed_by":["pounce"],"cost":{"points":3,"manuals":{}}},{"change":"retired","was":["roar"],"refund":{"points":2,"manuals":{"iron":1}}}],"notice":"You keep Rake and Swipe, now as Tiger Claw. Refund: 1 point that you paid beyond its current price.\nYou keep Pounce. Its price has risen to 6 points, but you pay nothing more.\nYou learn Crane Leap, as a step toward Pounce. Paid from your refunds: 3 points.\nRoar is no longer taught. Refund: 2 points and 1 iron manual.\nAfter 3 points for new steps, you get back 1 iron manual."}
{"character":"bao","build":[{"technique":"wing","paid":{"points":2,"manuals":{}}}],"refund":{"points":8,"manuals":{"jade":1}},"from_savings":{"points":0,"manuals":{}},"changes":[{"change":"removed","technique":"coil","was":["coil"],"reason":{"type":"excluded","needed":"coil","rival":"wing","steps_cost":{"points":0,"manuals":{}}},"refund":{"points":3,"manuals":{}}},{"change":"removed","technique":"fang","was":["fang"],"reason":{"type":"excluded","needed":"fang","rival":"wing","steps_cost":{"points":0,"manuals":{}}},"refund":{"points":5,"manuals":{"jade":1}}}],"notice":"You lose Coil. Its school, Snake, can't be combined with Crane, where you know Wing Block. Refund: 3 points.\nYou lose Fang. Its school, Snake, can't be combined with Crane, where you know Wing Block. Refund: 5 points and 1 jade manual.\nIn all, you get back 8 points and 1 jade manual."}
{"character":"lin","build":[],"refund":{"points":0,"manuals":{}},"from_savings":{"points":0,"manuals":{}},"changes":[{"change":"retired","was":["roar"],"refund":{"points":0,"manuals":{}}}],"notice":"Roar is no longer taught. You paid nothing for it, so there's no refund.\nNo refund is due."}
{"character":"jun","build":[{"technique":"claw","paid":{"points":2,"manuals":{}}},{"technique":"leap","paid":{"points":3,"manuals":{}}},{"technique":"pounce","paid":{"points":4,"manuals":{}}}],"refund":{"points":0,"manuals":{}},"from_savings":{"points":1,"manuals":{}},"changes":[{"change":"kept","technique":"claw","was":["rake"],"has_moved":false,"is_dearer":true,"refund":{"points":0,"manuals":{}}},{"change":"kept","technique":"pounce","was":["pounce"],"has_moved":false,"is_dearer":true,"refund":{"points":0,"manuals":{}}},{"change":"bought","technique":"leap","needed_by":["pounce"],"cost":{"points":3,"manuals":{}}},{"change":"removed","technique":"wing","was":["wing"],"reason":{"type":"sold"},"refund":{"points":2,"manuals":{}}}],"notice":"You keep Rake, now as Tiger Claw. Its price has risen to 4 points, but you pay nothing more.\nYou keep Pounce. Its price has risen to 6 points, but you pay nothing more.\nYou learn Crane Leap, as a step toward Pounce. Cost: 3 points.\nYou sell Wing Block, as you offered, to pay for your new steps. Refund: 2 points.\nNew steps cost 3 points, with 1 point taken from your savings. No refund is due."}
