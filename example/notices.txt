mei:
  You keep Rake and Swipe, now as Tiger Claw. Refund: 1 point that you paid beyond its current price.
  You keep Pounce. Its price has risen to 6 points, but you pay nothing more.
  You learn Crane Leap, as a step toward Pounce. Paid from your refunds: 3 points.
  Roar is no longer taught. Refund: 2 points and 1 iron manual.
  After 3 points for new steps, you get back 1 iron manual.
bao:
  You lose Coil. Its school, Snake, can't be combined with Crane, where you know Wing Block. Refund: 3 points.
  You lose Fang. Its school, Snake, can't be combined with Crane, where you know Wing Block. Refund: 5 points and 1 jade manual.
  In all, you get back 8 points and 1 jade manual.
lin:
  Roar is no longer taught. You paid nothing for it, so there's no refund.
  No refund is due.
jun:
  You keep Rake, now as Tiger Claw. Its price has risen to 4 points, but you pay nothing more.
  You keep Pounce. Its price has risen to 6 points, but you pay nothing more.
  You learn Crane Leap, as a step toward Pounce. Cost: 3 points.
  You sell Wing Block, as you offered, to pay for your new steps. Refund: 2 points.
  New steps cost 3 points, with 1 point taken from your savings. No refund is due.
