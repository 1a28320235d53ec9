# Notes

## Open questions
SPEC.md leaves these open. Each has the answer that the program gives today.

1. **May a technique that still stands be sold to pay for a favorite's new step?** No. Only a school
   exclusion removes a technique that needs nothing bought, however low the player ranks it.
2. **What if a technique only became dearer, but its school is excluded by one that a higher
   priority needs?** Both can't stay, so the priority wins, and the loser is refunded in full.
3. **What if a new step costs manuals as well as points?** They have to come from the refunds too.
   They are never waived, and nothing is taken from the player's unspent points or inventory.
4. **Does knowing one part of a merged technique earn all of it?** Yes, at no further charge.
5. **Can a history buy one technique twice, as after a respec?** No. It lists the purchases that
   still stand. A repeat is refused, since the first payment may have been returned already.

## Rules that must always hold
1. My new build is legal: I have every prerequisite, and no two of my schools exclude each other.
2. Every point and manual that I paid is either in my new build or back in my hands. I never get
   more than I paid, so a free technique refunds nothing, and I never end up owing.
3. I'm never charged again for a technique that I keep, and if it now costs less than I paid, I get
   the difference.
4. A technique that needs nothing bought stays, unless its schools clash with my new build.
5. I lose a technique only if it clashes with my new build or my refunds can't pay for it, and my
   priorities decide which ones stay.
6. My refunds are only spent on steps that a technique I keep requires, at their listed price.
7. My notice accounts for every technique that I lost or gained, and for my whole refund.
