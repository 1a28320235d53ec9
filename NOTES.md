# Notes

## Open questions
- **Is a technique "sold" if it would have been given up anyway?** Kick needs a step bought and is
  the first priority, and Roar rests on a gift and is for sale. The ticket's case 5 says that Roar is
  reported as sold. But the build is now the same with no offer, so rule 12 says that nothing is
  sold, and the ticket doesn't name that rule. The rule stands: the build and refund are the
  ticket's, but Roar is reported as given up. If rule 12 should give way here, drop `takes_offer`
  from `reason_for_removing`, and narrow `an_offer_never_hurts`.

## Rules that must always hold
1. My new build is legal: I have every prerequisite, and no two of my schools exclude each other.
2. What I paid, plus what's taken from my savings, is exactly my new build plus my refund. I never
   get more than I paid, so a free technique refunds nothing, and I never end up owing.
3. I'm never charged again for a technique that I keep, and if it now costs less than I paid, the
   difference goes into my refunds.
4. A technique that I didn't put up for sale, and that would need nothing bought even without gifts,
   stays unless its schools clash with my new build. It's never lost to lower-ranked rivals alone:
   it has to clash, counting the prerequisites of both, with a kept technique that ranks at least as
   high. For this limit alone, the kept one is ranked as if nothing were for sale.
5. I lose a technique only if it clashes with my new build or my refunds and savings can't pay for
   it. My priorities decide which ones stay, with those for sale last, and among equals I keep as
   many as can be found.
6. My refunds and savings are only spent on steps that a technique I keep requires, at their listed
   price. A step that I skipped is free.
7. My notice accounts for every technique that I lost or gained, for my whole refund, and for all
   that's taken from my savings.
8. If an update changes nothing but prices, and no schools clash among my techniques and their
   prerequisites, I keep every technique and pay for no step.
9. A step that I was given free never turns into a refund, in this update or a later one.
10. Nobody is converted with a tree whose costs name a kind of manual that its own list leaves out.
11. No more is taken from my savings than I offered, and none in a currency that I get back.
12. My offer never gives me a worse build than making none. If it gives me no better one, I get
    just the build that I'd get with none, and nothing is taken or sold.
13. I pay nothing for a gift, and it never comes back to me as a refund.
14. If the new tree lists no gifts, my result is exactly what it was before trees could list them,
    unless the mapping is now refused for a stale entry, or rule 4's limit on ranks changes it.
15. A gift that no kept technique needs is never blamed for my loss, and is never all that bars me
    from buying it back.
16. Within the search's limit, gifts never give me a worse build, rank by rank, than the same tree
    without them.

## Other rules
- Refunds go by what was paid, never by the old tree's price.
- Someone who paid above the new price is refunded, even if this update didn't cut it. One who paid
  8 points gets 2 back when the price goes from 5 to 6.
- Knowing one part of a merged technique earns all of it, at no further charge. What was paid for
  the parts is added up, and set against its new price.
- Points and each kind of manual are counted separately, and none stands in for another.
- If a price changes currency, the player keeps the technique, pays nothing in the new currency and
  gets all of the old one back.
- The manuals that a new step costs have to come from the refunds, as its points do, and then from
  any savings that were offered. Nothing else is taken from the player's points or inventory.
- Steps are bought whenever refunds and savings can pay for them, even for a technique that's for
  sale. A player can't ask for the points instead.
- Savings count wherever it matters whether a build can be paid for, clashes included. A shortfall
  is what's needed beyond the refund and the savings left.
- An old technique was skipped if it isn't in the history, and the old tree requires it, directly or
  not, for one that is. What it becomes is a free step for that player, in points and manuals,
  whatever its new price, even if it was merged, and whichever kept technique now needs it. If the
  player learned another part of that merge, it's a learned technique.
- A skipped step is like any other free one. It's added only if a kept technique or a received gift
  needs it, counts as paid nothing, obeys the exclusions and is reported as free. It isn't ranked or
  counted among the techniques kept, and adds nothing to a shortfall.
- A step that's neither skipped nor a gift costs its listed price, even where a skipped one or a
  gift requires it.
- A gift that a kept technique needs, directly or not, is a free step. The other gifts are added
  once the rest of the build is settled, so they never cost a technique, decide a clash or a tie, or
  make an offer better or worse.
- Such a gift is received if it brings no clash, and each prerequisite that the build lacks for it
  is a gift, skipped or free. Nothing is bought for it, and nothing lost or sold is given back.
- It's withheld all the same if it clashes with a technique that was lost or sold, counting the
  prerequisites of both, unless that technique already clashes with the kept ones and their steps.
- A withheld gift earns no line in the notice, and no compensation.
- Of two such gifts that clash with each other, the one that's listed first is received.
- A gift that only other gifts need is reported as a gift. A step that a kept technique needs is
  reported as a step toward what's kept alone, so nobody is told that they paid toward a gift.
- A gift that the player had learned, even one part of it, is a learned technique like any other.
- A loss is explained by the new build with its gifts, so a received gift is never called missing.
- A technique whose prerequisites are all learned, skipped or free is never sold to pay for a
  favorite's new step, however low the player ranks it, unless they put it up for sale. Otherwise
  only a school exclusion removes it. One that needs a step bought, or would but for the gifts, may
  be given up for a better build.
- Techniques for sale share one rank, below the unranked, whatever the priorities say, and in
  clashes too. They count among those kept, so as few as possible go, and savings are spent first.
- A technique for sale stays if a kept one needs it. If all that needed it are lost, it may be sold.
- A merged technique is for sale only if every part that the player learned is listed. Otherwise it
  takes the best rank of its unlisted parts.
- An id in `for_sale` that's repeated, retired or never learned has no effect.
- A removed technique that needs nothing bought and has no clash with the new build is reported as
  sold if it's for sale and the offer gave a better build, and otherwise as given up. One for sale
  that needs a step bought is reported like any other loss.
- A technique takes the first priority that names it or its old school, and a merged one takes the
  best of its learned parts. A priority that the player never learned has no effect.
- The best build keeps the most techniques of the first priority, then the most of the second, and
  so on, with those that aren't ranked last. A merged technique counts as one. So among equal
  priorities, a small style may be lost entirely to keep more of another, and one technique of a
  higher priority outweighs any number of lower ones.
- Among builds that keep equally many, the main style is favored: first the new school where the
  player knows the most, then the one where they paid the most points, then the one with their
  oldest purchase. Within a school, the technique that takes the fewest points with its
  prerequisites goes first, then the oldest. If that order doesn't keep the most, and putting points
  before schools does, that is done instead. Where a clash and a shortage of refunds meet, such a
  tie may go either way.
- The builds with and without an offer are compared by the offer's ranks, with those for sale last.
  Ties among builds that beat the one without go as above, whatever each takes from the savings.
- A technique that only became dearer is still lost if its school is excluded by one that a higher
  priority needs. It's refunded in full.
- A higher priority wins a clash between schools only if it can then be paid for. Otherwise the
  lower one stays, so that the player doesn't lose both.
- The best build is chosen within rule 4's limit. So the loser of a clash may be picked for its
  refund, to keep something higher, if the winner ranks as high or rule 4 doesn't protect the loser.
- A technique is in doubt if it's in a clash, is for sale, or would need a step bought but for the
  gifts. If more than 8 techniques and their steps are in doubt, not every build is tried, since
  their number grows exponentially. The build may then fall short of the best, but never of the one
  with no offer.
- A notice blames a shortfall on "your refunds and savings" if any savings above zero were offered,
  even in another currency. If any were taken, every paid step is given with its cost alone.
- A notice says that a price has risen if it rose in any currency, even if it fell in another.
- A tree, old or new, is refused if it names an unknown school, prerequisite or gift, has a cycle,
  or has a school that excludes itself. The new tree is also refused if a technique needs schools
  that exclude each other.
- A tree's list of manuals limits only that tree's costs, and not the other tree's. A list that is
  `null` is refused, since it may have been meant as an empty one.
- A refusal for a value in the JSON gives its whole path, with the ids of techniques, schools,
  mapping entries and kinds of manual. It shows the first 100 bytes of a longer id.
- A character is refused if their history, priorities or techniques for sale name something that
  isn't in the old tree.
- A history lists the purchases that still stand. One that buys a technique twice, as after a
  respec, is refused, since the first payment may have been returned already.
- A tree's costs, and a character's payments and savings together, have to add up to less than 2^63
  in each currency.
- If a character's id comes up again in one run after it was converted, the later record is refused.
