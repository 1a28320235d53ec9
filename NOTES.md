# Notes

README.md explains the words that are used here, such as *step*, *clash* and *protected*.

## Rules that must always hold

**The build and priorities**
1. My new build is legal: I have every prerequisite, and no two of my schools exclude each other.
2. If an update changes nothing but prices, and no schools clash among my techniques and their
   prerequisites, I keep every technique and pay for no step.
3. I lose a technique only if it's retired, it clashes with my new build, or my refunds and savings
   can't pay for it. My priorities decide which ones stay, with those for sale last, and among
   equals I keep as many as can be found.
4. A protected technique is never given up just to pay for a step, however low I rank it. It's only
   lost if it clashes with a kept technique that ranks at least as high. For this limit alone, the
   kept one is ranked as if nothing were for sale.

**The money**

5. What I paid, plus what's taken from my savings, is exactly my new build plus my refund. I never
   get more than I paid, so a free technique refunds nothing, and I never end up owing.
6. I'm never charged again for a technique that I keep. If it now costs less than I paid, the
   difference goes into my refunds, whatever its old price was, and even if that price has risen.
7. My refunds and savings are only spent on steps that a technique I keep requires, at their listed
   price.
8. I pay nothing for a gift or for a step that I skipped. Nothing that I was given free ever turns
   into a refund, in this update or a later one.
9. Nobody is converted with a tree whose costs name a kind of manual that its own list leaves out.

**Offers**

10. No more is taken from my savings than I offered, and none in a currency that I get back.
11. My offer never gives me a worse build than making none. If it gives me no better one, I get just
    the build that I'd get with none, and nothing is taken or reported as sold.

**Gifts**

12. A gift that no kept technique needs is never blamed for my loss, and is never all that bars me
    from buying it back.
13. Within the search's limit, gifts never give me a worse build, rank by rank, than the same tree
    without them.

**What the player is told**

14. My notice accounts for every technique that I lost or gained, for my whole refund, and for all
    that's taken from my savings.

## Other rules

**Prices and steps**
- Points and each kind of manual are counted separately, and none stands in for another. So if a
  price changes currency, the player keeps the technique, pays nothing in the new currency and gets
  all of the old one back.
- Knowing one part of a merged technique earns all of it, at no further charge, even if another part
  was skipped or the whole is listed as a gift. What was paid for the parts is added up, and set
  against its new price.
- A step's points and manuals come from the refunds, and then from any savings that were offered.
  Nothing else is taken from the player's points or inventory.
- A step that's neither skipped nor a gift costs its listed price, even where a skipped one or a
  gift requires it.
- Steps are bought whenever refunds and savings can pay for them, even for a technique that's for
  sale. A player can't ask for the points instead.

**Skipped steps**
- An old technique was skipped if it isn't in the history, and the old tree requires it, directly or
  not, for one that is. What it becomes is free in points and manuals, whatever its new price, even
  if it was merged, and whichever kept technique now needs it.
- A skipped step is like any other free one. It's added only if a kept technique or a received gift
  needs it, obeys the exclusions and is reported as free. It isn't ranked or counted among the
  techniques kept, and adds nothing to a shortfall.

**Ranks, clashes and ties**
- A merged technique takes the best rank of its learned parts that aren't listed for sale. It's for
  sale only if all of its learned parts are listed.
- A priority that the player never learned has no effect. Nor has an id in `for_sale` that's
  repeated, retired or never learned.
- Among equal ranks, a small style may be lost entirely to keep more of another.
- A technique that only became dearer is still lost if its school is excluded by one that a higher
  priority needs. It's refunded in full.
- A higher priority wins a clash only if refunds and savings can then pay for it. Otherwise the
  lower one stays, so that the player doesn't lose both.
- The loser of a clash may be picked for its refund, to keep something higher, if the winner ranks
  as high or the loser isn't protected.
- Among builds that keep equally many, the main style is favored: first the new school where the
  player knows the most, then the one where they paid the most points, then the one with their
  oldest purchase. Within a school, the technique that takes the fewest points with its
  prerequisites goes first, then the oldest. If that order doesn't keep the most, and putting points
  before schools does, that is done instead. Where a clash and a shortage of refunds meet, such a
  tie may go either way.

**Offers**
- A technique for sale stays if a kept one needs it. If all that needed it are lost, it may be sold.
- Ties among builds that beat the one with no offer go as above, whatever each takes from the
  savings. So a larger offer can take far more, for a build that's no better.

**Gifts that no kept technique needs**
- They're added once the rest of the build is settled, so they never cost a technique, decide a
  clash or a tie, or make an offer better or worse.
- Of two that clash with each other, the one that's listed first is received.

**The notice**
- A step that a kept technique needs is reported as a step toward what's kept alone, so nobody is
  told that they paid toward a gift.
- A loss is explained by the new build with its gifts, so a received gift is never called missing.
- A technique for sale that needs a step bought is reported like any other loss.
- A shortfall is blamed on "your refunds and savings" if any savings above zero were offered, even
  in another currency. If any were taken, every paid step is given with its cost alone.
- A price is said to have risen if it rose in any currency, even if it fell in another.

**Refusals**
- A tree, old or new, is refused if it names an unknown school or prerequisite, has a cycle, has a
  school that excludes itself, or has costs that add up to 2^63 or more in one currency.
- A tree's list of manuals limits only that tree's costs, and not the other tree's. A list that is
  `null` is refused, since it may have been meant as an empty one.
- A history lists the purchases that are still in force. One that buys a technique twice, as after a
  respec, is refused, since the first payment may have been returned already.
- The path in a JSON refusal has the ids of techniques, schools, mapping entries and kinds of
  manual. It shows the first 100 bytes of a longer id, and then "...".
- A characters file may begin with a byte order mark, use CRLF and lack its last line end. A blank
  line is passed over, but counts in the line numbers.
