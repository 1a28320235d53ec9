# Reviews

## 2027-01-08, at 1eb0991 (after gifts)

**No bug found.** Five things follow the written rules but could hurt a player, and are listed below
for the owner to decide.

### What I tried
All of it went through the built command.
- 760,000 drawn characters of up to 10 purchases, with merges, skipped steps, clashes, manuals,
  offers and gifts, against a model of my own that tries every build. Each build was legal, in
  order and as good as the model's best, with the same money and the same gifts.
- Each of those builds again, through an update that changes nothing. None was refunded again.
- 67,000 characters of 10 to 90 techniques, most past the search's limit, against an exact answer.
- About 60 odd inputs: repeated keys and characters, cut-off lines, nulls, fractions, amounts at
  2^63, bad UTF-8, control characters, an 80 MB line, and the command piped into itself. Each was
  converted rightly or refused.
- One player with 2,000 techniques, all ranked or all for sale. That takes under 2 s.

### For the owner to decide
In 1 to 3, the old tree has Kick at 5 points and Roar at 4, in Tiger, and players paid those prices.
The new tree adds Stance at 3, in Tiger, and Bow at 2.

1. **A gift can cost a player their first priority.** Kick now requires Stance, and Roar requires
   Bow. The history is Kick and Roar, and Kick is the first priority. With no gifts, they give up
   Roar to pay for Stance, and keep Kick. With `"gifts": ["bow"]`, **they lose Kick** and keep Roar,
   which now needs nothing bought and so can't be given up (rule 4 in NOTES.md). Offering Roar for
   sale saves Kick, but nothing tells them so. NOTES.md doesn't mention this. Should a technique
   that stands only because of a gift still give way to a higher priority?
2. **The notice can blame a gift for a loss that it didn't cause.** Kick requires Stance. Bow is a
   gift in Snake, which excludes Tiger. The history is Kick, which is lost for want of 3 points: with
   savings of 3 it's kept. But the player reads "You receive Bow as a gift." and "You lose Kick. Its
   school, Tiger, can't be combined with Snake, where you know Bow. It would also take 3 points for
   new steps." The gift then bars them from buying Kick back. A sale is hidden the same way: put Kick
   and Stance in a third school, and a player who sells Roar to pay for Stance is told only that
   Roar clashes with Bow. This is the second open question in NOTES.md. Should the notice give the
   real cause, and should such a gift be withheld?
3. **A gift can be withheld without a word,** though the ticket gives it to every player. Bow is a
   gift and requires Stance, which isn't one. With the history Kick, or an empty one, the player gets
   no Bow, and reads "None of your techniques were affected." The tree is accepted and the command
   exits with 0, so designers aren't warned even if nobody receives it. This is the first open
   question in NOTES.md. Should the player, or the designers, be told?
4. **Past the search's limit, a player can lose much more than they need to.** I drew players whose
   techniques share 2 to 7 new steps. None with 20 techniques or fewer missed the best build, but
   1.5% of those with 60 did, and 2.5% of those with 90. One kept 18 of 60 where 30 could be paid
   for, and kept all 30 once they were ranked. The money was right, but nothing marks such a result.
   A plain case: three schools have 15 techniques at 9 points, 20 at 5 and 15 at 2. Each school's
   techniques now require a new step of its own, at 50, 100 and 100 points. A player who bought all
   50 keeps 22, where the third school and 9 of the first make 24. The owner has accepted the limit.
   Is a loss of that size acceptable too?
5. **A gift that was sold or lost comes back free in the next update,** if that tree still lists it.
   In the ticket's case 5, Roar is sold for 4 points. Convert that build again with the same tree as
   old and new, and the player receives Roar. A player who kept Roar never gets those 4 points.
   Should README.md tell designers to empty the list after each patch?

### Smaller things
- A JSON mistake in a tree doesn't name the technique: a cost of -1 gives
  `"techniques.*.cost.points": must be at least 0`, and a repeated id `"techniques.*": appears twice`.
- A tree where each technique has its own kind of manual is slower. 1,000 players with 200 techniques
  take 66 s, against 11 s for the same builds with one kind.

## 2027-01-08, at 65ed5eb (a second look at the same code)

**No bug found.** Four more things follow the written rules but could hurt a player, and are listed
below for the owner to decide.

### What I tried
- 1.2 million drawn characters of up to 8 purchases, checking the order of the changes, `needed_by`,
  `missing`, `steps_cost`, `has_moved` and `is_dearer`. Each of 35,000 ties went by one of the two
  orders in NOTES.md. Shuffling the trees and repeating prerequisites changed nobody's techniques.
- The 394,000 of those whose tree had no gifts, through the command as it was before gifts
  (b639845). Every result was the same.
- 628,000 characters of 12 to 50 purchases, with clashes, priorities, offers and gifts together,
  against an exact search, which gave up on 22. None with 20 or fewer missed the best build. Two in
  122,000 with 30 did, and 34 in 37,000 with 50, each by one or two unranked or for-sale techniques.
- One player in up to 500 schools that exclude each other at random, and one with 1,000 techniques
  in clashes. Each took under a second.
- Two updates in a row, with the first one's build as the history for the second.
- A full disk, closed input and output, links, pipes, CRLF, a byte order mark, UTF-16, and a
  characters file that's replaced, emptied or added to during the run. Only the last of those
  surprised me, as noted below.
- README.md's library example, from a new project, and results through JSON and back.

### For the owner to decide
In 2 to 4, the old tree has Kick at 5 points and Roar at 4, in Tiger. Players paid the old prices.

1. **A player can lose a whole ranked school for want of 1 point.** They know ten Tiger techniques at
   5 points each, Wing in Crane at 2, and Hiss in Snake, which was free. Their priorities are Wing
   and then Tiger. Now Snake excludes Tiger, and Wing requires Leap, at 1 point. **They lose all
   ten,** keep Wing and the unranked Hiss, and get back 49 points. Each line blames Hiss, and none
   says that Tiger went to pay for Leap. With savings of 1 they keep Wing and all ten, and with one
   Tiger technique for sale they keep Wing and nine. NOTES.md has the rule ("A lower priority wins a
   clash if…"). Is it meant to go this far, and should the notice give the cause?
2. **A larger offer can take far more savings, for no better a build.** Kick now requires Stance, in
   Tiger at 30 points. Roar moves to Snake and requires Bow, there at 6. Nothing clashes. The history
   is Kick and Roar, with no priorities. With savings of 1, the player keeps Roar and 1 point is
   taken. With savings of 30, they keep Kick instead and **26 points are taken.** NOTES.md settles
   such ties "whatever each takes from the savings". Should the cheaper build win?
3. **In the next update, a gift counts like something that the player chose.**
   - It can cost them what they bought. One update gives Bow and Hiss, in Snake, to a player who has
     Kick. The next makes Snake exclude Tiger. They keep the two gifts and **lose Kick,** which is
     refunded. Without the gifts they'd have been unaffected.
   - It can use up their refund. One update gives Bow to a player who has Kick and Roar. The next
     retires Roar and makes Bow require Stance, at 3. They read "You learn Stance, as a step toward
     Bow. Paid from your refunds: 3 points.", and get back 1 point in place of 4, even if Bow is
     still listed as a gift.

   The ticket does treat a gift that's in the history as learned. But is the second case at odds
   with "I pay nothing for a gift"?
4. **A mapping may retire a technique that the new tree still has,** with no warning. With
   `{"roar": null}` and the tree unchanged, everyone loses Roar and reads "Roar is no longer taught."
   If Roar now costs 6 and Kick requires it, a player with both loses both, and reads "You lose Kick.
   It needs Roar…" just above that line. If Roar is a gift, they receive it and get its 4 points back
   too. An id may be reused on purpose, but a stale line in a mapping looks the same. Should it be
   refused?

### Smaller things
- Lines that are added to the characters file during a run aren't converted, and the command exits
  with 0. So let an export finish first, or pipe it in.
- A merged technique counts as one in a clash, as NOTES.md says. So a player with no priorities,
  whose five Tiger techniques at 5 points each merge into one, loses it to two in Snake at 2 each.
- A clash can be blamed on a step that the player only gains in this update ("where you know…"),
  without naming the kept technique that needs the step.
