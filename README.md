# Martial Skill Tree Refunds

A library that compensates players when an update reprices or rearranges a martial arts skill tree.
Given both trees, a mapping and a character's purchases, it converts what they have learned, buys
newly required steps from their refunds, and removes what can't be supported, following their
priorities. A player may offer savings, or techniques for sale, to pay for more steps, and the
designers may hand out techniques as gifts. It returns the new build, the points and manuals
refunded or taken, and a notice for the player.

## The command

    stet build src/skill-refunds/main.stet -o tmp/skill-refunds
    tmp/skill-refunds example/old.json example/new.json example/mapping.json example/characters.jsonl --notices

begins with

    mei:
      You keep Rake and Swipe, now as Tiger Claw. Refund: 1 point that you paid beyond its current price.
      You keep Pounce. Its price has risen to 6 points, but you pay nothing more.
      You learn Crane Leap, as a step toward Pounce. Paid from your refunds: 3 points.
      Roar is no longer taught. Refund: 2 points and 1 iron manual.
      After 3 points for new steps, you get back 1 iron manual.

and ends with Jun, who offers `"savings": {"points": 2}, "for_sale": ["wing"]` and would otherwise
lose Pounce:

    jun:
      You keep Rake, now as Tiger Claw. Its price has risen to 4 points, but you pay nothing more.
      You keep Pounce. Its price has risen to 6 points, but you pay nothing more.
      You learn Crane Leap, as a step toward Pounce. Cost: 3 points.
      You sell Wing Block, as you offered, to pay for your new steps. Refund: 2 points.
      New steps cost 3 points, with 1 point taken from your savings. No refund is due.

Without `--notices` it prints a line of JSON for each character, as in example/converted.jsonl. If
the last file is left out, it reads the characters from standard input.

It exits with 1 if it refused some characters. Each is reported on standard error by its line, and
the others are still converted. It exits with 2 if the update has a mistake, or a file can't be read
or the output written. 100,000 characters with about 90 techniques each take about three minutes if
most of them lose something, and about three times that if they all make offers.

## The files

All are JSON, and example/ has one of each. An unknown field is refused. A refusal says where the
mistake is, as in `new.json: "techniques.roar.cost.points": must be at least 0`.

- **A price** is `{"points": 2, "manuals": {"iron": 1}}`, in whole numbers. `{}` is free.
- **A tree** has `schools` and `techniques`, each by id. A school has a `name`, and may list the
  schools that it `excludes`, which works both ways. A technique has a `name`, a `school` and a
  `cost`, and may list the techniques that it `requires`, all of which are needed.
- **A tree may list its kinds of manual,** as `"manuals": ["iron", "jade"]` beside its schools and
  techniques. It's then refused if one of its costs names any other kind, even with a count of 0,
  and the refusal names the technique and the kind. An empty list allows no kinds. A kind may be
  listed twice, or never used. The list doesn't limit histories: a kind that was paid is still
  refunded. Kinds aren't mapped, so **renaming one refunds it to everyone who paid it,** and only
  the list catches a typo.
- **A tree may list gifts,** as `"gifts": ["bow"]`. Each player receives those of the new tree that
  they hadn't learned, and they count as paid nothing. One that a kept technique needs is a free
  step. Any other is the change `{"change": "gifted", "technique": "bow"}`, with the line "You
  receive Bow as a gift.", after the steps and before the losses. **A gift is withheld, with no
  line, if it would clash** with the build or with a lost technique that the player could buy back.
  So is one that needs a technique that they lost or would have to buy, so list its prerequisites
  too if everyone should have it. A technique that would need a step bought but for the gifts may
  still be given up for a better build, with the reason `{"type": "given_up"}`. A tree is refused if
  it lacks one of its gifts. An id may be repeated, and the old tree's list gives nobody anything.
- **The mapping** gives an old id its new one, or `null` to retire it. Several old techniques may
  merge into one. One that isn't listed keeps its id, which then has to be in the new tree. An
  update is refused if its mapping lists an id that the new tree still has, and no entry maps to
  that id, since a stale entry would take the technique from everyone. So **a wholly new technique
  needs a fresh id.**
- **A character** is one line, with an `id` and a `history` of `{"technique": …, "paid": PRICE}`,
  oldest first. It may have `priorities`, most wanted first, each `{"technique": …}` or
  `{"school": …}`. All of these ids are the old tree's. A history may skip prerequisites, as a quest
  may allow. Whatever those become is free for that player, if a kept technique needs it.
- **A character may make an offer,** which is taken up only if it gives them a better build.
  `"savings": PRICE` is the most that may be taken from their unspent points and manuals, for new
  steps that refunds can't cover. `"for_sale": ["roar", "hiss"]` lists old techniques that they will
  give up. Those rank below all others, and as few as possible are sold, after the savings.
- **A result** has the `character`, the new `build`, the `refund`, `from_savings`, the `changes`
  (src/changes.stet describes them) and the `notice`. **The game has to deduct `from_savings`,** and
  to check that the player has the savings that they offer. Save `build` as the character's history
  for the next update. A step paid from savings counts as paid there, so it can be refunded later.

## The library

Add it to your project with `stet add DIR studio/skill_refunds`, where DIR is this folder and the
scope `studio` is yours to choose. skill_refunds.stet lists all that it offers.

```stet
import json
import studio/skill_refunds { Character, Design, Mapping, Tree, Update, convert }

fn notice_for(old_json: Str, new_json: Str, mapping_json: Str, character_json: Str) -> Text {
  old_tree = Tree(json.decode_strict<Design>(old_json))
  new_tree = Tree(json.decode_strict<Design>(new_json))
  update = Update(old_tree, new_tree, json.decode_strict<Mapping>(mapping_json))
  convert(update, json.decode_strict<Character>(character_json)).notice
}
```

The inputs are plain records, so they needn't come from JSON. `Tree`, `Update` and `convert` fail
with a `TreeError`, an `UpdateError` and a `CharacterError`. Make the `Update` once, and convert any
number of characters with it. `Batch.convert`, in src/batch.stet, also refuses a repeated character.
Only the command, in src/skill-refunds/, touches files.

## What's proved

`convert` converts every sound character, and refuses every other. A sound one names only what the
old tree has, buys nothing twice, and has payments and savings that add up to less than 2^63 in each
currency. The call always ends and never panics, provided that memory lasts and that Stet's own
libraries work as they say.

The rules below hold for every result, and src/guarantees/ states them. A *step* is a
prerequisite that the player hadn't learned. A *gift* is a technique in the new tree's list of gifts
that they hadn't learned. *What's left* is the refund plus the offered savings that weren't taken.

**The build**
- The result bears the id of the character that was given.
- The build has every prerequisite, and no two schools that exclude each other.
- A technique is *protected* if it isn't for sale and would need nothing bought even without gifts:
  its prerequisites, direct or not, are all learned, skipped or free. It's only lost if it clashes
  with a kept technique that ranks at least as high, counting the prerequisites of both. The kept
  one is ranked as if nothing were for sale. For a plan that's built around the winners of a clash,
  the ranks are checked on every call, and a plan that fails gives way to one that keeps the rule.
- No removed technique could be put back legally and paid for from what's left, even by doing
  without the gifts that no kept technique needs.
- All that's added is the steps that kept techniques need, and gifts with their prerequisites. Only
  the steps that kept techniques need are ever paid for.

Two more are proved only where no schools clash among the player's techniques and their
prerequisites:
- If an update changes nothing but prices, they keep every technique and pay for no step.
- No removed technique could be paid for by giving up lower-ranked ones that aren't protected. This
  says nothing of the choice among equal ranks, such as all that are unranked.

**The money**
- What was paid, plus what's taken from savings, is exactly the build plus the refund. Nobody gets
  back more than they paid, or ends up owing, so a free technique adds nothing to a refund.
- A kept technique counts as paid at the lesser of its new price and what was paid for it, so a
  price rise costs nothing. A step counts at its listed price, unless it's skipped or a gift, which
  makes it free.
- A gift, and any step that's reported as free, counts as paid nothing. If the build is saved as the
  history, it adds nothing to a later refund.

**Offers and gifts**
- No more is taken from savings than was offered, or than the new steps cost, and none in a currency
  that's refunded.
- An offer gives a better build than making none, rank by rank with those for sale last. Or else it
  gives the same techniques and the same refund, and nothing is taken or sold. That holds past the
  search's limit too.
- A gift that no kept technique needs is never blamed for a loss, and is never all that bars the
  player from buying a lost technique back.
- A gift is withheld only if it would bar that, bring a clash, or take a step that has to be bought
  or a technique that was lost or sold.

**What the player is told**
- The changes list every technique that was lost or gained, and none as lost or gained that wasn't.
  Each has its exact refund or cost, and together they come to the whole refund, less what's taken
  from savings. Only a gift is reported as a gift.
- The reason given for a removal is true of the new build. It's a real clash, or the exact shortfall
  beyond what's left, or that it was sold or given up. **It needn't be the cause:** a technique that
  went for want of points is blamed on a clash if it has one with a kept technique or its steps.
- A technique that's reported as sold or given up needed nothing bought, has no clash with the new
  build, and couldn't be paid for from what's left. It's reported as sold just if it was for sale
  and the offer gave a better build.
- If there are any changes, the notice has a line for each, and then one for the whole refund and
  what's taken from savings. Each line contains its amounts, and its technique's name as the player
  knew it. That it shows no wrong amount is only tested, since "13 points" contains "3 points".

`Batch.convert`, which the command calls, returns just what `convert` does, so all of that holds for
it too. It refuses only an unsound character or an id that it has converted, never converts an id
twice, and is left as it was by a refusal. Nothing is remembered between runs, so apply each result
only once.

`Update` is refused if its mapping names an unknown technique or leaves an old one with nowhere to
go, if it lists an id that the new tree still has and maps nothing to it, or if a new technique
needs schools that exclude each other, and for no other reason.

No `Tree` has a cost that names a kind of manual which its own list leaves out, so nobody is
converted with such a tree, old or new. Reading the list from JSON is only tested.

## What's only tested

- That the build keeps as much as it can, and which techniques win a clash or a tie. For small
  characters, the tests compare that with a model that tries every build, for players who rank
  everything, one school, a few techniques or nothing. For large ones the search has a limit, as
  NOTES.md says. It's tested to find the best count on a fixed set with 40 techniques in doubt.
  It can fall well short on others, and REVIEWS.md has examples.
- That an offer is taken up whenever it allows a better build, and that as few techniques as
  possible are sold. The same model checks those, for small characters.
- Which of two gifts that clash is received, and whether a gift is reported as a step or as a gift.
- That gifts never give a worse build, rank by rank, than the same tree without them. That's tested
  for small characters, and isn't promised past the search's limit.
- The rest of the notice's wording. The proof says what a line contains, and not that the rest of it
  is right, so a model works out the whole text for drawn updates.
- The rest of the changes: their order, that none is repeated, which kept techniques are listed, and
  `has_moved`, `is_dearer`, `needed_by`, `missing` and `steps_cost`.
- That the build lists prerequisites first.
- That trees with other mistakes are refused and sound ones accepted, that making a `Tree` or an
  `Update` doesn't panic, and which mistake a refusal names.
- The command: reading and writing JSON, what it prints, and its exit codes.

## What's checked at run time

Making a `Tree` panics if the graph library's ordering leaves out a technique, or puts one before
its prerequisites. The proofs about `convert` start from a `Tree` that got past that.
