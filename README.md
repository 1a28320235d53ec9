# Martial Skill Tree Refunds

This library, with a small command that drives it, compensates players when a game's update reprices
or rearranges a martial arts skill tree. You give it the old tree, the new tree, a mapping between
them and each character's purchases. It keeps as much as it can of what each player has learned, and
returns their new *build* (the techniques that they now know), their refund in points and training
manuals, and a notice that explains what changed.

## An example

The files old.json, new.json and mapping.json in example/ describe an update. These are the changes
that affect a player called Mei:

| Before the update | After it |
|-|-|
| Rake costs 2 points, and Swipe costs 3. | They merge into Tiger Claw, which costs 4. |
| Roar costs 2 points and 1 iron manual. | It's retired. |
| Pounce costs 4 points, and requires Rake. | It costs 6, and requires Tiger Claw and Crane Leap. |
| There is no Crane Leap. | Crane Leap costs 3 points. |

Mei bought all four of the old techniques. Her record is the first line of example/characters.jsonl,
and is spread out here to be read:

```json
{"id": "mei", "history": [
  {"technique": "rake", "paid": {"points": 2}},
  {"technique": "swipe", "paid": {"points": 3}},
  {"technique": "roar", "paid": {"points": 2, "manuals": {"iron": 1}}},
  {"technique": "pounce", "paid": {"points": 4}}]}
```

To build the command and convert her, run this in the project's folder:

```sh
stet build src/skill-refunds/main.stet -o tmp/skill-refunds
head -n 1 example/characters.jsonl |
  tmp/skill-refunds example/old.json example/new.json example/mapping.json --notices
```

The command prints her notice:

```text
mei:
  You keep Rake and Swipe, now as Tiger Claw. Refund: 1 point that you paid beyond its current price.
  You keep Pounce. Its price has risen to 6 points, but you pay nothing more.
  You learn Crane Leap, as a step toward Pounce. Paid from your refunds: 3 points.
  Roar is no longer taught. Refund: 2 points and 1 iron manual.
  After 3 points for new steps, you get back 1 iron manual.
```

## How the new build is chosen

A *step* is a prerequisite that the player hadn't learned, as Crane Leap is for Mei. Steps are
bought from the player's refunds. If their history *skipped* one of the old tree's prerequisites, as
a quest may allow, whatever that becomes is a free step for them.

Two techniques *clash* if they need schools that exclude each other, counting the prerequisites of
both. A player loses a technique if it's retired, if it clashes with one that they keep, or if they
can't pay for all of their steps. What they paid for it goes into their refunds.

The player's priorities decide which techniques stay. A technique's *rank* is the first priority
that names it or its old school. Those that no priority names share the next rank. One build is
*better* than another if it keeps more of the player's techniques at the highest rank where the two
counts differ. So one technique outweighs any number of lower ones. A merged technique counts as
one.

A technique is *protected* if its prerequisites, direct or not, are all learned, skipped or listed
at no cost, and the player hasn't offered to sell it. A protected technique is only lost in a clash.
Any other may be given up to pay for a better build.

### The search and its limit

When a player can't keep everything, the library searches for the best build. A technique is *in
doubt* if it's in a clash or isn't protected. If more than 8 techniques and their steps are in
doubt, the search doesn't try every build, since their number grows exponentially. The build is
still legal and the money is still right, but **it may fall well short of the best,** and nothing
marks such a result.

For example, a player with no priorities bought 15 Tiger techniques at 9 points each, then 20 in
Snake at 5, and then 15 in Crane at 2. Each school's techniques now require a new step, which costs
50 points in Tiger and 100 in each of the others. The player keeps 22 techniques, though all of
Crane and 9 of Tiger would make 24.

### Offers

A player may make an *offer* to pay for more steps. It's taken up only if it gives a better build.

- With `"savings": {"points": 2}`, up to that much may be taken from their unspent points and
  manuals, for steps that their refunds can't cover.
- With `"for_sale": ["wing"]`, they list old techniques that they're willing to sell. Those share
  the lowest rank, whatever the priorities say, and in clashes too. They still count among the
  techniques kept, so savings are spent first and as few as possible are sold.

Jun, the last character in example/, makes both of those offers, and would otherwise lose Pounce.
example/notices.txt has the notice that Jun gets.

### Gifts

The designers may hand out techniques by listing them in the new tree, as in `"gifts": ["bow"]`.
Such a technique is a *gift* to each player who hadn't learned it, and counts as paid nothing.

- A gift that a kept technique needs, directly or not, is a free step. That doesn't make the
  technique protected. If it then goes to pay for a better build, its reason is `given_up`, or
  `sold` if it was for sale and the offer gave a better build.
- Any other gift is reported as the change `{"change": "gifted", "technique": "bow"}`, with the line
  "You receive Bow as a gift." It comes after the steps and before the losses.

**Such a spare gift may be withheld, with no line in the notice and no compensation.** That happens
in three cases:

- It clashes with the build.
- It clashes with a technique that was lost or sold, and that the player could buy back because it
  has no clash with the ones that they kept.
- It needs a technique that they lost or sold, or would have to buy. So list a gift's prerequisites
  too, if everyone should have it.

**Empty the list of gifts after each patch.** Otherwise a player who sold or lost a listed
technique, and was refunded for it, gets it back free in the next update.

**In later updates, a gift counts as learned,** even if it's still listed. So it can win a clash
against a technique that the player bought, and their refunds can be spent on its new steps.

## The command

    tmp/skill-refunds OLD NEW MAPPING [CHARACTERS] [--notices]

Without `--notices`, the command prints a line of JSON for each character, as in
example/converted.jsonl. If CHARACTERS is left out, it reads them from standard input. **Lines that
are added to the characters file during a run aren't converted,** and no warning is given, so let an
export finish first, or pipe it in.

It exits with 1 if it refused some characters. Each is reported on standard error by its line, and
the others are still converted. It exits with 2 if the update has a mistake, or a file can't be read
or the output written.

It converts 100,000 characters with about 90 techniques each in about three minutes if most of them
lose something, and takes about three times that if they all make offers.

## The files

All of the files are JSON, and example/ has one of each. An unknown field is refused. A refusal says
where the mistake is, as in `new.json: "techniques.roar.cost.points": must be at least 0`.

- **A price** is `{"points": 2, "manuals": {"iron": 1}}`, in whole numbers. `{}` is free.
- **A tree** has `schools` and `techniques`, each by id. A school has a `name`, and may list the
  schools that it `excludes`, which works both ways. A technique has a `name`, a `school` and a
  `cost`, and may list the techniques that it `requires`, all of which are needed.
- **A tree may list its kinds of manual,** as `"manuals": ["iron", "jade"]` beside its schools and
  techniques. It's then refused if one of its costs names any other kind, even with a count of 0,
  and the refusal names the technique and the kind. An empty list allows no kinds. A kind may be
  listed twice, or never used. The list doesn't limit histories: a kind that was paid is still
  refunded. Kinds aren't mapped, so **renaming one refunds it to everyone who paid it,** and only
  the list catches a typo.
- **A tree may list `gifts`,** and is refused if it lacks one of them. An id may be repeated, and
  the old tree's list gives nobody anything.
- **The mapping** gives an old id its new one, or `null` to retire it. Several old techniques may
  merge into one. One that isn't listed keeps its id, which then has to be in the new tree. An
  update is refused if its mapping lists an id that the new tree still has, and no entry maps to
  that id, since a stale entry would take the technique from everyone. So **a wholly new technique
  needs a fresh id.**
- **A character** is one line, with an `id` and a `history` of `{"technique": …, "paid": PRICE}`,
  oldest first. It may have `priorities`, most wanted first, each `{"technique": …}` or
  `{"school": …}`. It may also have `savings`, which is a price, and `for_sale`. All of these ids
  are the old tree's.
- **A result** has the `character`, the new `build`, the `refund`, `from_savings`, the `changes`
  (src/changes.stet describes them) and the `notice`. **The game has to deduct `from_savings`,** and
  to check that the player has the savings that they offer. Save `build` as the character's history
  for the next update. A step paid from savings counts as paid there, so it can be refunded later.

## The library

Add it to your project with `stet add DIR studio/skill_refunds`, where DIR is this folder and the
scope `studio` is yours to choose. skill_refunds.stet lists all that it offers.

```stet
import json
import studio/skill_refunds { Character, Design, Mapping, Tree, Update, convert }

fn notice_for(old_json: Str, new_json: Str, mapping_json: Str, character_json: Str) -> Text {
  old_tree = Tree(json.decode_strict<Design>(old_json))
  new_tree = Tree(json.decode_strict<Design>(new_json))
  update = Update(old_tree, new_tree, json.decode_strict<Mapping>(mapping_json))
  convert(update, json.decode_strict<Character>(character_json)).notice
}
```

The inputs are plain records, so they needn't come from JSON. `Tree`, `Update` and `convert` fail
with a `TreeError`, an `UpdateError` and a `CharacterError`. Make the `Update` once, and convert any
number of characters with it. `Batch.convert`, in src/batch.stet, also refuses a repeated character.
Only the command, in src/skill-refunds/, touches files.

## What's proved

`convert` converts every sound character, and refuses every other. A sound one names only what the
old tree has, buys nothing twice, and has payments and savings that add up to less than 2^63 in each
currency. The call always ends and never panics, provided that memory lasts and that Stet's own
libraries work as they say. The result bears the id of the character that was given.

The rules below hold for every result, even past the search's limit, and src/guarantees/ has a file
for each group. *What's left* is the refund plus the offered savings that weren't taken.

**The build**
- The build has every prerequisite, and no two schools that exclude each other.
- A protected technique is kept unless it clashes with the build.
- No removed technique could be put back legally and paid for from what's left, even by doing
  without the gifts that no kept technique needs.
- All that's added is the steps that kept techniques need, and gifts with their prerequisites. Only
  the steps that kept techniques need are ever paid for.
- If an update changes nothing but prices, and none of the player's techniques clash, they keep
  every technique and pay for no step.

**Priorities**
- A protected technique is only lost if it clashes with a kept technique that ranks at least as
  high. The kept one is ranked as if nothing were for sale. Where the library tries other winners
  for a clash, this is checked on every call, and a build that fails gives way to one that passes.
- If none of the player's techniques clash, no removed technique could be paid for by giving up
  lower-ranked ones that aren't protected. This says nothing of the choice among equal ranks.

**The money**
- What was paid, plus what's taken from savings, is exactly the build plus the refund. Nobody gets
  back more than they paid, or ends up owing, so a free technique adds nothing to a refund.
- A kept technique counts as paid at the lesser of its new price and what was paid for it, so a
  price rise costs nothing. A step counts at its listed price, unless it's skipped or a gift, which
  makes it free.
- A step counts as paid just what it's reported to cost. So if the build is saved as the history, a
  free step adds nothing to a later refund.

**Offers**
- No more is taken from savings than was offered, or than the new steps cost, and none in a currency
  that's refunded.
- An offer gives a better build than making none, with the techniques for sale ranked last in both.
  Or else it gives the same techniques and the same refund, and nothing is taken or sold.

**Gifts**
- A gift counts as paid nothing, so it adds nothing to a later refund either.
- A gift that no kept technique needs is never blamed for a loss, and is never all that bars the
  player from buying a lost technique back.
- A gift is withheld only if it would bar that, bring a clash, or take a step that has to be bought
  or a technique that was lost or sold.

**What the player is told**
- The changes list every technique that was lost or gained, and none as lost or gained that wasn't.
  Each has its exact refund or cost, and together they come to the whole refund, less what's taken
  from savings. Only a gift is reported as a gift.
- The reason given for a removal is true of the new build. It's a real clash, or the exact shortfall
  beyond what's left, or that it was sold or given up. **It needn't be the cause:** a technique that
  went for want of points is blamed on a clash if it has one with a kept technique or its steps.
- A technique that's reported as sold or given up needed nothing bought, has no clash with the new
  build, and couldn't be paid for from what's left. It's reported as sold just if it was for sale
  and the offer gave a better build.
- If there are any changes, the notice has a line for each, and then one for the whole refund and
  what's taken from savings. Each line contains its amounts, and its technique's name as the player
  knew it. That it shows no wrong amount is only tested, since "13 points" contains "3 points".

`Batch.convert`, which the command calls, returns just what `convert` does, so all of that holds for
it too. It refuses only an unsound character or an id that it has converted, never converts an id
twice, and is left as it was by a refusal. Nothing is remembered between runs, so apply each result
only once.

`Update` is refused if its mapping names an unknown technique or leaves an old one with nowhere to
go, if it lists an id that the new tree still has and maps nothing to it, or if a new technique
needs schools that exclude each other, and for no other reason.

No `Tree` has a cost that names a kind of manual which its own list leaves out, so nobody is
converted with such a tree, old or new. Reading the list from JSON is only tested.

## What's only tested

- Tests check that the build is the best one, and which techniques win a clash or a tie. For small
  characters, they compare it with src/slow_model.tests, which tries every build. They do so for
  players who rank everything, one school, a few techniques or nothing. Past its limit, the search
  is tested to find the best count on a fixed set of players with 40 techniques in doubt.
- The same model checks, for small characters, that an offer is taken up whenever it allows a better
  build, and that as few techniques as possible are sold.
- Tests check which of two gifts that clash is received, and whether a gift is reported as a step or
  as a gift.
- Tests on small characters check that gifts never give a worse build than the same tree without
  them. That isn't promised past the search's limit.
- The proof says what a line of the notice contains, and not that the rest of it is right. So a
  model works out the whole text for random updates.
- Tests check the rest of the changes: their order, that none is repeated, which kept techniques are
  listed, and `has_moved`, `is_dearer`, `needed_by`, `missing` and `steps_cost`.
- Tests check that the build lists prerequisites first.
- Tests check that trees with other mistakes are refused and sound ones accepted, that making a
  `Tree` or an `Update` doesn't panic, and which mistake a refusal names.
- All of the command is only tested: how it reads and writes JSON, what it prints and its exit
  codes.

## What's checked at run time

Making a `Tree` panics if the graph library's ordering leaves out a technique, or puts one before
its prerequisites. The proofs about `convert` start from a `Tree` that got past that.
