# Martial Skill Tree Refunds

A library that compensates players when an update reprices or rearranges a martial arts skill tree.
Given both trees, a mapping and a character's purchases, it converts what they have learned, buys
newly required steps from their refunds, and removes what can't be supported, following their
priorities. It returns the new build, the points and manuals refunded, and a notice for the player.

## The command

    stet build
    tmp/main example/old.json example/new.json example/mapping.json example/characters.jsonl --notices

begins with

    mei:
      You keep Rake and Swipe, now as Tiger Claw. Refund: 1 point that you paid beyond its current price.
      You keep Pounce. Its price has risen to 6 points, but you pay nothing more.
      You learn Crane Leap, as a step toward Pounce. Paid from your refunds: 3 points.
      Roar is no longer taught. Refund: 2 points and 1 iron manual.
      After 3 points for new steps, you get back 1 iron manual.

Without `--notices` it prints a line of JSON for each character, as in example/converted.jsonl. If
the last file is left out, it reads the characters from standard input.

It exits with 1 if it refused some characters. Each is reported on standard error by its line, and
the others are still converted. It exits with 2 if the update has a mistake, or a file can't be read
or the output written. 100,000 characters with about 90 techniques each take just over a minute.

## The files

All are JSON, and example/ has one of each. An unknown field is refused.

- **A price** is `{"points": 2, "manuals": {"iron": 1}}`, in whole numbers. `{}` is free.
- **A tree** has `schools` and `techniques`, each by id. A school has a `name`, and may list the
  schools that it `excludes`, which works both ways. A technique has a `name`, a `school` and a
  `cost`, and may list the techniques that it `requires`, all of which are needed.
- **The mapping** gives an old id its new one, or `null` to retire it. Several old techniques may
  merge into one. One that isn't listed keeps its id, which then has to be in the new tree.
- **A character** is one line, with an `id` and a `history` of `{"technique": …, "paid": PRICE}`,
  oldest first. It may have `priorities`, most wanted first, each `{"technique": …}` or
  `{"school": …}`. All of these ids are the old tree's.
- **A result** has the `character`, the new `build`, the `refund`, the `changes` (src/changes.stet
  describes them) and the `notice`. Save `build` as the character's history for the next update.

## The library

```stet
import json
import ./character { Character }
import ./conversion { convert }
import ./tree { Design, Tree }
import ./update { Mapping, Update }

fn notice_for(old_json: Str, new_json: Str, mapping_json: Str, character_json: Str) -> Text {
  old_tree = Tree(json.decode_strict<Design>(old_json))
  new_tree = Tree(json.decode_strict<Design>(new_json))
  update = Update(old_tree, new_tree, json.decode_strict<Mapping>(mapping_json))
  convert(update, json.decode_strict<Character>(character_json)).notice
}
```

The inputs are plain records, so they needn't come from JSON. `Tree`, `Update` and `convert` fail
with a `TreeError`, an `UpdateError` and a `CharacterError`. Make the `Update` once, and convert any
number of characters with it. `Batch.convert`, in src/batch.stet, also refuses a repeated character.
Only src/main.stet touches files.

## What's proved

These hold for every result that `convert` returns. src/guarantees.stet states them.

- The build has every prerequisite, and no two schools that exclude each other.
- Each point and manual that was paid is in the build or in the refund. Nobody gets back more than
  they paid, or ends up owing, so a free technique adds nothing to a refund.
- A kept technique counts as paid at the lesser of its new price and what was paid for it, so a
  price rise costs nothing. A new step counts at its listed price.
- A technique whose prerequisites, direct or not, are all learned or free is kept, unless it or one
  of them is in a school that clashes with the new build.
- No removed technique could be added to the new build legally and paid for from the refund.
- A step is only bought if a kept technique needs it.

It's also proved that one `Batch` never converts the same id twice. Nothing is remembered between
runs, so apply each result only once.

## What's only tested

- Which techniques win when not all can stay. The tests compare that with a model that tries every
  build. NOTES.md gives the order, and the cases where the library's choice isn't the best possible.
- The list of changes, the notice, the order of the build, and reading and writing JSON.
- That mistaken trees, mappings and histories are refused, and that sound ones are converted without
  a panic.
