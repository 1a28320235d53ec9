// These tests run the real main on a simulated machine, with the files in example/.
import skill_refunds { Price, Purchase, convert }
import server/scenarios { CommandResult, run_command, write_file }
import ../worlds { update_of, with_gifts, with_offer }

const old_json: Str = embed "../../example/old.json"
const new_json: Str = embed "../../example/new.json"
const mapping_json: Str = embed "../../example/mapping.json"
const characters_jsonl: Str = embed "../../example/characters.jsonl"
const converted_jsonl: Str = embed "../../example/converted.jsonl"
const notices_txt: Str = embed "../../example/notices.txt"

const lin = `{"id": "lin", "history": [{"technique": "roar", "paid": {}}]}`
const lin_notice = "lin:\n  Roar is no longer taught. You paid nothing for it, so there's no refund.\n  No refund is due.\n"

fn with_tool(scene: fn()) {
  scenarios.run(
    main,
    autostart: false,
    files: [("old", old_json), ("new", new_json), ("map", mapping_json), ("all", characters_jsonl)],
    scene,
  )
}

test "the example, from a file and from standard input" with scenarios {
  with_tool(() => {
    expect run_command("old new map all") == CommandResult { stdout: converted_jsonl }
    expect run_command("old new map", input: characters_jsonl)
      == CommandResult { stdout: converted_jsonl }
    expect run_command("old new map - --notices", input: characters_jsonl)
      == CommandResult { stdout: notices_txt }
  })
}

// The proofs stop at `Batch.convert`, so this covers the way from the files to it and back out.
test "on drawn updates, the command prints just what the library returns" (seed: u64)
    with scenarios {
  plain = worlds.with_wishes(seed, :a_mix)
  world = each(plain, with_offer(plain, seed), with_gifts(plain, seed))
  expected = convert(update_of(world), world.character)
  with_tool(() => {
    write_file("old", json.encode(world.before))
    write_file("new", json.encode(world.after))
    write_file("map", json.encode(world.mapping))
    write_file("all", json.encode(world.character))
    run = run_command("old new map all")
    expect run.exit_code == 0 and run.stderr == ""
    expect json.decode_strict<Conversion>(run.stdout) == expected
    expect run_command("old new map all --notices")
      == CommandResult { stdout: "mei:\n  {expected.notice.replace("\n", "\n  ")}\n" }
  })
}

// Claw is missing but adds nothing, since it's made from Rake, which this history skipped.
test "a shortfall is written in JSON with what's missing" with scenarios {
  reason = `"reason":{"type":"unaffordable","missing":["claw","leap"],"shortfall":{"points":3,"manuals":{}}}`
  with_tool(() => {
    expect run_command("old new map", input: lin.replace("roar", "pounce")).stdout.contains(reason)
  })
}

test "a bad record is reported by its line, and the next one is still converted" with scenarios {
  (record, message) = each(
    ("\{", "must be JSON, but ends too soon"),
    (`{"id": "lin"}`, `"history": is needed`),
    (`{"id": "lin", "history": [{"technique": "roar"}]}`, `"history[0].paid": is needed`),
    (
      `{"id": "lin", "history": [{"technique": "claw", "paid": {}}]}`,
      "claw isn't a technique in the old tree",
    ),
    (
      `{"id": "lin", "history": [], "priorities": [{"school": "ox"}]}`,
      "ox isn't a school in the old tree",
    ),
    (
      `{"id": "lin", "history": [], "for_sale": ["claw"]}`,
      "claw isn't a technique in the old tree",
    ),
    (lin.replace("[", `[{"technique": "roar", "paid": {}}, `), "roar was bought twice"),
    (
      `{"id": "lin", "history": [{"technique": "roar", "paid": {"points": 9223372036854775807}}, {"technique": "rake", "paid": {"points": 1}}]}`,
      "the payments add up to more than 9223372036854775807",
    ),
    (
      `{"id": "lin", "history": [{"technique": "roar", "paid": {"points": 9}}], "savings": {"points": 9223372036854775799}}`,
      "the payments and savings add up to more than 9223372036854775807",
    ),
    (
      `{"id": "lin", "history": [], "savings": {"points": -1}}`,
      `"savings.points": must be at least 0`,
    ),
    (
      `{"id": "lin", "history": [], "savings": {"manuals": {"iron": 1, "iron": 1}}}`,
      `"savings.manuals.iron": appears twice`,
    ),
    (
      `{"id": "lin", "history": [{"technique": "roar", "paid": {"manuals": {"iron": -1}}}]}`,
      `"history[0].paid.manuals.iron": must be at least 0`,
    ),
  )
  with_tool(() => {
    expect run_command("old new map --notices", input: "\n{record}\n{lin}") == CommandResult {
      exit_code: 1,
      stdout: lin_notice,
      stderr: "skill-refunds: line 2: {message}\n",
    }
  })
}

test "input may have a byte order mark, CRLF and blank lines, but has to be UTF-8" with scenarios {
  (before_id, after_id) = (`{"id": "`, `", "history": []}`)
  (byte_order_mark, not_utf8): (List<u8>, List<u8>) = ([0xEF, 0xBB, 0xBF], [0xFF])
  input = concat([
    byte_order_mark,
    "{before_id}mei{after_id}\r\n{before_id}",
    not_utf8,
    "{after_id}\r\n\r\n{before_id}bao{after_id}",
  ])
  unaffected = "  None of your techniques were affected.\n"
  with_tool(() => {
    expect run_command("old new map --notices", input: input) == CommandResult {
      exit_code: 1,
      stdout: "mei:\n{unaffected}bao:\n{unaffected}",
      stderr: "skill-refunds: line 2: must be JSON in UTF-8\n",
    }
  })
}

test "a misspelled field is refused, and isn't taken for a free purchase" with scenarios {
  record = `{"id": "lin", "history": [{"technique": "roar", "paid": {"point": 2}}]}`
  with_tool(() => {
    run = run_command("old new map", input: record)
    expect run.exit_code == 1 and run.stdout == ""
  })
}

test "a character who is listed twice is refunded once" with scenarios {
  with_tool(() => {
    expect run_command("old new map --notices", input: "{lin}\n{lin}\n") == CommandResult {
      exit_code: 1,
      stdout: lin_notice,
      stderr: "skill-refunds: line 2: lin has been converted already\n",
    }
  })
}

test "a character whose record was refused is converted once it's mended" with scenarios {
  with_tool(() => {
    input = "{lin.replace("roar", "raor")}\n{lin}\n"
    expect run_command("old new map --notices", input: input) == CommandResult {
      exit_code: 1,
      stdout: lin_notice,
      stderr: "skill-refunds: line 1: raor isn't a technique in the old tree\n",
    }
  })
}

test "a mistake in the update stops the run before anyone is converted" with scenarios {
  (file, contents, message) = each(
    ("map", "\{}", "rake isn't in the new tree: map it to a technique, or to null to retire it"),
    (
      "new",
      new_json.replace(`"leap"]`, `"hop"]`),
      "new: technique pounce requires hop, which isn't a technique",
    ),
    (
      "new",
      new_json.replace(`["snake"]`, `["tiger"]`),
      "pounce needs the schools tiger and crane, which exclude each other",
    ),
    ("map", `{"rak": "claw"}`, "the mapping lists rak, which isn't in the old tree"),
    ("map", `{"rake": "clw"}`, "rake is mapped to clw, which isn't in the new tree"),
    (
      "new",
      new_json.replace(`["snake"]`, `["ox"]`),
      "new: school crane excludes ox, which isn't a school",
    ),
    ("new", new_json.replace(`["snake"]`, `["crane"]`), "new: school crane excludes itself"),
    (
      "new",
      new_json.replace(`"tiger",`, `"ox",`),
      "new: technique claw is in ox, which isn't a school",
    ),
    ("new", new_json.replace(`["coil"]`, `["fang"]`), "new: the prerequisites form a cycle: fang"),
    (
      "new",
      new_json.replace("6", "9223372036854775807"),
      "new: the costs add up to more than 9223372036854775807",
    ),
    ("old", "\{}", `old: "schools": is needed`),
  )
  with_tool(() => {
    write_file(file, contents)
    expect run_command("old new map all")
      == CommandResult { exit_code: 2, stderr: "skill-refunds: {message}\n" }
  })
}

test "a stale line in the mapping stops the run" with scenarios {
  message = "the mapping lists roar, which is still in the new tree, and nothing maps to it"
  with_tool(() => {
    write_file("map", each(`{"roar": null}`, `{"roar": "rake"}`))
    run = run_command("old old map all")
    expect run.exit_code == 2 and run.stdout == "" and run.stderr.contains(message)
  })
}

test "a mistake in an update's JSON names its technique, school, entry or manual" with scenarios {
  (file, before, after, message) = each(
    ("new", `"points": 6`, `"points": -1`, `"techniques.pounce.cost.points": must be at least 0`),
    ("old", `"iron": 1`, `"iron": -1`, `"techniques.roar.cost.manuals.iron": must be at least 0`),
    ("old", `"swipe": `, `"rake": `, `"techniques.rake": appears twice`),
    ("new", `"name": "Snake"`, `"name": 7`, `"schools.snake.name": must be a string`),
    ("map", "null", `["claw", "leap"]`, `"roar": must be a string`),
    ("map", "null", `"claw", "roar": null`, `"roar": appears twice`),
  )
  sound = match file {
    "old" => old_json
    "new" => new_json
    else => mapping_json
  }

  with_tool(() => {
    write_file(file, sound.replace(before, after))
    expect run_command("old new map all")
      == CommandResult { exit_code: 2, stderr: "skill-refunds: {file}: {message}\n" }
  })
}

test "a refusal shows the first 100 bytes of an id" with scenarios {
  (size, ending) = each((100, ""), (101, "..."))
  entry = `"ID": {"name": "A", "school": "tiger", "cost": {"points": -1}}, "claw": `
  message = "\"techniques.{"a".repeat(100)}{ending}.cost.points\": must be at least 0"
  with_tool(() => {
    write_file("new", new_json.replace(`"claw": `, entry.replace("ID", "a".repeat(size))))
    expect run_command("old new map all")
      == CommandResult { exit_code: 2, stderr: "skill-refunds: new: {message}\n" }
  })
}

// A tree that has only Fang. `listing` is empty, or a member to put before the others.
fn fang_tree(listing: Str, manuals: Str) -> Text {
  tree = `{LISTING "schools": {"snake": {"name": "Snake"}}, "techniques": {"fang": FANG}}`
  fang = `{"name": "Fang", "school": "snake", "cost": {"points": 4, "manuals": MANUALS}}`
  tree.replace("LISTING", listing).replace("FANG", fang.replace("MANUALS", manuals))
}

// Converts a player who paid 4 points and 1 jade manual for Fang.
fn convert_fang(old_tree: Str, new_tree: Str) -> CommandResult {
  write_file("old", old_tree)
  write_file("new", new_tree)
  write_file("map", "\{}")
  bao = `{"id": "bao", "history": [{"technique": "fang", "paid": {"points": 4, "manuals": {"jade": 1}}}]}`
  run_command("old new map", input: bao)
}

fn expect_fang_and_its_manual(run: CommandResult) {
  expect run.exit_code == 0 and run.stderr == ""
  conversion = json.decode_strict<Conversion>(run.stdout)
  expect conversion.build == [Purchase { technique: "fang", paid: Price { points: 4 } }]
  expect conversion.refund == Price { manuals: Map.of_pairs([("jade", 1)]) }
}

test "a kind of manual that its own tree doesn't list stops the run" with scenarios {
  sound = fang_tree("", `{"jade": 1}`)
  typo = fang_tree(`"manuals": ["iron", "jade"],`, each(`{"jaed": 1}`, `{"jade": 1, "jaed": 0}`))
  (file, old_tree, new_tree) = each(("new", sound, typo), ("old", typo, sound))
  message = "the cost of technique fang names jaed, which isn't a listed kind of manual"
  with_tool(() => {
    expect convert_fang(old_tree, new_tree)
      == CommandResult { exit_code: 2, stderr: "skill-refunds: {file}: {message}\n" }
  })
}

test "a tree with no list of manuals may name any kind" with scenarios {
  old_tree = fang_tree(each("", `"manuals": ["jade"],`), `{"jade": 1}`)
  with_tool(() => expect_fang_and_its_manual(convert_fang(old_tree, fang_tree("", `{"jaed": 1}`))))
}

test "a manual that was paid is refunded, even if no tree lists its kind" with scenarios {
  no_kinds = fang_tree(`"manuals": [],`, "\{}")
  old_tree = each(fang_tree("", `{"jade": 1}`), no_kinds)
  with_tool(() => expect_fang_and_its_manual(convert_fang(old_tree, no_kinds)))
}

test "a null list of manuals is refused, and isn't taken for no list" with scenarios {
  new_tree = fang_tree(`"manuals": null,`, `{"jaed": 1}`)
  with_tool(() => {
    run = convert_fang(fang_tree("", `{"jade": 1}`), new_tree)
    expect run.exit_code == 2 and run.stdout == "" and run.stderr.contains(`new: "manuals"`)
  })
}

test "a gift that its own tree lacks stops the run" with scenarios {
  (sound, typo) = (fang_tree("", "\{}"), fang_tree(`"gifts": ["boe"],`, "\{}"))
  (file, old_tree, new_tree) = each(("new", sound, typo), ("old", typo, sound))
  message = "the gifts include boe, which isn't a technique"
  with_tool(() => {
    expect convert_fang(old_tree, new_tree)
      == CommandResult { exit_code: 2, stderr: "skill-refunds: {file}: {message}\n" }
  })
}

test "a gift is written in JSON as a change of its own" with scenarios {
  with_tool(() => {
    write_file("old", fang_tree("", "\{}"))
    write_file("new", fang_tree(`"gifts": ["fang"],`, "\{}"))
    write_file("map", "\{}")
    run = run_command("old new map", input: `{"id": "lin", "history": []}`)
    expect run.stdout.contains(`"changes":[{"change":"gifted","technique":"fang"}]`)
  })
}

test "a missing argument" with scenarios {
  with_tool(() => {
    run = run_command("old new")
    expect run.exit_code == 2 and run.stdout == "" and run.stderr.contains("too few arguments")
  })
}

test "a missing file" with scenarios {
  with_tool(() => {
    expect run_command(each("x new map all", "old new map x"))
      == CommandResult { exit_code: 2, stderr: "skill-refunds: \"x\": no such file or folder\n" }
  })
}

test "a character's id can't put control characters on the terminal" with scenarios {
  with_tool(() => {
    run = run_command("old new map --notices", input: lin.replace("lin", `\u001b\nlin`))
    expect run == CommandResult { stdout: "��" + lin_notice }
  })
}
