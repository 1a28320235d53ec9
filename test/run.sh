#!/bin/sh
# Builds the command, runs it on the example, and checks that lost output isn't a success.
set -eu

example=$PWD/example
scratch=$(mktemp -d)
trap 'rm -rf "$scratch"' EXIT

stet build src/skill-refunds/main.stet -o "$scratch/skill-refunds"
cd "$scratch"

convert() {
  ./skill-refunds "$example/old.json" "$example/new.json" "$example/mapping.json" "$@"
}

convert "$example/characters.jsonl" > out
diff "$example/converted.jsonl" out

convert --notices < "$example/characters.jsonl" > out
diff "$example/notices.txt" out

if [ -w /dev/full ]; then
  code=0
  convert "$example/characters.jsonl" > /dev/full 2> err || code=$?
  [ "$code" = 2 ] || { echo "expected exit code 2 on a full disk, but got $code"; exit 1; }
fi
