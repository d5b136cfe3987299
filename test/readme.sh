#!/bin/sh
# Callers copy the README's examples, so this builds and runs them.
set -e
mkdir -p tmp
examples=$(mktemp -d tmp/readme_XXXXXX)
trap 'rm -rf "$examples"' EXIT

refuse() {
  echo "$1"
  exit 1
}

run() {
  stet build "$1" -o "$examples/program" > "$examples/report.txt" 2>&1 \
    || refuse "$(cat "$examples/report.txt")"
  "$examples/program" > "$examples/printed.txt"
}

awk -v folder="$examples" '
  /^```stet/ { file = folder "/example_" ++count ".stet"; next }
  /^```/ { file = "" }
  file { sub("import local/", "import "); print > file }
' README.md

for example in "$examples"/example_*.stet; do
  if grep -q 'limit:' "$example" && ! grep -q 'keys\.after(' "$example"; then
    refuse "an example takes a batch, and doesn't show how to go on from its last key"
  fi

  # The comment on each call that prints is what it should print.
  run "$example"
  sed -n 's|.*Console\.print.*  // ||p' "$example" | diff - "$examples/printed.txt"
done

# The README's own loop has to get through four million scattered blocks within a second.
batches=$(grep -l '^fn mark_in_batches' "$examples"/*.stet) \
  || refuse "README.md has no loop of batches"
sed '/^fn main/,/^}/d' "$batches" > "$examples/millions.stet"
cat >> "$examples/millions.stet" <<'END'

fn main() {
  var blocks = MarkMap<Int, Flag>.new()
  for n in 0..4_000_000 {
    key = (u64(n) *% 11_400_714_819_323_198_485) / 256
    blocks.put(key, n)
    if n % 2 == 0 { blocks.set_mark(key, :dirty) }
  }

  start = Clock.monotonic()
  mark_in_batches(edit blocks)
  if Clock.monotonic() - start > 1s { panic("the batches took over a second") }
  if blocks.count(having: [:saving]) != 2_000_000 { panic("the wrong number are saving") }
  if blocks.count(having: [:dirty], lacking: [:saving]) != 0 { panic("a block was left out") }
}
END
run "$examples/millions.stet"
