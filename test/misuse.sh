#!/bin/sh
# A program whose marks a map couldn't tell apart mustn't compile.
set -e
mkdir -p tmp

# Takes the cases of the program's marks, and the error that it should get.
expect_refused() {
  cat > tmp/misuse.stet <<END
import markmap { MarkMap }

type Flag = $1

fn main() {
  var blocks = MarkMap<Int, Flag>.new()
  blocks.put(7, 0)
  blocks.set_mark(7, :a)
}
END

  if stet check tmp/misuse.stet > tmp/misuse.txt 2>&1 || ! grep -q "$2" tmp/misuse.txt; then
    cat tmp/misuse.txt
    echo "Flag = $1 should have been refused with: $2"
    exit 1
  fi
}

trap 'rm -f tmp/misuse.stet tmp/misuse.txt' EXIT
expect_refused 'a | b | c | d | e | f | g | h | i' 'Flag has 9 marks, but a MarkMap holds 8'
expect_refused 'a | owned_by(Int)' 'unmet-trait'
