#!/bin/sh
# A program that uses the package mustn't have to prove its claims again, which takes minutes. It
# would if a `pub` function had a `proved require`, or if a `must` line needed a claim.
set -e
package=$PWD
project=$(mktemp -d)
trap 'rm -rf "$project"' EXIT
cd "$project"

# With such a guard, `stet add` proves the claims without saying so.
(cd "$package" && stet check markmap.stet) > report.txt 2>&1 || { cat report.txt; exit 1; }
if grep 'needs\{0,1\} claims' report.txt; then
  echo "a guard under a must line needs claims, and stet check -v says which"
  exit 1
fi

stet new . tool empty > /dev/null
stet add "$package" local/markmap > /dev/null
cat > src/main.stet <<'END'
import local/markmap { KeyRange, MarkMap }

type Flag = dirty | saving
data Page { weight: F64 }

fn main() {
  var pages = MarkMap<Page, Flag>.new()
  pages.put(7, Page { weight: 1.0 })
  pages.set_mark(7, :dirty)
  pages.copy_mark_in(KeyRange.all(), source: :dirty, target: :saving)
  for entry in pages.search(having: [:saving]) { Console.print("{entry.key}") }
  Console.print("{pages.count(having: [:dirty], limit: 9)}")
  pages.set_mark_where(:saving, having: [:dirty])
  pages.clear_mark_where(:dirty, having: [:saving])
  pages.remove_where(lacking: [:saving])
  pages.move(7, 8)
  pages.remove(8)
}
END

stet prove > report.txt 2>&1 || { cat report.txt; exit 1; }
if grep '^Proved' report.txt; then
  echo "a program with no claims of its own had to prove the package's"
  exit 1
fi
