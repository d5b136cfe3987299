#!/bin/sh
# A program can rely on the package's claims in its own. That proves the package again for its value
# type, without the saved proofs in proofs/found/, which `stet add` doesn't copy.
set -e
package=$PWD
project=$(mktemp -d)
trap 'rm -rf "$project"' EXIT
cd "$project"

stet new . tool empty > /dev/null
stet add "$package" local/markmap > /dev/null
cat > src/main.stet <<'END'
import local/markmap { KeyRange, MarkMap }

type Flag = dirty | saving
data Page { weight: F64, name: Text }
type Pages = MarkMap<Page, Flag>

fn write(edit pages: Pages, key: u64, take page: Page) {
  claim succeeds and pages.has_mark(key, :dirty)

  pages.put(key, page)
  pages.set_mark(key, :dirty)
}

fn snapshot(edit pages: Pages) {
  claim every key: u64 { pages.has_mark(key, :saving) == (old pages).has_mark(key, :dirty) }

  pages.copy_mark_in(KeyRange.all(), source: :dirty, target: :saving)
}

fn main() {
  var pages = Pages.new()
  write(edit pages, 7, Page { weight: 1.0, name: "a" })
  snapshot(edit pages)
  for entry in pages.search(having: [:saving]) { Console.print("{entry.key}") }
  Console.print("{pages.has_mark(7, :dirty)}")
  pages.remove(7)
}
END

stet prove > report.txt 2>&1 || { cat report.txt; exit 1; }
