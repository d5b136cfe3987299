#!/bin/sh
# A program can rely on the package's claims in its own. That proves the package again for its value
# type, without the saved proofs in proofs/found/, which `stet add` doesn't copy. So a step that the
# prover only just finds can pass the gate, and still fail for a user.
set -e
package=$PWD
projects=$(mktemp -d)
trap 'rm -rf "$projects"' EXIT
status=0

# Takes a name, the declaration of Page, a Page, and any marks after the first two.
prove_with() {
  stet new "$projects/$1" tool empty > /dev/null
  cd "$projects/$1"
  stet add "$package" local/markmap > /dev/null 2>&1
  cat > src/main.stet <<END
import local/markmap { KeyRange, MarkMap }

type Flag = dirty | saving$4
$2
type Pages = MarkMap<Page, Flag>
data ReadOnly {}

fn write(edit pages: Pages, key: u64, take page: Page) {
  claim succeeds and pages.has_mark(key, :dirty)

  _ = pages.put(key, page)
  pages.set_mark(key, :dirty)
}

fn snapshot(edit pages: Pages) {
  claim every key: u64 { pages.has_mark(key, :saving) == (old pages).has_mark(key, :dirty) }

  pages.copy_mark_in(KeyRange.all(), source: :dirty, target: :saving)
}

fn evict(edit pages: Pages, key: u64, keys: KeyRange) {
  claim not pages.has(key) and pages.size <= old pages.size and pages.height() <= 11

  pages.set_mark_in(keys, :saving)
  pages.clear_mark_in(keys, :dirty)
  pages.clear_mark(key, :saving)
  _ = pages.update(key, _ => { fail ReadOnly {} }) catch _ { false }
  _ = pages.remove(key)
}

fn renumber(edit pages: Pages, old_key: u64, new_key: u64) {
  claim if succeeds { pages.has_mark(new_key, :dirty) == (old pages).has_mark(old_key, :dirty) }

  _ = pages.move(old_key, new_key)
}

fn next_unsaved(pages: Pages) -> u64? {
  claim if result is some(key) { pages.has_mark(key, :dirty) }

  pages.first_key(having: [:dirty], lacking: [:saving])
}

fn start_batch(edit pages: Pages) -> u64? {
  claim if result is some(key) { pages.has_mark(key, :saving) }

  pages.set_mark_where(:saving, having: [:dirty], limit: 100).last_key
}

fn evict_saved(edit pages: Pages) -> Int {
  claim pages.size == old pages.size - result

  pages.clear_mark_where(:dirty, having: [:saving])
  pages.remove_where(lacking: [:dirty]).size
}

fn count_dirty(pages: Pages) -> Int {
  claim result <= min(pages.size, 100)

  pages.count(having: [:dirty], limit: 100)
}

fn main() {
  var pages = Pages.new()
  write(edit pages, 7, $3)
  renumber(edit pages, 7, 8)
  snapshot(edit pages)
  for entry in pages.search(having: [:saving]) { Console.print("{entry.key}") }
  Console.print("{count_dirty(pages)} {start_batch(edit pages) else 0} {evict_saved(edit pages)}")
  evict(edit pages, next_unsaved(pages) else 7, KeyRange(0, 9))
  Console.print("{pages.has(7)} {pages.has_mark(7, :dirty)} {pages.height()}")
}
END

  # An empty cache keeps an earlier proof on this machine from helping.
  if STET_CACHE="$projects/$1.cache" stet prove > report.txt 2>&1; then
    echo "$1: proved"
  else
    echo "$1: NOT PROVED"
    grep -v '^[0-9]* s:' report.txt
    status=1
  fi
}

prove_with record 'data Page { weight: F64, name: Text }' 'Page { weight: 1.0, name: "a" }' ''
prove_with integer 'type Page = Int' '1' ' | pinned'
prove_with bytes 'type Page = List<u8>' '[1, 2]' ' | c | d | e | f | g | h'
prove_with array 'type Page = [u8; 512]' '[0; 512]' ' | c | d'
prove_with variant 'type Page = hole | stored(Box<Text>)' ':hole' ' | c | d | e'
prove_with optional 'type Page = u32?' 'none' ' | c | d | e | f'
exit $status
