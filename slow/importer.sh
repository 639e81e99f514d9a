#!/bin/sh
# Adds the package to a new project, and proves a claim there that rests on the package's claims.
# An importer proves those again, and that can fail even though they're proved here.
set -e
package=$(cd "$(dirname "$0")/.." && pwd)
project=$(mktemp -d)
trap 'rm -rf "$project"' EXIT
cd "$project"
stet new . tool empty
stet add "$package" local/rising > added.txt 2>&1 || { cat added.txt; exit 1; }
if grep 'may not terminate' added.txt; then exit 1; fi
rm -f src/*.tests
cat > src/main.stet <<'STET'
import local/rising { Builder, Cursor, Entry, Sequence }

fn read_back(values: [Int], index: Int) -> Int? {
  claim if succeeds { result == values.get(index) }

  Sequence.of(values).get(index)
}

fn has_index(sequence: Sequence, index: Int) -> Bool {
  claim result == (0 <= index < sequence.size())

  sequence.get(index) is not none
}

fn skip_to(edit cursor: Cursor, target: Int) -> Entry? {
  claim if (old cursor).peek() is some(entry) and entry.value >= target {
    result == entry and cursor.index == entry.index
  }

  cursor.skip_to(target)
}

fn skip_to_index(edit cursor: Cursor, index: Int) -> Entry? {
  claim if index <= old cursor.index {
    result == (old cursor).peek() and cursor.index == old cursor.index
  }

  cursor.skip_to_index(index)
}

fn first_from(values: [Int], target: Int) -> Int? {
  claim if succeeds and result is some(value) { value >= target and values.has(value) }

  sequence = Sequence.of(values)
  var cursor = sequence.cursor()
  _ = cursor.next()
  _ = cursor.skip_to_index(2)
  (cursor.skip_to(target) else sequence.successor(target))?.value
}

fn record_start(offsets: [Int], earlier_hit: Int, hit: Int) -> Int? {
  claim if succeeds { result == Sequence.of(offsets).predecessor(hit)?.value }
  claim if succeeds and result is some(start) {
    start <= hit and every offset in offsets { offset <= start or offset > hit }
  }

  sequence = Sequence.of(offsets)
  var cursor = sequence.cursor()
  _ = cursor.skip_to_predecessor(earlier_hit)
  cursor.skip_to_predecessor(hit)?.value
}

fn appended(bytes: [u8], value: Int) -> Sequence {
  claim if succeeds { result.values() == Sequence.load(bytes).values() + [value] }

  var builder = Sequence.load(bytes).into_builder()
  builder.push(value)
  builder.finish()
}

fn streamed(first: Int, second: Int) -> Sequence {
  claim if succeeds { result.spare_bytes() == 0 }

  var builder = Builder.new()
  builder.push(first)
  builder.push(second)
  builder.finish()
}

fn reported_size(sequence: Sequence) -> Int {
  claim 100 * sequence.spare_bytes() <= result

  sequence.size_in_bytes()
}

fn main() {
  sequence = Sequence.of([1, 5])
  var cursor = sequence.cursor()
  Console.print("{has_index(sequence, 1)} {reported_size(sequence)}")
  Console.print("{skip_to(edit cursor, 0) is none} {skip_to_index(edit cursor, 0) is none}")
  Console.print("{read_back([1, 5], 1) else 0} {first_from([1, 5], 2) else 0}")
  Console.print("{record_start([1, 5], 9, 2) else 0}")
  Console.print("{appended(Sequence.of([1, 5]).save(), 9).size()} {streamed(1, 5).size()}")
}
STET
stet prove --thorough
