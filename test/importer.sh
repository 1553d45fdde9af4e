#!/bin/sh
# Adds the package to a new program, as a user would, and releases that program. A `must` line or a
# `proved require` here can pass this package's own checks and still stop an importer's release.
set -eu

package=$PWD
work=$(mktemp -d)
trap 'rm -rf "$work"' EXIT

cd "$work"
stet new app tool empty > /dev/null
cd app
stet add "$package" you/mergepage

# Releases src/main.stet, and expects it to print what's in the file `expected`.
release_and_compare() {
  test -s ../expected
  stet release
  out/main > ../printed
  diff ../expected ../printed
}

echo "README.md's example"
awk '/^```/ { inside = ($0 == "```stet"); next } inside' "$package/README.md" > src/main.stet
awk '/^It prints:/ { inside = 1; next } /^[^ ]/ { inside = 0 } inside && sub(/^    /, "")' \
  "$package/README.md" > ../expected
release_and_compare

echo "The demo of a handler that polls"
sed 's|^import mergepage|import you/mergepage|' "$package/demo/polling.stet" > src/main.stet
cat > ../expected <<'END'
comments@17 uploads@16 comments@12
comments@12 uploads@12 comments@9
uploads@8
END
release_and_compare

echo "Every call, with other types of key"
cat > src/main.stet <<'END'
import json { Json }
import you/mergepage { Batch, Cursor, Entry }

fn read_feed<K: Ordered + Json + Owned + Copy>(keys: [K], remembers: Bool) {
  start = Cursor<K>.start(["a", "b", "c"], :ascending, remembers)
  var cursor = start, batches = List<Batch<K, Text>>(), shown = List<Text>()
  loop {
    match cursor.next_page(batches, 3) {
      :partial(_, needs) => for need in needs {
        entries = List.filled_by(keys.size, i => Entry { key: keys[i], value: "{need.source}{i}" })
        if need.source == "a" {
          batches.push(need.answer(entries[need.offset()..], has_more: false))
        } else if need.source == "c" {
          batches.push(need.inclusive_answer(entries[max(need.offset() - 1, 0)..], has_more: false))
        } else {
          rest = entries[need.checked_offset()..]
          batches.push(need.checked_answer(rest.first_items(need.checked_amount()), has_more: false))
        }
      }
      :full(page) => {
        shown += page.items
        cursor = start.resume(page.cursor.token()).forget("a")
        batches.retain(batch => batch.source == "a" and not cursor.has_passed(batch))
      }
      :last(page) => return Console.print((shown + page.items).join(" "))
    }
  }
}

fn main() {
  time = Moment.epoch()
  for remembers in [false, true] {
    read_feed([time, time + 1s], remembers)
    read_feed([(time, 1), (time, 2)], remembers)
    read_feed<Text>(["x", "y"], remembers)
    read_feed([0.5, 1.5], remembers)
  }
}
END
printf 'a0 b0 c0 a1 b1 c1\n%.0s' 1 2 3 4 5 6 7 8 > ../expected
release_and_compare

echo "Every way of answering, in a program that must not panic"
cat > src/main.stet <<'END'
must not panic

import you/mergepage { Batch, Cursor, Entry }

fn main() {
  start = Cursor<Int>.start(["a", "b", "c"], :ascending)
  var batches = List<Batch<Int, Text>>()
  :partial(_, needs) = start.next_page(batches, 2) else return
  for need in needs {
    entries: List<Entry<Int, Text>> = [Entry { key: 1, value: need.source }]
    batches.push(match need.source {
      "a" => need.answer(entries, has_more: false)
      "b" => need.checked_answer(entries, has_more: false)
      else => need.inclusive_answer(entries, has_more: false)
    })
  }

  :full(first) = start.next_page(batches, 2) else return
  :last(second) = start.resume(first.cursor.token()).next_page(batches, 2) else return
  Console.print((first.items + second.items).join(" "))
}
END
echo 'a b c' > ../expected
release_and_compare
