#!/bin/sh
# Compares two versions of a genome from JavaScript. A JavaScript build skips nothing, so its genome
# is short. README.md advises WebAssembly, which gets 3.1 billion bases.
set -eu

if ! command -v node > /dev/null; then
  echo "node isn't installed" > "$SKIP_FILE"
  exit 0
fi

mkdir -p tmp/javascript
cat > tmp/javascript/genome.stet <<'END'
import rrb { Vector }

// Returns whether two versions are equal, and the ranges in which they differ.
export fn compare_versions(doublings: Int) -> (Bool, List<(Int, Int)>)
    fails rrb.NegativeLimit | rrb.OutOfRange | rrb.TooLong {
  var genome = Vector.of(List.filled_by(3000, at => u8(at * at % 7 % 4)))
  for _ in 0..doublings { genome = genome.concat(genome) }

  edited = genome.set(genome.size() - 1, 9)
  (genome == edited, genome.compare(edited, 10).changes.edits().map(it => (it.start, it.end)))
}
END

cd tmp/javascript
for target in js wasm; do stet build genome.stet --lib $target -o $target; done

node --input-type=module <<'END'
import assert from "node:assert/strict";
import * as js from "./js/index.js";
import * as wasm from "./wasm/index.js";

assert.deepEqual(js.compareVersions(6), [false, [[191_999, 192_000]]]);

const start = performance.now();
assert.deepEqual(wasm.compareVersions(20), [false, [[3_145_727_999, 3_145_728_000]]]);
assert(performance.now() - start < 1000, "WebAssembly should skip what the versions share");
END
