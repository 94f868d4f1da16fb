#!/bin/sh
# A limit on the count of items that's out of range has to panic, as does a fewest above the most.
set -e
mkdir -p tmp

cat > tmp/ranges.stet <<'END'
import ../batchtuner { Options, Tuner }

fn main() {
  [min_items, max_items] = Env.args().filter_map(arg => arg.to_int()) else panic("no limits")
  options = Options { target: 1s, first_weight: 10 }
  _ = Tuner<Int>.new(options, min_items: min_items, max_items: max_items).into_waiting()
}
END
stet build tmp/ranges.stet --dev -o tmp/ranges > tmp/ranges.log 2>&1 || { cat tmp/ranges.log; exit 1; }

# Expects a fewest of $1 and a most of $2 to panic, at a clause of the kind $3.
refuse() {
  if tmp/ranges "$1" "$2" > tmp/ranges.log 2>&1; then
    echo "a fewest of $1 and a most of $2 were allowed"
    exit 1
  fi
  grep -q "^stopped: $3" tmp/ranges.log || { cat tmp/ranges.log; exit 1; }
}

tmp/ranges 1 1
tmp/ranges 4 5
refuse 0 5 Where
refuse -1 5 Where
refuse 1 0 Where
refuse 5 4 Requires
