#!/bin/sh
# A value that's out of range at run time has to panic, as does a fewest above the most.
set -e
mkdir -p tmp

cat > tmp/ranges.stet <<'END'
import ../batchtuner { Factor, Options, Tuner }

// Returns the number that follows this name among the arguments.
fn given(name: Str) -> Int? {
  args = Env.args()
  at = try args.find_where(arg => arg == name)
  args[at + 1].to_int()
}

fn main() {
  options = Options {
    target: (given("target_us") else 1_000_000) * 1us,
    first_weight: given("first_weight") else 10,
    growth_factor: Factor.units(given("factor_percent") else 200),
  }

  max_tries = given("max_tries") else 5
  min_items = given("min_items") else 1
  max_items = given("max_items") else 5
  var tuner = Tuner<Int>.new(options, max_tries, min_items, max_items)
  tuner.add(7, given("weight") else 1)
  _ = tuner.into_waiting()
}
END
stet build tmp/ranges.stet --dev -o tmp/ranges > tmp/ranges.log 2>&1 || { cat tmp/ranges.log; exit 1; }

# Expects a panic at a clause of the kind $1, given the names and numbers after it.
refuse() {
  kind=$1
  shift
  if tmp/ranges "$@" > tmp/ranges.log 2>&1; then
    echo "this was allowed: $*"
    exit 1
  fi
  grep -q "^stopped: $kind" tmp/ranges.log || { cat tmp/ranges.log; exit 1; }
}

tmp/ranges target_us 1 first_weight 1 factor_percent 101 max_tries 1 weight 0
refuse Where target_us 0
refuse Where first_weight 0
refuse Where factor_percent 100
refuse Where max_tries 0
refuse Where weight -1

tmp/ranges min_items 1 max_items 1
tmp/ranges min_items 4 max_items 5
refuse Where min_items 0 max_items 5
refuse Where min_items -1 max_items 5
refuse Where min_items 1 max_items 0
refuse Requires min_items 5 max_items 4
