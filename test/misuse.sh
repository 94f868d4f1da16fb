#!/bin/sh
# A program that loses a batch or a tuner, reports a batch twice or uses a spent tuner mustn't
# compile.
set -e
mkdir -p tmp

# Builds a program that does $1 with a batch.
build() {
  cat > tmp/misuse.stet <<END
import ../batchtuner { Options, Tuner }

type Down {}

fn check_in(count: Int) { if count > 0 { fail Down {} } }

fn main() {
  var tuner = Tuner<Int>.new(Options { target: 1s, first_weight: 10 })
  tuner.add(7)
  batch = tuner.next_batch() else panic("an item is waiting")
  $1
}
END
  stet build tmp/misuse.stet --dev -o tmp/misuse > tmp/misuse.log 2>&1
}

# Expects $1 to be refused, with $2 in the message.
refuse() {
  if build "$1"; then
    echo "this was allowed: $1"
    exit 1
  fi
  grep -q "$2" tmp/misuse.log || { cat tmp/misuse.log; exit 1; }
}

report='_ = tuner.report(batch, :try_again)'
finish='_ = tuner.into_waiting()'

build "$report; $finish"
build "$report; check_in(tuner.waiting_count()) catch _ {}; $finish"
refuse "Console.print(\"{batch.weight}\"); $finish" 'not-finished: `batch`'
refuse "$report; $report; $finish" use-after-move
refuse "$finish; $report" use-after-move
refuse "$report" 'not-finished: `tuner`'
refuse "$report; check_in(tuner.waiting_count()); $finish" 'not-finished: .*`tuner`'

# A report of each item may hand the batch back, and that mustn't be dropped either.
report_items='tuner.report_items(batch, 1s, [:accepted])'
build "match $report_items { :settled(_, _) => {}; :wrong_count(batch_again) => _ = tuner.report(batch_again, :try_again) }; $finish"
refuse "_ = $report_items; $finish" not-finished
refuse "match $report_items { :settled(_, _) => {}; :wrong_count(_) => {} }; $finish" not-finished
refuse "$report; match $report_items { else => panic(\"twice\") }; $finish" use-after-move
