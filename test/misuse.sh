#!/bin/sh
# A program that loses a batch, reports one twice or uses a spent tuner mustn't compile.
set -e
mkdir -p tmp

# Builds a program that does $1 with a batch.
build() {
  cat > tmp/misuse.stet <<END
import ../batchtuner { Options, Tuner }

fn main() {
  var tuner = Tuner<Int>.new(Options { target: 1s, first_weight: 10 })
  tuner.add(7)
  batch = tuner.next_batch() else return
  $1
}
END
  stet build tmp/misuse.stet --dev -o tmp/misuse > tmp/misuse.log 2>&1
}

# Expects $1 to be refused, with $2 in the message.
refuse() {
  if build "$1"; then
    echo "this was allowed: $1"
    exit 1
  fi
  grep -q "$2" tmp/misuse.log || { cat tmp/misuse.log; exit 1; }
}

build '_ = tuner.report(batch, :too_large)'
refuse 'Console.print("{batch.weight}")' not-finished
refuse '_ = tuner.report(batch, :try_again); _ = tuner.report(batch, :try_again)' use-after-move
refuse '_ = tuner.into_waiting(); _ = tuner.report(batch, :try_again)' use-after-move
