#!/bin/sh
# Each program in README.md has to print the text that follows it.
set -e
mkdir -p tmp

# Prints the README's block number $2 of the kind $1.
block() {
  awk -v kind="$1" -v wanted="$2" '
    $0 == "```" { is_inside = 0 }
    is_inside { print }
    $0 == "```" kind { is_inside = (++count == wanted) }
  ' README.md
}

count=$(grep -c '^```stet$' README.md)
for number in $(seq "$count"); do
  block stet "$number" | sed 's|local/batchtuner|../batchtuner|' > tmp/readme.stet
  stet build tmp/readme.stet --dev -o tmp/readme > tmp/readme.log 2>&1 || { cat tmp/readme.log; exit 1; }
  tmp/readme > tmp/readme.out
  block text "$number" | diff - tmp/readme.out
done
