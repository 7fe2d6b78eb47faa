#!/bin/sh
# Runs each example in README.md, and checks that it prints what its comments say.
set -eu

dir=$(mktemp -d)
trap 'rm -rf "$dir"' EXIT
readme=$PWD/README.md
package=$PWD
cd "$dir"
stet new . tool empty > /dev/null
stet add "$package" sea/logbook > /dev/null

count=$(grep -c '^```stet$' "$readme")
for n in $(seq "$count"); do
  awk -v n="$n" '/^```/ { inside = /stet/ && ++seen == n; next } inside' "$readme" > src/main.stet
  sed -n 's|.*Console.print.*  // ||p' src/main.stet > expected
  stet run src/main.stet > printed
  diff expected printed
done
