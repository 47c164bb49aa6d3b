#!/bin/sh
# Checks that a caller can print each of the package's types. That takes a real caller, since some
# types that print inside a package don't outside it.
set -eu

package=$(pwd)
scratch=$(mktemp -d)
trap 'rm -rf "$scratch"' EXIT

stet new "$scratch/caller" tool empty >/dev/null
cd "$scratch/caller"
stet add "$package" tools/mergeintent >/dev/null

{
  echo 'import tools/mergeintent'
  sed -n 's/^pub type \(.*\) = .*/\1/p' "$package/mergeintent.stet" |
    sed 's/<Doc: Owned>/<Text>/' |
    # These two are printed by their report's tables.
    grep -v -x -e 'Tally' -e 'Row<Text>' |
    awk '{ print "pub fn print_" NR "(value: mergeintent." $0 ") -> Text { \"{value}\" }" }'
  echo 'fn main() {}'
} >src/main.stet

grep -q 'mergeintent.Verdict' src/main.stet
stet check
