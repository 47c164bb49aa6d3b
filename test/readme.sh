#!/bin/sh
# Checks README.md. Each program in it has to print the lines of the text block that follows, each
# law that it links to has to be in that file, and every law has to have a link.
set -eu

package=$(pwd)
scratch=$(mktemp -d)
trap 'rm -rf "$scratch"' EXIT

# The blocks become 1.stet and 1.text, 2.stet and 2.text, and so on.
awk -v folder="$scratch" '
  /^```stet$/ { file = folder "/" ++number ".stet"; next }
  /^```text$/ { file = folder "/" number ".text"; next }
  /^```$/ { file = "" }
  file != "" { print >file }
' README.md

grep -o '\[[A-Za-z_]*\]([a-z_/]*\.stet)' README.md | tr '[]()' '    ' | while read -r name file; do
  grep -q -E "(fn|type) $name[(<]" "$file" || { echo "$file has no $name"; exit 1; }
done

sed -n 's/^pub proof fn \([a-z_]*\).*/\1/p' proved.stet laws/*.stet src/*.stet | while read -r name; do
  grep -q -F "[$name](" README.md || { echo "README.md doesn't link to $name"; exit 1; }
done

stet new "$scratch/caller" tool empty >/dev/null
cd "$scratch/caller"
stet add "$package" tools/mergeintent >/dev/null

for program in "$scratch"/*.stet; do
  cp "$program" src/main.stet
  stet build src/main.stet --dev -o tmp/example
  code=0
  tmp/example >"$scratch/printed" || code=$?

  # Just the first one exits with 1, for the damage that it finds.
  if [ "$program" = "$scratch/1.stet" ]; then test $code = 1; else test $code = 0; fi
  shown=${program%.stet}.text
  test -s "$shown"
  if grep -v -x -F -f "$scratch/printed" "$shown"; then
    echo "$(basename "$program") doesn't print those lines"
    exit 1
  fi
done
