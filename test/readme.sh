#!/bin/sh
# Runs README.md's examples in order. Each has to succeed, and print the lines shown for it.
set -eu

project="$(dirname "$0")/.."
cp -R "$project/example" example
mkdir tmp
ln -s "$PROGRAM" tmp/sidewalks

sed -n 's/^    //p' "$project/README.md" > examples
grep -q '^tmp/sidewalks' examples
while IFS= read -r line; do
  case "$line" in
    'stet build '*) ;;
    'tmp/sidewalks '* | 'rm '* | 'sed '*) sh -c "$line" < /dev/null > out ;;
    *) grep -qxF -- "$line" out || { echo "this wasn't printed: $line"; exit 1; } ;;
  esac
done < examples
