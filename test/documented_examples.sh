#!/bin/sh
# Runs each program in README.md and docs/ as a new user would, and compares what it prints with the
# text that's shown below it.
set -eu

package=$PWD
work=$(mktemp -d)
trap 'rm -rf "$work"' EXIT

awk -v work="$work" '
  /^```stet$/ { count += 1; file = work "/" count ".program"; next }
  /^```text$/ { file = work "/" count ".shown"; next }
  /^```$/ { file = "" }
  file { print > file }
' README.md docs/*.md

stet new "$work/user" tool empty
cd "$work/user"
stet add "$package" local/backpressure
for program in "$work"/*.program; do
  cp "$program" src/main.stet
  stet run > "$work/printed"
  diff "${program%.program}.shown" "$work/printed"
done
