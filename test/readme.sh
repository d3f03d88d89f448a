#!/bin/sh
# Runs each example in README.md as a new user would, in a program that adds the package, and
# compares what it prints with the block that follows it.
set -eu

package=$PWD
work=$(mktemp -d)
trap 'rm -rf "$work"' EXIT
cd "$work"

awk '
  /^```stet$/ { file = "example" ++count ".stet"; next }
  /^```text$/ { file = "example" count ".txt"; next }
  /^```$/ { file = ""; next }
  file { print > file }
' "$package/README.md"

stet new user tool empty > /dev/null
cd user
stet add "$package" studio/deepthin > /dev/null
for example in ../example*.stet; do
  cp "$example" src/main.stet
  stet run src/main.stet > printed.txt
  diff "${example%.stet}.txt" printed.txt
done
