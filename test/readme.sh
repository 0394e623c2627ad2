#!/bin/sh
# Runs each example in README.md as a new user would, and compares what it prints with what's shown.
set -eu

package=$(cd "$(dirname "$0")/.." && pwd)
program=$(mktemp -d)
trap 'rm -rf "$program"' EXIT
cd "$program"

stet new . tool empty > /dev/null
stet add "$package" shapes/parallels > /dev/null

# An example is a block of Stet, and its output is the plain block after it.
awk '
  /^```/ && file { file = ""; next }
  /^```stet$/ { count++; file = count ".example"; next }
  /^```$/ { file = count ".output"; next }
  /^```/ { file = "/dev/null"; next }
  file { print > file }
' "$package/README.md"

for example in *.example; do
  cp "$example" src/main.stet
  stet run > printed
  diff "${example%.example}.output" printed
done
