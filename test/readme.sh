#!/bin/sh
# Runs README.md's example in a project of its own, and compares what it prints with the page.
set -e
package=$(pwd)
folder=$(mktemp -d)
trap 'rm -rf "$folder"' EXIT

# Prints the page's first block in this language.
block() {
  awk -v fence='```'"$1" '$0 == fence { inside = 1; next } inside && /^```/ { exit } inside' \
    "$package/README.md"
}

cd "$folder"
stet new example tool
cd example
stet add "$package" local/heapshift
block stet > example.stet
stet run example.stet > printed
block text | diff - printed
