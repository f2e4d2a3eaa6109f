#!/bin/sh
# Does what README.md tells a user to: adds the package to a new program, and releases the example.
# That release proves the package's claims again, without the help of proofs/found.
set -eu

package=$PWD
program=$(mktemp -d)
trap 'rm -rf "$program"' EXIT

readme_block() { awk -v fence='```'"$1" '/^```/ { is_in = $0 == fence; next } is_in' "$package/README.md"; }

cd "$program"
stet new . tool empty
stet add "$package" dash/segments
readme_block stet > src/main.stet
stet release -o out/example

out/example > printed
readme_block text | diff - printed
