#!/bin/sh
# Runs the commands under "Try it" in README.md, as shown, in a copy where nothing has been built.
# They make a release, which can miss a proof that `stet prove` finds.
set -eu

copy=$(mktemp -d)
trap 'rm -rf "$copy"' EXIT
mkdir -p "$copy/hosts/rust"
cp -R ./*.* proofs "$copy"
cp -R hosts/rust/*.* hosts/rust/src "$copy/hosts/rust"
cd "$copy"

sed -n '/^## Try it/,/^## /p' README.md | sed -n '/^```sh/,/^```$/p' | grep -v '^```' > commands.sh
sh -e commands.sh > printed.txt || { cat printed.txt; exit 1; }
grep -Fx '  Apex: 53.1250% to 83.1250%, above the threshold' printed.txt
grep -Fx 'Together: 95.0000% to 100.0000%, above the threshold' printed.txt
grep -Fx '  Top: 60.0000% to 85.0000%, above the threshold' printed.txt
