#!/bin/sh
# Releases the library in a fresh copy of the project. It starts in the project's folder.
set -eu

work=$(mktemp -d)
trap 'rm -rf "$work"' EXIT

for name in *; do
  case $name in out | tmp | dist) ;; *) cp -R "$name" "$work" ;; esac
done
cd "$work"

stet release turns.stet --lib c -o out
[ -f out/libturns.a ]
