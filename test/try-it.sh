#!/bin/sh
# Runs the commands under README.md's "Try it", as they're shown, in a fresh copy of the project. It
# starts in the project's folder. The release takes its proofs and tests from stet's cache, so this is
# only slow if `stet prove` hasn't been run since the last edit.
set -eu

work=$(mktemp -d)
trap 'rm -rf "$work"' EXIT

mkdir "$work/copy"
for name in *; do
  case $name in out | tmp | dist) ;; *) cp -R "$name" "$work/copy" ;; esac
done
cd "$work/copy"

# indented FIRST LAST prints README.md's indented lines between two lines that match these.
indented() { sed -n "/$1/,/$2/s/^    //p" README.md; }

indented '^## Try it' '^That prints' > "$work/commands"
while read -r command; do
  echo "$command"
  sh -c "$command" < /dev/null > "$work/printed" || { cat "$work/printed"; exit 1; }
done < "$work/commands"

# The last prints the sample report, and README.md shows how that begins.
diff examples/norte/report-ana-1.txt "$work/printed"
indented '^That prints' '^## ' > "$work/shown"
[ -s "$work/shown" ]
grep . "$work/printed" | head -n "$(grep -c . "$work/shown")" | diff "$work/shown" -
