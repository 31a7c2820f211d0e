#!/bin/sh
# Builds the library and its C caller, and runs the caller's tests. It starts in the project's folder.
set -eu

work=$(mktemp -d)
trap 'rm -rf "$work"' EXIT

stet build --lib c turns.stet -o "$work/lib"
cc -std=gnu11 -O1 -g -Wall -Wextra -Werror -fsanitize=address,undefined -fno-sanitize-recover=all \
  -iquote "$work/lib" hosts/c/*.c "$work/lib/turns_rt.c" "$work/lib/libturns.a" -pthread -o "$work/club"

# A sanitizer's complaint mustn't pass for one of the caller's own refusals.
export ASAN_OPTIONS=exitcode=99 UBSAN_OPTIONS=exitcode=99
for script in hosts/c/tests/*.sh; do
  mkdir "$work/files"
  (root=$PWD; cd "$work/files"; CLUB="$work/club" ROOT="$root" sh "$root/$script") ||
    { echo "$script failed"; exit 1; }
  rm -r "$work/files"
done
