#!/bin/sh
# Runs landmark_eve.stet as a user would build it. With a main of its own, it would be run as a
# script in a development build, in which `prefetch` does nothing.
set -eu

mkdir -p tmp
folder=$(mktemp -d "$PWD/tmp/landmark_eve.XXXXXX")
trap 'rm -r "$folder"' EXIT

printf 'import /test/landmark_eve\n\nfn main() { landmark_eve.check_all() }\n' > "$folder/check.stet"
stet build "$folder/check.stet" -o "$folder/check"
"$folder/check"
