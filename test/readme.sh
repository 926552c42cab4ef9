#!/bin/sh
# Builds the daily job as README.md shows it, and runs it twice and then on a damaged file.
set -eu

mkdir -p tmp
folder=$(mktemp -d "$PWD/tmp/readme.XXXXXX")
trap 'rm -r "$folder"' EXIT

# Inside this project, the package goes by its short name.
sed -n '/^import io$/,/^```$/p' README.md | sed '$d; s|slang/fading|fading|' > "$folder/daily.stet"
stet build "$folder/daily.stet" --dev -o "$folder/daily"
cd "$folder"

./daily > first
printf 'rizz 19.999999 to 20.000001\nyeet 14.999999 to 15.000001\n' | diff - first

# The first run's mentions have hardly faded, so the scores are just under twice as high.
./daily > second
grep -q '^rizz 39\.9' second
grep -q '^yeet 29\.9' second

printf 0 >> slang.board
cp slang.board damaged
if ./daily 2> error; then exit 1; fi
grep -q 'this saved board is damaged' error
cmp slang.board damaged
