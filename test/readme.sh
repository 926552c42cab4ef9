#!/bin/sh
# Builds the first example and the daily job as README.md shows them. It checks all that the example
# prints, and runs the job in turn, on files that won't load, and many times at once.
set -eu

mkdir -p tmp
folder=$(mktemp -d "$PWD/tmp/readme.XXXXXX")
trap 'rm -r "$folder"' EXIT

# Prints the lines of README.md's nth block in a language.
block() {
  awk -v fence="\`\`\`$1" -v n="$2" '
    /^```/ { is_wanted = $0 == fence && ++seen == n; next }
    is_wanted
  ' README.md
}

# Inside this project, the package goes by its short name.
build() {
  sed 's|slang/fading|fading|' > "$folder/$1.stet"
  stet build "$folder/$1.stet" --dev -o "$folder/$1"
}

block stet 1 | build example
"$folder/example" > "$folder/printed"
block text 1 | diff - "$folder/printed"

block stet 3 | build daily
cd "$folder"

./daily > first
printf 'rizz 19.999999 to 20.000001\nyeet 14.999999 to 15.000001\n' | diff - first

# The first run's mentions have hardly faded, so the scores are just under twice as high.
./daily > second
grep -q '^rizz 39\.9' second
grep -q '^yeet 29\.9' second

printf 0 >> slang.board
cp slang.board damaged
if ./daily 2> error; then exit 1; fi
grep -q 'this saved board is damaged' error
cmp slang.board damaged

# An empty file isn't a first run.
: > slang.board
if ./daily > leaders 2> error; then exit 1; fi
grep -q "this isn't a saved board" error
test ! -s leaders
test -f slang.board
test ! -s slang.board

# Nor is a link to a board that has gone missing.
rm slang.board
ln -s missing slang.board
if ./daily 2> error; then exit 1; fi
test ! -e missing
rm slang.board

# Starts a run in each of these folders at once, and fails unless they all succeed.
run_at_once() {
  runs=
  for place in "$@"; do
    (cd "$place" && "$folder/daily" > /dev/null) &
    runs="$runs $!"
  done

  failures=0
  for run in $runs; do wait "$run" || failures=$((failures + 1)); done
  test "$failures" = 0
}

run_at_once . . . . . . . . . .
./daily | tee eleventh
grep -q '^rizz 219\.[5-9]' eleventh
grep -q '^yeet 164\.[5-9]' eleventh

# Runs that reach the same board through a link take turns too.
mkdir other
ln -s ../slang.board other/slang.board
run_at_once . other . other . other . other
./daily | tee twentieth
grep -q '^rizz 399\.[0-9]' twentieth
grep -q '^yeet 299\.[0-9]' twentieth
