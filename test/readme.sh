#!/bin/sh
# Runs each of README.md's examples with $PROGRAM, and checks that they print the lines that it shows.
set -eu
project=$(dirname "$0")/..

sed -n 's|^    tmp/main \([^#]*\).*|\1|p' "$project/README.md" > examples
sed -n '/^    tmp\/main /d; s/^    //p' "$project/README.md" > shown
[ -s examples ]
[ -s shown ]

# The arguments aren't quoted, so that they're split and expanded as a user's shell would do it.
while read -r arguments; do
  (cd "$project" && "$PROGRAM" $arguments)
done < examples > printed

if grep -vxFf printed shown; then
  echo "README.md shows those lines, but no example prints them"
  exit 1
fi
