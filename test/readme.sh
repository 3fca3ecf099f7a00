#!/bin/sh
# Each of README.md's examples builds in a project that imports the package, and prints what it shows.
set -e
. test/common/importer.sh
grant_random

# Prints the README's code block that has the language $1 and is number $2 of those.
block() {
  awk -v fence="\`\`\`$1" -v wanted="$2" \
    '/^```/ { inside = $0 == fence && ++seen == wanted; next } inside' "$package/README.md"
}

for number in $(seq "$(grep -c '^```stet' "$package/README.md")"); do
  block stet "$number" > src/main.stet
  quietly stet build src/main.stet --dev -o main
  ./main > printed
  block text "$number" | diff - printed
done
