#!/bin/sh
# Each of README.md's examples builds in a project that imports the package, and prints what it shows.
set -e
package=$PWD
project=$(mktemp -d)
trap 'rm -rf "$project"' EXIT
cd "$project"
stet new . tool empty > /dev/null
stet add "$package" games/dense_pool > /dev/null
echo '  may use Random' >> package.stet

# Prints the README's code block that has the language $1 and is number $2 of those.
block() {
  awk -v fence="\`\`\`$1" -v wanted="$2" \
    '/^```/ { inside = $0 == fence && ++seen == wanted; next } inside' "$package/README.md"
}

for number in $(seq "$(grep -c '^```stet' "$package/README.md")"); do
  block stet "$number" > src/main.stet
  stet build src/main.stet --dev -o main > log 2>&1 || { cat log; exit 1; }
  ./main > printed
  block text "$number" | diff - printed
done
