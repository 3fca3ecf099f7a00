# A script sources this to go on in a new project that imports the package, and has no grants. The
# project is removed when the script ends. $package is the package's folder, and $project its own.
package=$PWD
project=$(mktemp -d)
trap 'rm -rf "$project"' EXIT
cd "$project"

# Runs a command, and shows what it printed only if it fails, which ends the script.
quietly() { "$@" > log 2>&1 || { cat log; exit 1; }; }

# Copies the library tests/hosts/$1.stet into src/, where it names the package as an importer does.
copy_library() {
  sed 's|^import dense_pool|import games/dense_pool|' "$package/tests/hosts/$1.stet" > "src/$1.stet"
}

grant_random() { echo '  may use Random' >> package.stet; }

quietly stet new . tool empty
quietly stet add "$package" games/dense_pool
