#!/bin/sh
# Adds the package to a new program, and checks that it sees what README.md says it will.
set -e
package=$PWD
folder=$(mktemp -d)
trap 'rm -r "$folder"' EXIT
cd "$folder"
stet new . tool empty
stet add "$package" music/interner

broken() { echo "broken: $1"; exit 1; }

expect_no_warning() {
  stet check -v > report 2>&1 || { cat report; broken "$1 compiles"; }
  if grep -E 'music.interner.*(unproved|may-not-terminate|could panic)' report; then
    broken "checking $1 reports nothing in the package"
  fi
}

# The first example has what it prints in its comments.
awk '/^```/ { fences++; next } fences == 1' "$package/README.md" > src/main.stet
expect_no_warning "the first example"
sed -n 's|.*)  // ||p' src/main.stet > expected
stet run > printed
diff expected printed
