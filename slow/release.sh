#!/bin/sh
# Adds the package to new games as README.md says, and checks that each can be proved and released.
# A game proves the package's claims again, in its own project and without proofs/found/, so the
# package's own `stet prove` doesn't show this. Run it from the project's top.
set -eu

package=$PWD
work=$(mktemp -d)
trap 'rm -rf "$work"' EXIT

# Prints the nth of README.md's blocks in a language.
readme_block() {
  awk -v fence="\`\`\`$1" -v wanted="$2" '
    /^```/ { is_inside = $0 == fence && ++count == wanted; next }
    is_inside' README.md
}

# Releases the program in $work/NAME.stet, which has to print $work/NAME.txt.
release() (
  echo "== $1"
  stet new "$work/$1" tool empty > /dev/null
  cd "$work/$1"
  stet add "$package" games/convoy > /dev/null
  cp "../$1.stet" src/main.stet
  stet check --fix
  stet prove
  stet release
  "out/$1" > printed.txt
  diff "../$1.txt" printed.txt
)

readme_block stet 1 > "$work/example_1.stet"
readme_block text 1 > "$work/example_1.txt"
release example_1
