#!/bin/sh
# Adds the package to new games as README.md says, and checks that each can be proved and released.
# A game proves the package's claims again, in its own project and without proofs/found/, so the
# package's own `stet prove` doesn't show this. Run it from the project's top. Given one game's
# name, it skips the others.
set -eu

only=${1-}
package=$PWD
work=$(mktemp -d)
trap 'rm -rf "$work"' EXIT

# Prints the nth of README.md's blocks in a language.
readme_block() {
  awk -v fence="\`\`\`$1" -v wanted="$2" '
    /^```/ { is_inside = $0 == fence && ++count == wanted; next }
    is_inside' README.md
}

# Releases the program whose files are in $work/NAME.src, which has to print $work/NAME.txt.
release() (
  if [ -n "$only" ] && [ "$only" != "$1" ]; then exit 0; fi
  echo "== $1"
  stet new "$work/$1" tool empty > /dev/null
  cd "$work/$1"
  stet add "$package" games/convoy > /dev/null
  cp "../$1.src"/*.stet src/
  stet check --fix

  # A proof in this machine's cache could be one that a player's machine wouldn't find.
  stet prove --fresh
  stet release
  out/main > printed.txt
  diff "../$1.txt" printed.txt
)

# Each of README.md's examples has to print the text that's shown after it.
for number in $(seq "$(grep -c '^```stet' README.md)"); do
  mkdir "$work/example_$number.src"
  readme_block stet "$number" > "$work/example_$number.src/main.stet"
  readme_block text "$number" > "$work/example_$number.txt"
  release "example_$number"
done

# These have to print what they do in this project. Which claims a game proves depends on its calls.
for program in demo/main.stet slow/*.stet; do
  name=$(echo "${program%.stet}" | tr / _)
  mkdir "$work/$name.src"
  case $program in
    demo/*) cp demo/*.stet "$work/$name.src" ;;
    *) cp "$program" "$work/$name.src/main.stet" ;;
  esac

  sed -i 's|^import convoy|import games/convoy|' "$work/$name.src"/*.stet
  stet run "$program" > "$work/$name.txt"
  release "$name"
done

# A name that no game has mustn't pass.
test -d "$work/$only"
