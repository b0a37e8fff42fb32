#!/bin/sh
# Proves and releases a user's program in a project of its own. Doing so here would show nothing,
# since `stet add` leaves out proofs/found/, and the user's prover has to manage without it.
set -eu

package=$PWD
work=$(mktemp -d)
trap 'rm -rf "$work"' EXIT

# Prints the first block of README.md that's in this language.
readme_block() {
  awk -v fence="\`\`\`$1" 'is_inside && /^```/ { exit } is_inside; $0 == fence { is_inside = 1 }' \
    "$package/README.md"
}

# Makes a project whose main file is standard input, and proves and releases it.
release() {
  cd "$work"
  stet new "$1" tool empty
  cd "$1"
  stet add "$package" scanner/forgiving
  cat > src/main.stet
  stet prove --fresh
  stet release
}

readme_block stet | release example
printed=$("$work/example/out/main")
if [ "$printed" != "$(readme_block text)" ]; then
  echo "README.md's example printed this instead: $printed"
  exit 1
fi
