#!/bin/sh
# Proves and releases users' programs, each in its own project. Doing so here would show nothing,
# since `stet add` leaves out proofs/found/, and the user's prover has to manage without it.
set -eu

package=$PWD
work=$(mktemp -d)
trap 'rm -rf "$work"' EXIT

# Prints the first block of README.md that's in this language.
readme_block() {
  awk -v fence="\`\`\`$1" 'is_inside && /^```/ { exit } is_inside; $0 == fence { is_inside = 1 }' \
    "$package/README.md"
}

# Makes a project whose main file is standard input, and proves and releases it.
release() {
  cd "$work"
  stet new "$1" tool empty
  cd "$1"
  stet add "$package" scanner/forgiving
  cat > src/main.stet
  stet prove --fresh
  stet release
}

readme_block stet | release example
printed=$("$work/example/out/main")
if [ "$printed" != "$(readme_block text)" ]; then
  echo "README.md's example printed this instead: $printed"
  exit 1
fi

# A call that's added to the package has to be added to every_call.stet too.
for name in $(sed -En 's/^pub fn ([A-Za-z]+\.)?([a-z_0-9]+).*/\2/p' \
  $(grep -Elx 'pub module|part of forgiving' "$package"/*.stet)); do
  if ! grep -q "\.$name(" "$package/tests/users/every_call.stet"; then
    echo "tests/users/every_call.stet doesn't call $name"
    exit 1
  fi
done

for program in "$package"/tests/users/*.stet; do
  sed 's|^import forgiving|import scanner/forgiving|' "$program" |
    release "$(basename "$program" .stet)"
done
