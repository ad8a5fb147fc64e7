#!/bin/sh
# Adds the package to new programs as README.md says, and fails unless each is released at the first
# attempt. A program gets neither proofs/found/ nor this machine's cache, and its release proves the
# package's claims afresh, so it can fail where the package's own proofs pass.

set -eu
package=$(cd "$(dirname "$0")/.." && pwd)
work=$(mktemp -d)
trap 'rm -rf "$work"' EXIT
cd "$work"

# Releases standard input as the program $1, and leaves what that prints in $1.out.
release() (
  export STET_CACHE="$work/$1.cache"
  stet new "$1" tool empty > /dev/null
  cd "$1"
  sed 's|^import skyline|import survey/skyline|' > src/main.stet
  stet add "$package" survey/skyline
  stet release -o out/program
  out/program > "../$1.out"
)

calls=$(cd "$package" && sed -n 's/^pub fn \([A-Za-z]*\.\)*\([a-z_]*\)(.*/\2/p' \
  skyline.stet $(grep -l '^part of skyline$' ./*.stet))
for call in $calls; do
  if ! grep -q "\.$call(" "$package/slow/every_call.stet"; then
    echo "every_call.stet doesn't call $call."
    exit 1
  fi
done
release every_call < "$package/slow/every_call.stet"

# Prints README.md's block of this kind.
readme_block() {
  awk -v kind="$1" '/^```/ { is_inside = $0 == "```" kind; next } is_inside' "$package/README.md"
}

readme_block stet | release example
readme_block text | diff - example.out

release demo < "$package/demo/main.stet"
(cd "$package" && stet run demo/main.stet) | diff - demo.out

echo "Every program was released."
