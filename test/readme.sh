#!/bin/sh
# Runs README.md's examples in a project that adds this package, and expects the output it shows.
set -e
package=$PWD
project=$(mktemp -d)
trap 'rm -rf "$project"' EXIT

# Prints README.md's nth block in this language.
block() {
  awk -v n="$1" -v fence="\`\`\`$2" \
    '/^```/ { inside = $0 == fence && ++count == n; next } inside' "$package/README.md"
}

stet new "$project/example" tool empty > /dev/null
cd "$project/example"
stet add "$package" local/ringvm
for n in 1 2; do
  block $n stet > src/main.stet
  stet run > printed
  block $n text | diff - printed
done
