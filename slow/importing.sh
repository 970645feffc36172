#!/bin/sh
# Adds the package to a new project, runs the README's examples there, and proves the package's
# claims as that project sees them. A proof can pass here and fail there. Run it from the top.
set -eu

package=$PWD
project=$(mktemp -d)
trap 'rm -rf "$project"' EXIT

# Prints the README's nth block in a language.
readme_block() {
  awk -v start="\`\`\`$1" -v n="$2" \
    '$0 == "```" { inside = 0 } inside; $0 == start && ++seen == n { inside = 1 }' "$package/README.md"
}

cd "$project"
stet new . tool empty
stet add "$package" local/reasons
for n in 1 2 3; do
  readme_block stet $n > src/main.stet
  readme_block text $n > expected.txt
  stet run src/main.stet | diff expected.txt -
done
stet prove
stet prove deps
