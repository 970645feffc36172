#!/bin/sh
# Adds the package to a new project, runs the README's example there, and proves the package's
# claims as that project sees them. A proof can pass here and fail there. Run it from the top.
set -eu

package=$PWD
project=$(mktemp -d)
trap 'rm -rf "$project"' EXIT

readme_block() { sed -n "/^\`\`\`$1\$/,/^\`\`\`\$/{/^\`\`\`/!p;}" "$package/README.md"; }

cd "$project"
stet new . tool empty
stet add "$package" local/reasons
readme_block stet > src/main.stet
readme_block text > expected.txt
stet run src/main.stet | diff expected.txt -
stet prove
stet prove deps
