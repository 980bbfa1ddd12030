#!/bin/sh
# Runs README.md's command on its file, and expects the output that it shows.
set -eu

# Prints the README's block that's marked with that language.
block() { sed -n "/^\`\`\`$1\$/,/^\`\`\`\$/p" "$(dirname "$0")/../README.md" | sed '1d;$d'; }

mkdir out
ln -s "$PROGRAM" out/colcap
block json > small.json
block text > expected
block sh | sh > printed
grep -qF 'Recommended' printed
diff expected printed
