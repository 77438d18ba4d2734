#!/bin/sh
# Adds the package to a new project, and releases a program that uses it with types of its own. The
# package's proofs cover only Int and the demo's type, and an importer's release repeats some.
set -eu
package=$PWD
project=$(mktemp -d)
trap 'rm -rf "$project"' EXIT
cd "$project"

stet new . tool empty >/dev/null
stet add "$package" local/mentions >added.txt 2>&1
if grep 'could panic' added.txt; then exit 1; fi

cp "$package/test/importer/main.txt" src/main.stet
stet release

# The program checks its own answers, and says which was wrong.
timeout 60 out/main

# README.md's example has to print what README.md says that it does.
block() { sed -n "/^\`\`\`$1\$/,/^\`\`\`\$/p" "$package/README.md" | sed '1d;$d'; }
block stet >src/main.stet
stet run >printed.txt
block text | diff - printed.txt
