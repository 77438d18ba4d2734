#!/bin/sh
# Adds the package to a new project, and releases a program that uses it with types of its own. The
# package's proofs cover only Int and the demo's type, and an importer's release repeats some.
set -eu
package=$PWD
project=$(mktemp -d)
trap 'rm -rf "$project"' EXIT
cd "$project"

stet new . tool empty >/dev/null
stet add "$package" local/mentions >added.txt 2>&1
if grep 'could panic' added.txt; then exit 1; fi

cp "$package/test/importer/main.txt" src/main.stet
stet release
timeout 60 out/main >printed.txt
diff - printed.txt <<'END'
Hi @Ada @ 1
@Bo 1
1000000 999998
1000002 999998
1000197 0
1000002 2
1000197 0
333333 1
@Bo@ 333333 999999
@Bo! 333333 1000000
333331
999999 1
the message has no room for that label
 @xxxx 1
999999 1
END
