#!/bin/sh
# Adds the package to a new project, and releases and runs the example in README.md there. An
# importer's release checks generic code again, so it can fail where the package's own passes.
set -e
package=$(pwd)
project=$(mktemp -d)
trap 'rm -rf "$project"' EXIT
cd "$project"
stet new . tool empty
rm -f src/*.tests
sed -n '/^```stet$/,/^```$/p' "$package/README.md" | grep -v '^```' > src/main.stet
stet add "$package" pay/receipts
stet release
test "$(out/main)" = "paid 400
2 from position 1
read 2
read 3
4 receipts"
