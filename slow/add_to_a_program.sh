#!/bin/sh
# Adds the package to an empty program, which proves its guards as a caller's toolchain would. That
# can fail even though `stet prove` passes here. Then it runs README.md's examples in that program.
# Run it from the package's folder.
set -e
package=$PWD
program=$(mktemp -d)
trap 'rm -rf "$program"' EXIT
cd "$program"
stet new . tool empty >/dev/null
stet add "$package" social/saveup
cd "$package"
test/readme_examples.sh "$program"
