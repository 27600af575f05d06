#!/bin/sh
# A program that imports the package has to prove many of its claims again, without the proofs that
# are saved here. This checks that one can. Run it from the package's folder after changing a proof.
set -e
package=$(pwd)
folder=$(mktemp -d)
trap 'rm -rf "$folder"' EXIT

stet new "$folder/program" tool empty
cd "$folder/program"
stet add "$package" local/laneclocks
rm -f src/main.tests
sed 's#^import laneclocks#import local/laneclocks#' "$package/bench/load.stet" > src/main.stet
stet prove --fresh
