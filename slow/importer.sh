#!/bin/sh
# A program that imports the package has to prove many of its claims again, without the proofs that
# are saved here. This checks that one can, whether it makes the calls of bench/load.stet or of
# bench/sync.stet. Run it from the package's folder after changing a proof.
set -e
package=$(pwd)
folder=$(mktemp -d)
trap 'rm -rf "$folder"' EXIT

for name in load sync; do
  stet new "$folder/$name" tool empty
  cd "$folder/$name"
  stet add "$package" local/laneclocks
  rm -f src/main.tests
  cp "$package/support/timer.stet" src/
  sed -e 's#^import laneclocks#import local/laneclocks#' -e 's#^import \.\./support/#import ./#' \
    "$package/bench/$name.stet" > src/main.stet
  started=$(date +%s)
  stet prove --fresh
  echo "bench/$name.stet was proved in $(($(date +%s) - started)) s"
done
