#!/bin/sh
# A program that imports the package has to prove part of it again, before it can be released. Here
# the prover may assume that the code behind a proof-only value returns, but there it may not
# (`stet doc 18.8`). So this fails on any assumption but the one that an importer gets too.
# slow/imported.sh makes the releases themselves.
set -eu

report=$(stet prove 2>&1)
assumed=$(echo "$report" | awk '/^[^ ]/ { label = $1 } label == "Assumed"')
if echo "$assumed" | grep . | grep -v 'that the claim and the code that it calls return'; then
  echo "An importer can't assume that. Prove that the code returns, as Estimator.level does."
  exit 1
fi
