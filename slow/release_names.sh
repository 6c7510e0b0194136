#!/bin/sh
# Does what test/release_claims.sh does under more names for the package, since a proof's search goes
# differently under each. Run it from the project's top folder after you change a proof.
set -eu

. test/releasing.inc

for name in acme/steady web/steady me/steady tools/steady q/steady; do
  release samples/own_claims.stet $name
  expect_output "feed 50"
  expect_short_searches
done
