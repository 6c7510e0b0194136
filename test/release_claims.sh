#!/bin/sh
# Releases a program with claims of its own, as release.sh does for plain ones. Any such claim has
# the release prove the package's again.
set -eu

. test/releasing.inc

release samples/own_claims.stet ui/steady
expect_output "feed 50"
expect_short_searches
