#!/bin/sh
# Releases programs that use the package, each in a new project outside this one, and runs them.
# The package's own proofs and release don't show that this works, since a user's release searches
# for the proofs that it needs by itself, without proofs/found.
set -eu

. test/releasing.inc

release samples/one_job.stet ui/steady warm
expect_output "feed 100"

for name in ui/steady acme/steady; do
  release samples/one_job.stet $name
  expect_output "feed 100"
done

release samples/readme.stet ui/steady
expect_output "page content 62
feed spinner 25
comments placeholder 99
page content 100
feed content 100
comments content 100"
expect_no_proofs

release samples/list.stet ui/steady
expect_output "list spinner 0
list spinner 33, a hidden 0, b hidden 0
list content 66, a spinner 0, b placeholder 99
abort a
list content 100, b content 100"
expect_no_proofs

release samples/stop.stet ui/steady
expect_output "feed content 100
feed old_content 0
feed content 100"
expect_no_proofs

demo_output=$(cd "$package" && stet run demo/main.stet)
release demo/main.stet ui/steady
expect_output "$demo_output"
expect_no_proofs
