#!/bin/sh
# Releases programs that use the package, each in a new project outside this one, and runs them.
# The package's own proofs and release don't show that this works, since a user's release searches
# for the proofs that it needs by itself, without proofs/found.
set -eu

package=$PWD
scratch=$(mktemp -d)
trap 'rm -rf "$scratch"' EXIT

fail() {
  echo "$label: $1" >&2
  exit 1
}

quietly() {
  "$@" >"$scratch/log" 2>&1 || fail "$* failed: $(cat "$scratch/log")"
}

# release FILE NAME [warm]
# Releases FILE with the package added as NAME, and stays in the new project. Unless it's `warm`, it
# starts with an empty cache, like a machine that has never seen the package.
release() {
  label="$*"
  cd "$(mktemp -d "$scratch/project.XXXXXX")"
  (
    [ "${3-}" = warm ] || export STET_CACHE="$(mktemp -d "$scratch/cache.XXXXXX")"
    quietly stet new . tool empty
    quietly stet add "$package" "$2"
    sed "s|^import steady |import $2 |" "$package/$1" >src/main.stet
    quietly stet release
  )
}

expect_output() {
  printed=$(out/main) || fail "the released program failed"
  [ "$printed" = "$1" ] || fail "it printed '$printed', and not '$1'"
}

# A release that proves none of the package's claims can't be stopped by one.
expect_no_proofs() {
  grep -q '^claims: .* not proved here, because they all belong to packages' out/main.report ||
    fail "it had to prove the package's claims. Does a pub function have a 'proved require'?"
}

# A search goes differently under each name for the package, so a long one that succeeds here may
# fail for a user. One of a million steps saves about 40 KB, and the shorter ones under 1 KB.
expect_short_searches() {
  [ -d proofs/found ] || return 0
  long=$(find proofs/found -type f -size +4k)
  [ -z "$long" ] || fail "these took a long search, and need a step or an invariant: $long"
}

release samples/one_job.stet ui/steady warm
expect_output "feed 100"

for name in ui/steady acme/steady; do
  release samples/one_job.stet $name
  expect_output "feed 100"
done

release samples/readme.stet ui/steady
expect_output "page content 62
feed spinner 25
comments placeholder 99
page content 100
feed content 100
comments content 100"
expect_no_proofs

release samples/list.stet ui/steady
expect_output "list spinner 0
list spinner 33, a hidden 0, b hidden 0
list content 66, a spinner 0, b placeholder 99
cancel a
list content 100, b content 100"
expect_no_proofs

demo_output=$(cd "$package" && stet run demo/main.stet)
release demo/main.stet ui/steady
expect_output "$demo_output"
expect_no_proofs

# Any claim of a program's own has its release prove the package's again.
for name in ui/steady acme/steady web/steady; do
  release samples/own_claims.stet $name
  expect_output "feed 50"
  expect_short_searches
done
