# What the release scripts share. They read it from the project's top folder.

package=$PWD
scratch=$(mktemp -d)
trap 'rm -rf "$scratch"' EXIT

fail() {
  echo "$label: $1" >&2
  exit 1
}

quietly() {
  "$@" >"$scratch/log" 2>&1 || fail "$* failed: $(cat "$scratch/log")"
}

# release FILE NAME [warm]
# Releases FILE with the package added as NAME, and stays in the new project. Unless it's `warm`, it
# starts with an empty cache, like a machine that has never seen the package.
release() {
  label="$*"
  cd "$(mktemp -d "$scratch/project.XXXXXX")"
  (
    [ "${3-}" = warm ] || export STET_CACHE="$(mktemp -d "$scratch/cache.XXXXXX")"
    quietly stet new . tool empty
    quietly stet add "$package" "$2"
    sed "s|^import steady |import $2 |" "$package/$1" >src/main.stet
    quietly stet release
  )
}

expect_output() {
  printed=$(out/main) || fail "the released program failed"
  [ "$printed" = "$1" ] || fail "it printed '$printed', and not '$1'"
}

# A release that proves none of the package's claims can't be stopped by one.
expect_no_proofs() {
  grep -q '^claims: .* not proved here, because they all belong to packages' out/main.report ||
    fail "it had to prove the package's claims. Does a pub function have a 'proved require'?"
}

# A search goes differently under each name for the package, so a long one that succeeds here may
# fail for a user. One of a million steps saves about 40 KB, and the shorter ones under 1 KB.
expect_short_searches() {
  [ -d proofs/found ] || return 0
  long=$(find proofs/found -type f -size +4k)
  [ -z "$long" ] || fail "these took a long search, and need a step or an invariant: $long"
}
