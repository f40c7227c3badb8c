# Helpers for the scripts that use this package from another project, as README.md says to.

set -eu

package=$PWD
work=$(mktemp -d)
trap 'rm -rf "$work"' EXIT

# This machine's cache may hold a proof that a user's machine couldn't find.
export STET_CACHE=$work/cache

enter_new_project() {
  cd "$(mktemp -d "$work/XXXXXX")"
  stet new . tool empty --name app > /dev/null
  stet add "$package" physics/jets > /dev/null
}

# Releases the source $1 in a new project. The released program has to print $2.
expect_release() (
  enter_new_project
  printf '%s\n' "$1" > src/main.stet
  stet release
  out/main > printed.txt
  printf '%s\n' "$2" | diff - printed.txt
)
