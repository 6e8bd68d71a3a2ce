#!/bin/sh
# Does what a user would with each program that it's given: adds the package to an empty project,
# releases the program there, and runs it. Start it in the package's folder.

package=$PWD
work=$(mktemp -d) || exit 1
trap 'rm -rf "$work"' EXIT

stet new "$work/user" tool empty > /dev/null || exit 1
(cd "$work/user" && stet add "$package" local/fragments) || exit 1

status=0
for program in "$@"; do
  sed 's|^import fragments|import local/fragments|' "$program" > "$work/user/src/main.stet"
  if (cd "$work/user" && stet release && out/main) > "$work/log" 2>&1; then
    echo "released: $(basename "$program")"
  else
    cat "$work/log"
    echo "FAILED: $(basename "$program")"
    status=1
  fi
done

exit $status
