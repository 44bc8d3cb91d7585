# Shared by the scripts that release games. A game is a project of its own that adds this package,
# so its release gets none of the package's own proofs, and has to make those that it needs.
# Source this from the package's folder.

set -euo pipefail

package=$PWD
scratch=$(mktemp -d)
trap 'rm -rf "$scratch"' EXIT
rejected=0

both_lines=$'must not panic\nmust terminate'

# Other scripts are being timed meanwhile, so this gives way to them.
quietly() { nice stet "$@" > "$scratch/log" 2>&1 || { cat "$scratch/log"; return 1; }; }

quietly new "$scratch/game" tool empty
cd "$scratch/game"
quietly add "$package" game/samebytes

# release NAME LINES SOURCE releases the source as out/main, with the lines put at its top.
release() {
  printf '%s\n\n%s\n' "$2" "$3" > src/main.stet
  rm -rf out
  if quietly release; then
    echo "released: $1, under ${2//$'\n'/ and }"
  else
    echo "REJECTED: $1, under ${2//$'\n'/ and }"
    rejected=1
  fi
}

# A script ends with this, so that one run reports all the games that were rejected.
finish() { exit "$rejected"; }
