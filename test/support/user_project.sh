# A script sources this, from the package's folder, to go on in a new project that has added the
# package as local/lostmail. The project is removed when the script ends. This is in a subfolder so
# that `stet test --scripts` doesn't take it for a test.
#
# It sets $package to the package's folder, and $log to a file that has what `stet add` printed.

package=$PWD
work=$(mktemp -d)
log=$work/log
trap 'rm -rf "$work"' EXIT

# Ends the script with that message, followed by what the last `attempt` printed.
fail() {
  echo "$1" >&2
  cat "$log" >&2
  exit 1
}

# Runs a command, and keeps what it prints in $log.
attempt() {
  "$@" >"$log" 2>&1
}

cd "$work"
attempt stet new user tool empty || fail "couldn't create a project"
cd user
attempt stet add "$package" local/lostmail || fail "couldn't add the package"
