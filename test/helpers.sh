# Runs a command that has to exit with 2, print nothing and give this reason.
expect_error() {
  reason=$1
  shift
  status=0
  timeout 60 "$@" > out 2> errors || status=$?
  # A test build's runtime also logs a failed write, which a release's doesn't.
  grep -v -x -F 'Disk.write_at failed: too_large (said once an hour)' errors > own_errors
  echo "$reason" | diff - own_errors
  test "$status" = 2
  test ! -s out
}
