# A helper for the scripts that time the built program, $PROGRAM.

# Runs the scenario on standard input, which has to finish within 20 seconds of CPU. The arguments are
# a name for it, and its exit code if that isn't 0. The report is left in the file out.
expect_quick() {
  code=0
  (ulimit -t 20; exec "$PROGRAM" --brief > out) || code=$?
  [ "$code" = "${2:-0}" ] || { echo "$1: exit code $code"; exit 1; }
}
