# A helper for the scripts that time the built program, $PROGRAM.

# How much CPU time a run may take.
cpu_seconds=20

# Runs the scenario on standard input with --brief, within that time. The arguments are a name for it,
# its exit code if that isn't 0, and then any other option. The report is left in the file out.
expect_quick() {
  code=0
  (ulimit -t "$cpu_seconds"; exec "$PROGRAM" --brief ${3:+"$3"} > out) || code=$?
  [ "$code" = "${2:-0}" ] || { echo "$1: exit code $code"; exit 1; }
}
