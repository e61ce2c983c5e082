# The scripts share these. It has no #! line, so that it isn't run as a test itself.

# exits CODE ARGUMENTS... runs the program, with its output in `out` and its errors in `errors`.
exits() {
  expected=$1 code=0
  shift
  "$PROGRAM" "$@" > out 2> errors || code=$?
  [ "$code" = "$expected" ] || { echo "$* exited with $code"; cat errors; exit 1; }
}
