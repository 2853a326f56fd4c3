# For the scripts that run check.stet, since unit tests never start threads and can't measure
# memory. They start in the package's folder.

folder=$(mktemp -d)
trap 'rm -r "$folder"' EXIT
stet build test/check.stet -o "$folder/check"

# Runs check.stet with the further arguments, and expects its answer to match a pattern.
answers() {
  pattern=$1
  shift
  answer=$("$folder/check" "$@")
  echo "$*: $answer"
  echo "$answer" | grep -q "$pattern"
}

# The same, and expects that very answer on any number of threads. A program gets no more threads
# than the machine has cores.
same_on_any_threads() (
  export STET_CORES=1
  answers "$@"
  shift
  for threads in 2 3 4 16; do
    together=$(STET_CORES=$threads "$folder/check" "$@")
    [ "$together" = "$answer" ]
  done
)
