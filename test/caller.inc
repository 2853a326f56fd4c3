# For the scripts that release a caller of this package. They start in the package's folder.

package=$(pwd)
folder=$(mktemp -d)
trap 'rm -rf "$folder"' EXIT

# Makes standard input the whole of a new project, adds the package as README.md says, and releases
# it. A release proves the package's code again, and so can fail where `stet prove` here passes.
release() (
  rm -rf "$folder/rivers"
  stet new "$folder/rivers" tool >/dev/null </dev/null
  cd "$folder/rivers"
  rm src/main.tests src/rules.stet test/run.sh
  cat >src/main.stet
  stet add "$package" rivers/catchment
  stet release
)

# Runs the last program that was released, with any further arguments.
prints() {
  expected=$1
  shift
  printed=$("$folder/rivers/out/main" "$@")
  echo "$printed"
  [ "$printed" = "$expected" ]
}
