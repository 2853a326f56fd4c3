# For the scripts that release a caller of this package. They start in the package's folder.

package=$(pwd)
folder=$(mktemp -d)
trap 'rm -rf "$folder"' EXIT

# Takes README.md's steps from an empty folder to a release, with standard input as the program.
# A release proves the package's code again, and so can fail where `stet prove` here passes.
release() (
  rm -rf "$folder/rivers"
  stet new "$folder/rivers" tool empty >/dev/null </dev/null
  cd "$folder/rivers"
  stet add "$package" rivers/catchment </dev/null
  cat >src/main.stet
  stet release
)

# Runs the last program that was released, with any further arguments.
prints() {
  expected=$1
  shift
  printed=$("$folder/rivers/out/main" "$@")
  echo "$printed"
  [ "$printed" = "$expected" ]
}
