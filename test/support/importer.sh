# What the scripts that import or publish the package share. Read it in with `.`, from the package's
# folder.
set -eu

package=$PWD
scratch=$(mktemp -d)
trap 'rm -rf "$scratch"' EXIT

# The importers' code. It's in .txt files so that stet doesn't take it for part of this package.
sources=$package/test/importers

# Runs stet, which has to pass and also print no error. It can do one without the other. What it
# printed is left in $scratch/log.
cleanly() {
  echo "stet $*"
  if ! stet "$@" > "$scratch/log" 2>&1 || grep -q 'error:\|NOT READY' "$scratch/log"; then
    cat "$scratch/log"
    exit 1
  fi
}

# Prints the program in the file $2, with $1 in place of its line that says MUST_LINE.
with_must_line() {
  sed "s/^MUST_LINE\$/$1/" "$2"
}

# Releases the program on standard input, in a new project that adds the folder $1 by the name $2.
release_program() (
  rm -rf "$scratch/program"
  mkdir "$scratch/program"
  cd "$scratch/program"
  cleanly new . tool empty
  cat > src/main.stet
  cleanly add "$1" "$2"
  cleanly release
)

# Runs the program that was released last, which has to print what's on standard input.
expect_output() {
  "$scratch/program/out/main" < /dev/null > "$scratch/output"
  diff - "$scratch/output"
}
