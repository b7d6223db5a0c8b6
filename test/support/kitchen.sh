# What the scripts about libraries share. It makes a library called kitchen, which imports the
# package, and leaves the caller in its folder. Read it in with `.`, from the package's folder.
set -eu

package=$PWD
scratch=$(mktemp -d)
trap 'rm -rf "$scratch"' EXIT

# Runs stet, which has to pass and also print no error. It can do one without the other.
cleanly() {
  echo "stet $*"
  if ! stet "$@" > "$scratch/log" 2>&1 || grep -q 'error:\|NOT READY' "$scratch/log"; then
    cat "$scratch/log"
    exit 1
  fi
}

# Writes the library, from its `must` line, if it has one, and the code on standard input.
write_library() {
  echo "A library that says '$1':"
  printf '%s\n\n' 'pub module' 'import local/allot' "$1" > kitchen.stet
  cat >> kitchen.stet
}

publish_library() {
  rm -rf "$scratch/site"
  cleanly publish "$scratch/site" kitchen 1.0.0
}

# Adds the library to the program on standard input, releases that, and compares what it prints.
expect_program() (
  rm -rf "$scratch/program"
  mkdir "$scratch/program"
  cd "$scratch/program"
  cleanly new . tool empty
  rm -f src/main.tests
  cat > src/main.stet
  cleanly add "$scratch/kitchen" local/kitchen
  cleanly release
  printf '%s\n' "$@" > "$scratch/expected"
  out/main | diff "$scratch/expected" -
)

mkdir "$scratch/kitchen"
cd "$scratch/kitchen"
cleanly new . package empty --name kitchen
cleanly add "$package" local/allot
