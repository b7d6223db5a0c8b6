# What the scripts about libraries share. It makes a library called kitchen, which imports the
# package, and leaves the caller in its folder. Read it in with `.`, from the package's folder.
. test/support/importer.sh

kitchen=$scratch/kitchen

# Writes the library, from its `must` line, if it has one, and the code on standard input.
write_library() {
  echo "A library that says '$1':"
  printf '%s\n\n' 'pub module' 'import local/allot' "$1" > kitchen.stet
  cat >> kitchen.stet
}

publish_library() {
  rm -rf "$scratch/site"
  cleanly publish "$scratch/site" kitchen 1.0.0
}

mkdir "$kitchen"
cd "$kitchen"
cleanly new . package empty --name kitchen
cleanly add "$package" local/allot
