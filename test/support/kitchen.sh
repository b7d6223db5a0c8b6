# What the scripts about libraries share. It makes a library called kitchen, which imports the
# package, and leaves the caller in its folder. Read it in with `.`, from the package's folder.
. test/support/importer.sh

kitchen=$scratch/kitchen

# Writes the library, from its `must` line, if it has one, and the code on standard input.
write_library() {
  echo "A library that says '$1':"
  printf '%s\n\n' 'pub module' 'import local/allot' "$1" > kitchen.stet
  cat >> kitchen.stet
}

# Adds `drawing_order` to the library. It returns the positions of some items of type $2, in the
# order that they're drawn when each `item` has the key $3. $1 is `pub` or `export`. It isn't a
# generic function, since stet would check that with Int keys.
add_drawing_order() {
  cat >> kitchen.stet <<END

$1 fn drawing_order(items: [$2]) -> List<Size> fails allot.Problem {
  supplies = items.map(_ => allot.Supply { quantity: 1, arrives: 0 })
  demand = allot.Demand { quantity: items.size, time: 0 }
  order = allot.order_by(items, item => $3)
  allot.zip(supplies, [demand], order).portions.map(portion => portion.supply)
}
END
}

publish_library() {
  rm -rf "$scratch/site"
  cleanly publish "$scratch/site" kitchen 1.0.0
}

mkdir "$kitchen"
cd "$kitchen"
cleanly new . package empty --name kitchen
cleanly add "$package" local/allot
