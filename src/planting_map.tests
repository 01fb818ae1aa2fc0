import ./samples { block, variety }

test "the grid and the list show each kind of spot" {
  var site = block([6, 2], 2, [variety("Gala", 0, [1]), variety("Golden Delicious", 0, [0])])
  site.spots[0].existing = 0
  made = Plan(site, [none, some(1), some(0), some(0), none, none, some(1), some(1)])
  expect text(made) == """
    Row  1       5
    1    g D*G G!. .
    2    D!D!

    G  Gala
    D  Golden Delicious

    Capitals are new trees, and small letters are existing ones.
    * single pollen tree   ! not covered   . empty spot

    Row  Spots  Trees
    1    1      keep 1 Gala
         2      plant 1 Golden Delicious *
         3-4    plant 2 Gala
         5-6    leave empty
    2    1-2    plant 2 Golden Delicious

    """
}

test "a long row continues in a second panel" {
  site = block([3, 46], 2, [variety("Gala", 0, [])])
  expect text(Plan(site, List.filled(49, none)))
    .contains("\n\nRow  41      45\n2    . . . . . .\n\n")
}

test "no two varieties share a symbol" {
  name = each("Gala", "ふじ", "Åkerö 2")
  symbols = symbols_for(List.filled(each(1, 26, 27, 676, 677), variety(name, 0, [])))
  expect Set.of(symbols).size == symbols.size
  expect symbols.all(symbol => symbol.size == symbols[0].size and symbol != symbol.lower_ascii())
}
