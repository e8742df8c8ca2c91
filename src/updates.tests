import ./samples { block, book_of }

test "only files that differ are updated, and deletions come first" {
  whole = book_of([
    block("file <<same>>", "x") + block("file <<grows>>", "x") + block("file <<lib>>", "x"),
    block("replace <<same>>", "x")
      + block("extend <<grows>>", "y")
      + block("delete <<lib>>")
      + block("file <<lib/empty>>"),
  ])
  updates = between(programs.assemble(whole, 1), programs.assemble(whole, 2), 2)
  expect updates.keys() == ["lib", "grows", "lib/empty"]
  expect updates["lib"] == :delete and updates["lib/empty"] == :create([])
  expect updates["grows"] is :change([change]) and change.added == ["y"]
}
