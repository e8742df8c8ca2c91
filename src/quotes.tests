import ./markup { blocks_in, mistakes_among }

test "a marked fence in a block quote is reported, even if the quote is in a list" {
  prefix = each("> ", ">", " > > ", "> - ", "- > ", "> 1. > ")
  info = each("c extend <<a>>", "c extend a")
  expect mistakes_among(["", "{prefix}```{info}"])
    == ["1.md:2: a fragment can't be inside a block quote"]
}

test "a slip in a quoted comment, or one that's shown as quoted code, isn't reported" {
  expect blocks_in(["> <!--", "> ```extend a", "> ```", "> -->"]).is_empty()
  expect blocks_in(["> ````", "> ```extend a", "> ```", "> > ~~~extend a", "> ````"]).is_empty()
  expect blocks_in(["> ```", ">     ```", "> ```extend a", "> - > ```file <<a>>"]).is_empty()
}

test "double brackets are reported even in a quoted comment or quoted code" {
  expect mistakes_among([each("> <!--", "> ````"), "> ```extend <<a>>"])
    == ["1.md:2: a fragment can't be inside a block quote"]
}

test "a quoted block or comment hides no slip after its own end or its quote's" {
  (opener, ending) = each(
    (">```sh", ">    ```"),
    ("> ```sh", ""),
    ("> > ```sh", ">"),
    ("> <!--", "> -->"),
    ("> <!--", ""),
    ("> <!-- a note -->", ">"),
  )
  expect mistakes_among([opener, ending, "> ```extend a"])
    == ["1.md:3: a fragment can't be inside a block quote"]
}

test "a quoted comment can both hide a slip and have a second opener" {
  expect blocks_in(["> <!--", "> ```extend a", "> ```", "> <!-- note -->"]).is_empty()
}
