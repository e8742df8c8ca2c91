import ./samples { block, mistakes_in }

test "a fragment may be included before it's defined, but has to be defined somewhere" {
  expect mistakes_in([block("file <<a>>", "<<later>>|<<never>>"), block("define <<later>>")])
    == ["1.md:3: no chapter defines <<never>>"]
}

test "a name is defined once" {
  expect mistakes_in([block("define <<a>>"), block("{each("define", "file")} <<a>>")])
    == ["2.md:1: <<a>> is already defined at 1.md:1, so extend or replace it"]
}

test "only what has been defined can be changed" {
  action = each("extend", "replace", "delete")
  expect mistakes_in([block("{action} <<a>>"), block("file <<a>>")])
    == ["1.md:1: can't {action} <<a>>, which isn't defined at this point"]
  expect mistakes_in([block("file <<a>>") + block("delete <<a>>"), block("{action} <<a>>")])
    == ["2.md:1: can't {action} <<a>>, which isn't defined at this point"]
}

test "a deleted file can be made again" {
  expect mistakes_in([block("file <<a>>"), block("delete <<a>>"), block("file <<a>>")]) == []
}

test "delete is for files, and takes no code" {
  expect mistakes_in([block("define <<a>>"), block("delete <<a>>")])
    == ["2.md:1: <<a>> isn't a file. To empty a fragment, replace it with an empty block"]
  expect mistakes_in([block("file <<a>>"), block("delete <<a>>", "x")])
    == ["2.md:1: a delete block has to be empty"]
}

test "a file can't be outside the program" {
  path = each("/etc/passwd", "../a", "a/../../b", "./a", "a//b", "a/", "..\\a")
  expect mistakes_in([block("file <<{path}>>")])
    == ["1.md:1: <<{path}>> has to be a path inside the program, such as <<src/main.c>>"]
}
