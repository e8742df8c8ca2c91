// Where in a chapter a test may put a block.

// A block's first line begins with `first`, and its others with `rest`. Both end at `column`.
pub table Placement | first: Str | rest: Str | column: Size {
  margin            | ""         | ""        | 0
  spaced            | "  "       | "  "      | 2
  continued         | "   "      | "   "     | 3
  indented          | "    "     | "    "    | 4
  bulleted          | "- "       | "  "      | 2
  numbered          | "1. "      | "   "     | 3
  tabbed            | "10. "     | "\t"      | 4
  nested            | "- *\t"    | "    "    | 4
  quoted            | "> "       | "> "      | 2
  list_in_quote     | "> - "     | ">   "    | 4
  quote_in_list     | "- > "     | "  > "    | 4
  quoted_twice      | "> 1. >"   | ">    >"  | 6
}

pub fn Placement.is_quoted(self) -> Bool { @first.has('>') }

// From such a place, a fence can close a block that's in any other of them.
pub fn Placement.is_shallow(self) -> Bool { not @is_quoted() and @column <= 3 }

pub type Unquoted = Placement where not it.is_quoted()
pub type Shallow = Placement where it.is_shallow()

pub fn shallow_placements() -> List<Placement> { Placement.all.filter(place => place.is_shallow()) }
