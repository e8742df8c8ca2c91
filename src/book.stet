// A whole book's blocks, whose names have been checked against one another.
import ./blocks { Block, Piece }
import ./findings { Finding, Mistakes }
import ./includes
import ./reach { Reach }

pub type Book {
  pub readonly texts: List<Text>,  // This has each chapter's manuscript.
  pub readonly blocks: List<Block>,
  pub readonly reach: Reach,
}
  claim reach.is_complete(@reach, @blocks)

// The blocks are in reading order.
pub fn Book.new(take texts: List<Text>, take blocks: List<Block>) -> Book {
  var ever_defined = Set<Text>()
  for block in blocks {
    if block.action is :file | :define { ever_defined.add(block.name) }
  }

  var defined = Map<Text, read Block>(), findings = List<Finding>()
  for block in blocks {
    if misuse(block, defined.get(block.name)) is some(message) {
      findings.push(block.finding(message))
    } else {
      match block.action {
        :file | :define => defined[block.name] = block
        :delete => defined.swap_remove(block.name)
        :extend | :replace => {}
      }
    }

    for index, piece in block.pieces {
      if wrong_include(piece, ever_defined) is some(message) {
        findings.push(block.finding_at(index, message))
      }
    }
  }

  if not findings.is_empty() { fail Mistakes { findings } }
  Book { texts, reach: reach.of(blocks), blocks }
}

// Returns the sorted paths of the files that may hold this fragment at some point in the book.
pub fn Book.files_reaching(self, name: Text) -> List<Text> {
  claim every path: Text { result.has(path) == reach.reaches(@reach, path, name) }

  (@reach.get(name) else return []).keys()
}

// Says what's wrong with a block, given the one that defined its name, if that's still defined.
fn misuse(block: Block, definition: read Block?) -> Text? {
  name = "<<{block.name}>>"
  if block.action is :file | :define {
    if definition is some(first) {
      return "{name} is already defined at {first.source}:{first.line}, so extend or replace it"
    }

    if block.action is :file and not is_inside_program(block.name) {
      return "{name} has to be a path inside the program, such as <<src/main.c>>"
    }

    return none
  }

  first =
    definition else return "can't {block.action.name} {name}, which isn't defined at this point"
  if block.action is :delete {
    if first.action is not :file {
      return "{name} isn't a file. To empty a fragment, replace it with an empty block"
    }

    if block.pieces.any(piece => piece != :code("")) { return "a delete block has to be empty" }
  }

  none
}

// Says what's wrong with a line that's meant to include a fragment.
fn wrong_include(piece: Piece, ever_defined: Set<Text>) -> Text? {
  match piece {
    :include(_, name) => if ever_defined.has(name) { none } else { "no chapter defines <<{name}>>" }
    :code(code) => {
      names = includes.nearly_included(code)
      name = try names.first_where(name => ever_defined.has(name))
      "this line nearly includes <<{name}>>, "
        + "so give it two brackets on each side and only ordinary spaces"
    }
  }
}

// A backslash is refused because it would separate folders on some readers' machines.
fn is_inside_program(path: Str) -> Bool {
  not path.has('\\') and path.split('/').all(part => part is not "" | "." | "..")
}
