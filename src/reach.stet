// Finds the files that a block could change, so that no others need to be assembled after it.
import ./blocks { Block }

// For each name, the paths of the files that lead to it by includes from anywhere in the book, in
// the order of those paths.
pub type Reach = Map<Text, Set<Text>>

pub spec fn reaches(reach: Reach, path: Text, name: Text) -> Bool {
  reach.get(name) is some(paths) and paths.has(path)
}

// A file reaches its own name, and all that's included by a name that it reaches.
pub spec fn is_complete(reach: Reach, blocks: [Block]) -> Bool {
  opaque

  every block in blocks {
    (block.action is not :file or reaches(reach, block.name, block.name)) and every path: Text {
      if reaches(reach, path, block.name) {
        every piece in block.pieces {
          if piece is :include(_, name) { reaches(reach, path, name) }
        }
      }
    }
  }
}

pub fn of(blocks: [Block]) -> Reach {
  claim is_complete(result, blocks)

  includes = includes_in(blocks)
  paths = file_paths(blocks)
  var reach = Reach()
  for at, path in paths {
    invariant every done in paths[..at] { reaches(reach, done, done) }
    invariant follows_includes(reach, includes)

    add_file(edit reach, path, reached_from(path, includes))
  }

  reach
}

spec fn follows_includes(reach: Reach, includes: Includes) -> Bool {
  every path: Text {
    every outer: Text {
      every inner: Text {
        if reaches(reach, path, outer) and has_include(includes, outer, inner) {
          reaches(reach, path, inner)
        }
      }
    }
  }
}

fn file_paths(blocks: [Block]) -> List<Text> {
  claim every block in blocks { block.action is not :file or result.has(block.name) }

  var paths = Set<Text>()
  for at, block in blocks {
    invariant every done in blocks[..at] { done.action is not :file or paths.has(done.name) }

    if block.action is :file { paths.add(block.name) }
  }

  paths.keys().sorted()
}

fn add_file(edit reach: Reach, path: Text, names: Set<Text>) {
  claim every file: Text {
    every name: Text {
      reaches(reach, file, name)
        == (reaches(old reach, file, name) or (file == path and names.has(name)))
    }
  }

  for name in names {
    invariant every file: Text {
      every other: Text {
        reaches(reach, file, other)
          == (reaches(old reach, file, other)
            or (file == path and names.has(other) and not _rest.has(other)))
      }
    }

    reach.get_or_insert(name, Set()).add(path)
  }
}

// The names that any of each fragment's blocks include.
type Includes = Map<Text, Set<Text>>

spec fn has_include(includes: Includes, outer: Text, inner: Text) -> Bool {
  includes.get(outer) is some(names) and names.has(inner)
}

fn includes_in(blocks: [Block]) -> Includes {
  claim every block in blocks {
    every piece in block.pieces {
      if piece is :include(_, name) { has_include(result, block.name, name) }
    }
  }

  var includes = Includes()
  for block in blocks {
    for piece in block.pieces {
      if piece is :include(_, name) { includes.get_or_insert(block.name, Set()).add(name) }
    }
  }

  includes
}

fn reached_from(path: Text, includes: Includes) -> Set<Text> {
  claim result.has(path)
  claim every outer: Text {
    every inner: Text {
      if result.has(outer) and has_include(includes, outer, inner) { result.has(inner) }
    }
  }

  var reached = Set<Text>(), waiting: List<Text> = [path]
  while waiting.pop() is some(name) {
    invariant reached.has(path) or waiting.has(path)
    invariant every outer: Text {
      every inner: Text {
        if reached.has(outer) and has_include(includes, outer, inner) {
          reached.has(inner) or waiting.has(inner)
        }
      }
    }

    if reached.has(name) { continue }
    if includes.get(name) is some(names) { waiting.append(names.keys()) }
    reached.add(name)
  }

  reached
}
