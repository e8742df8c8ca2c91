// A marked code block, as it was read from a chapter.
import ./findings { Finding }

pub type Action = file | define | extend | replace | delete

// One line of a block.
pub type Piece = code(Text) | include(indent: Text, name: Text)

// A code block whose fence has a marker, such as `extend <<main loop>>`.
pub data Block {
  chapter: Size,  // Chapters are counted from 1.
  source: Text,   // This is the name of the chapter's file.
  line: Size,     // This is the line of the opening fence, counted from 1.
  action: Action,
  name: Text,
  pieces: List<Piece>,
}

// Returns the manuscript line that the piece with this index was read from.
pub fn Block.line_of(self, index: Size) -> Size { @line + 1 + index }

pub fn Block.finding(self, take message: Text) -> Finding {
  Finding { source: @source, line: @line, message }
}

pub fn Block.finding_at(self, index: Size, take message: Text) -> Finding {
  Finding { source: @source, line: @line_of(index), message }
}
