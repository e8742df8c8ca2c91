// Helpers that read one chapter, which is given as its lines and is named 1.md.
import ./blocks { Block, Piece }
import ./manuscript
import ./samples { mistakes_in }

pub fn blocks_in(lines: [Str]) -> List<Block> { manuscript.read(1, "1.md", lines.join("\n")) }

pub fn pieces_in(lines: [Str]) -> List<Piece> { blocks_in(lines).flat_map(block => block.pieces) }

pub fn mistakes_among(lines: [Str]) -> List<Text> { mistakes_in([lines.join("\n")]) }

pub fn holds_fence(opener: Int, inner: Int) -> Text {
  "1.md:{opener}: this fragment holds an opening fence on line {inner}, "
    + "so close the block or lengthen its fence"
}
