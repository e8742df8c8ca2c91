// Tells the lines of a block that include a fragment from those that are code.
import unicode
import ./blocks { Piece }
import ./fences
import ./markers { parse_name }

pub fn parse_piece(line: Str) -> Piece {
  rest = line.trim_start_chars(fences.spaces)
  indent = line[..line.size - rest.size]
  if parse_name(rest.trim_start_chars("@").trim_end()) is not some(name) { return :code(line) }

  // An @ in front says that the line is code which only looks like an include.
  if rest.starts_with("@") { :code("{indent}{rest[1..]}") } else { :include(indent, name) }
}

// Returns the names that a line of code would include but for one missing bracket, or for white
// space that isn't ASCII at its ends, or both.
pub fn nearly_included(code: Str) -> List<Text> {
  (_, rest) = unicode.split_prefix_where(code, char => char is ' ' | '\t' or is_odd_space(char))

  // Code that reads as an include had an @ in front.
  if not rest.starts_with("<") or parse_piece(code) is :include(_, _) { return [] }

  (text, _) =
    unicode.split_suffix_where(rest, char => char is ' ' | '\t' | '\u{c}' or is_odd_space(char))
  ["{text}", "<{text}", "{text}>"].filter_map(mended => parse_name(mended))
}

fn is_odd_space(char: Char) -> Bool { char.is_space() and char.utf8_size() > 1 }
