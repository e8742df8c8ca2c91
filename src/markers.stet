// Reads a marker, such as `extend <<main loop>>`, and tells when a fence was meant to have one.
import ./blocks { Action }
import ./fences
import ./quotes

pub const marker_help = "expected file, define, extend, replace or delete, and then one <<name>>"

// `front` is all the text that comes before the action.
pub data Marker { front: Str, action: Action, name: Text }

// Reads the action and the name that the text ends with, whatever comes before them.
pub fn at_end(text: Str) -> Marker? {
  (before_last, some(_)) = text.cut_last_text("<<") else return none
  before_name = before_last.trim_suffix("<")  // A name may begin with a < of its own.
  name = try parse_name(text[before_name.size..])
  for action in Action.all {
    if before_name.trim_end().strip_suffix(action.name) is some(front) {
      return Marker { front, action, name }
    }
  }

  none
}

// Reads a fence's info, such as "c extend <<main loop>>". Words before the action are left for
// the typesetter, and only a caption among them may have a << of its own.
pub fn in_info(info: Str) -> Marker? {
  marker = try at_end(info)
  var rest = marker.front
  while rest.cut_text("<<") is (before, some(after)) {
    is_in_caption = before.count("\"") % 2 == 1
    if not is_in_caption { return none }
    rest = try after.cut('"').1
  }

  is_in_longer_word = rest.bytes.last() is some(byte) and not byte.is_space()
  if is_in_longer_word { none } else { marker }
}

// Takes the marker, and the spaces around it, off the end of a fragment's opening fence.
pub fn without_marker(fence: Str) -> Str {
  marker = at_end(fence.trim_end()) else panic("a fragment's fence ends with its marker")
  marker.front.trim_end()
}

pub fn parse_name(text: Str) -> Text? {
  name = (try (try text.strip_prefix("<<")).strip_suffix(">>")).trim()
  if name.is_empty() or has_brackets(name) or name.has_controls() { return none }

  name
}

// The line may be in a block quote.
pub fn opens_marked_block(line: Str) -> Bool {
  fences.intended(quotes.unquote(line).1) is some(fence) and is_marked(fence.info)
}

// Says whether an opening fence is meant to begin a fragment. Part of a marker counts too, so that
// a typing slip is reported and doesn't hide the block.
pub fn is_marked(info: Str) -> Bool { has_brackets(info) or names_action(info) }

pub fn has_brackets(text: Str) -> Bool { text.contains("<<") or text.contains(">>") }

fn names_action(info: Str) -> Bool {
  without_quoted(info, '"').split_in(fences.spaces).any(word => Action.from_name(word) is not none)
}

// These go around a caption and around inline code.
pub type Quote = u8 where it is '"' | '`'

// Empties each pair of quotes. The quotes stay, so that the words beside them don't change.
pub fn without_quoted(text: Str, quote: Quote) -> Text {
  var kept = "", rest = text
  while rest.cut(quote) is (before, some(inside)) and inside.cut(quote) is (_, some(after)) {
    kept.add("{before}{Char(quote)}{Char(quote)}")
    rest = after
  }

  kept + rest
}
