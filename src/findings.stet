// What the author is told about the manuscript.

// A mistake or a warning, and the line that it's about.
pub data Finding { source: Text, line: Size, message: Text }

pub fn Finding.text(self) -> Text { "{@source}:{@line}: {@message}" }

pub data Mistakes { findings: List<Finding> }
