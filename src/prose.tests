// Each line is decided by just one kind of stray marker, or by none.
test stray_in {
  "Add ```c extend <<a>>"                        => :late_fence
  "Add ~~~c extend <<a>>"                        => :late_fence
  "Add ```c extend <<operator \"<<\">>"          => :late_fence
  "``` ``` ```c extend <<a>>"                    => :late_fence
  "``` ```c extend <<a>>"                        => :spoiled_fence
  "```c extend <<a>>```"                         => :spoiled_fence
  "Add ``this``, and extend <<a>>"               => :after_marks
  "Add ```c <<b>> extend <<a>>"                  => :after_marks
  "Add ``this``, and extend <<operator \"<<\">>" => none
  "Add `this`, and extend <<a>>"                 => none
}
