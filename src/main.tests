// These tests run the real main on a simulated machine.
import server/scenarios { CommandResult, run_command, write_file }

const one = """
  # Hello
  ```python file <<src/main.py>>
  def main():
    <<body>>
  ```
  ```python define <<body>>
  greet()
  ```
  """

const two = """
  # Goodbye
  ```python extend <<body>>
  leave()
  ```
  """

fn with_book(scene: fn()) {
  scenarios.run(main, autostart: false, files: [("one.md", one), ("two.md", two)], scene)
}

test "check is silent about a sound book" with scenarios {
  with_book(() => {
    expect run_command("check one.md two.md") == CommandResult {}
  })
}

test "every chapter's mistakes are reported" with scenarios {
  with_book(() => {
    write_file("a.md", "```\n")
    write_file("b.md", "\n<!--\n")
    expect run_command("check a.md one.md b.md") == CommandResult {
      exit_code: 1,
      stderr: "a.md:1: this code block is never closed\nb.md:2: this comment is never closed\n",
    }
  })
}

test "a wrong command line or an unreadable chapter exits with 2" with scenarios {
  with_book(() => {
    expect run_command("check x.md")
      == CommandResult { exit_code: 2, stderr: "listings: \"x.md\": no such file or folder\n" }
    write_file("bytes.md", [0xff])
    expect run_command("check bytes.md").exit_code == 2
    expect run_command("check").exit_code == 2
  })
}
