// Runs the examples in README.md.
import server/scenarios { CommandResult, run_command, write_file }
import ./main { with_log }

const readme: [u8] = embed "../README.md"
const example: [u8] = embed "../example/harbor.log"

// An example is an indented block that has a command and then all that it prints.
test "README.md's examples run as shown" with scenarios {
  text = readme.utf8() else panic("README.md is text")
  examples = text.split_text("\n    $ tmp/main ").list()[1..]
  expect examples.size == 2

  with_log([], () => {
    write_file("example/harbor.log", example)
    for rest in examples {
      lines = rest.lines()[1..]
      end = lines.find_where(line => not line.is_empty() and not line.starts_with("    "))
        else panic("a paragraph follows each example")
      stdout = lines[..end].map(line => line.trim_prefix("    ")).join("\n")
      expect run_command(rest.lines()[0]) == CommandResult { stdout }
    }
  })
}
