// Checks that the first run in README.md goes as it's shown.
import server/scenarios
import ./command { printed, run_file }

const readme: Str = embed "../README.md"
const small: Str = embed "../examples/small.txt"

test "the README shows the small family, and what each command prints for it" with scenarios {
  expect readme.contains("```\n{small}```")
  sessions = readme.split_text("\n$ out/centuries examples/small.txt ").list()[1..]
  expect sessions.size == 4
  for session in sessions {
    (arguments, some(output)) = session.cut_text("```").0.cut('\n') else panic("it has no output")
    expect run_file(small, arguments) == printed(output.trim_end())
  }
}
