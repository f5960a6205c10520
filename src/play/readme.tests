import server/scenarios
import /src/main { transcript, with_game }
import ./screen { after }

const readme: Str = embed "../../README.md"

test "the morning in README.md runs as shown" with scenarios {
  (arguments, _) = after(readme, "Run `tmp/main ").cut('`')
  (shown, _) = after(readme, "```text\n").cut_text("```")
  var typed = "", printed = ""
  for line in shown.lines() {
    if line.strip_prefix("> ") is some(command) {
      typed.add("{command}\n")
    } else {
      printed.add("{line}\n")
    }
  }

  with_game(() => {
    expect printed.starts_with("=== Morning 1 of ")
    expect transcript(typed, arguments).ends_with(printed)
  })
}
