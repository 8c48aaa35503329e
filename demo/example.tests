import system { FakeLog, FakeStdout }

const readme: [u8] = embed "../README.md"
const example: [u8] = embed "example.stet"

test "README.md shows this program, and what it prints" {
  var stdout = FakeStdout.new()
  code = with Console = edit stdout, Log = FakeLog.new() { main() }
  expect code == 0

  // A user imports the package by another name.
  source = example.cut_bytes("import spans").1 else panic("the example imports the package")
  printed = stdout.out.utf8_lossy().lines().map(line => "    {line}\n").join("")
  expect readme.contains(concat(["import local/spans", source, "```\nIt prints:\n\n{printed}\n"]))
}
