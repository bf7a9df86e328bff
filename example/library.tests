import system { FakeStdout }
import /src/helpers { readme_shows }

const source: Str = embed "library.stet"

test "README.md shows the library's example, and what it prints" with Console = FakeStdout.new() {
  expect main() == 0
  expect readme_shows(source)
  expect readme_shows(Console.out.utf8_lossy())
}
