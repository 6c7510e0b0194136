import system { FakeLog, FakeStdout }

test "the page loads with one spinner, and refreshes with none" {
  var stdout = FakeStdout.new()
  code = with Console = edit stdout, Log = FakeLog.new() { main() }
  expect code == 0
  expect stdout.out.utf8_lossy().lines() == [
    "  time  page         article      extras       comments     weather",
    "   0ms  0%           placeholder  placeholder  -            -",
    "  90ms  12%          placeholder  placeholder  -            -",
    " 150ms  25%          placeholder  placeholder  -            -",
    " 200ms  25%          spinner 16%  placeholder  -            -",
    " 300ms  62%          spinner 66%  placeholder  -            -",
    " 450ms  87%          spinner 99%  placeholder  -            -",
    " 700ms  87%          content      content      content      failure",
    "2000ms  0%           content      content      old_content  placeholder",
    "2080ms  50%          content      content      old_content  placeholder",
    "2250ms  100%         content      content      content      content",
  ]
}
