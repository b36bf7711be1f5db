import system { FakeLog, FakeStdout }

test "the demo shares layouts, adds up a field and switches a record" {
  var stdout = FakeStdout.new()
  code = with Console = edit stdout, Log = FakeLog.new() { main() }
  expect code == 0
  expect stdout.out.utf8_lossy().lines() == [
    "layout 3: method=GET path=/ bytes=512",
    "layout 3: method=GET path=/about bytes=2048",
    "layout 65538: user=ann event=sign_in",
    "layout 131076: method=POST path=/orders user=ann bytes=96",
    "",
    "2656 bytes were sent.",
    "",
    "Without its user, the last request has the same layout as the others:",
    "layout 3: method=POST path=/orders bytes=96",
    "",
    "A record whose keys keep changing gets a private table:",
    "private: user=ann event=sign_in page_6=open",
  ]
}
