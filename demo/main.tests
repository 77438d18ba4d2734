import system { FakeLog, FakeStdout }

test "the demo suggests, accepts, dismisses, deletes and undoes" {
  var stdout = FakeStdout.new()
  code = with Console = edit stdout, Log = FakeLog.new() { main() }
  expect code == 0
  expect stdout.out.utf8_lossy().lines() == [
    "type      Hi @ada  -> @Ada Lovelace, @Ada Yonath",
    "type      Hi @ada l  -> @Ada Lovelace",
    "tab       Hi [@Ada Lovelace]",
    "type      Hi [@Ada Lovelace], mail cb@ada.org",
    "type      Hi [@Ada Lovelace], mail cb@ada.org @a  -> @Ada Lovelace, @Ada Yonath",
    "escape    Hi [@Ada Lovelace], mail cb@ada.org @a",
    "type      Hi [@Ada Lovelace], mail cb@ada.org @ada",
    "type      Hi [@Ada Lovelace], mail cb@ada.org @ada on #e  -> #engines",
    "tab       Hi [@Ada Lovelace], mail cb@ada.org @ada on [#engines]",
    "backspace Hi [@Ada Lovelace], mail cb@ada.org @ada on ",
    "undo      Hi [@Ada Lovelace], mail cb@ada.org @ada on [#engines]",
    "undo      Hi [@Ada Lovelace], mail cb@ada.org @ada on #e  -> #engines",
    "undo      Hi [@Ada Lovelace], mail cb@ada.org @ada on ",
    "undo      Hi [@Ada Lovelace], mail cb@ada.org @ada ",
    "undo      Hi [@Ada Lovelace], mail cb@ada.org ",
    "redo      Hi [@Ada Lovelace], mail cb@ada.org @ada ",
    "The comment refers to [person(1)].",
  ]
}
