import system { FakeLog, FakeStdout }

test "the demo tells its story" {
  var stdout = FakeStdout.new()
  code = with Console = edit stdout, Log = FakeLog.new() { main() }
  expect code == 0
  expect stdout.out.utf8_lossy() == """
    At first
      green onion: 120 g of scallion, by its alias
      onion: do you mean scallion or spring onion?
      leek: not in the pantry
    The two onions are the same thing
      spring onion: 200 g of green onion, by its alias
      onion: 200 g of green onion, by its nickname
    Coriander's seeds and leaves are not
      cilantro: 50 g of cilantro, by its key
      dhania: do you mean coriander or cilantro?
    A real onion arrives, and the cilantro runs out
      onion: 300 g of onion, by its key
      cilantro: not in the pantry
      dhania: 20 g of coriander, by its nickname
    Refused: the name "scallion" already belongs to "green onion"

    """
}
