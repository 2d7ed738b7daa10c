// What the server learns from earlier starts, and sends ahead.
import server/scenarios { close, power_loss, start }
import ./helpers/machine { frames, hello, send, teach, visit }
import ./helpers/server { lettered, restart, with_server }
import ./helpers/timing { join }

with scenarios

test "what an earlier start read is sent ahead, even after a power failure" {
  with_server("--window 2", () => {
    teach([6, 2, 7, 4])
    power_loss()
    start([])

    hello("pc1", "monday")
    expect send("pc1", "START\n") == frames("prediction", [6, 2])
    expect send("pc1", "GOT 2\nNEED 5\n") == frames("demand", [5]) + frames("prediction", [7])
    expect send("pc1", "GOT 4\n") == frames("prediction", [4]) + frames("fill", [0])
  })
}

test "the predictions follow the machine, and skip what it has written" {
  with_server("--window 2", () => {
    teach([0, 1, 2, 3, 4, 5, 6, 7])
    hello("pc1", "monday")
    expect send("pc1", "WROTE 5 1\n") == "SAVED 1\n"
    expect send("pc1", "START\nNEED 4\n") == frames("demand", [4]) + frames("prediction", [6])

    close("pc1")
    hello("pc1", "monday")
    expect send("pc1", "HAVE 4 1\nSTART\n") == frames("prediction", [6, 7])
  })
}

test "a read that didn't have to wait teaches as much as one that did" {
  with_server("--window 2", () => {
    hello("pc1", "monday")
    expect send("pc1", "START\n") == frames("fill", [0, 1])
    expect send("pc1", "USED 1\nUSED 0\nUSED 1\n") == ""
    hello("pc2", "monday")
    expect send("pc2", "START\n") == frames("prediction", [1, 0])
  })
}

test "the habits of one image aren't used for another" {
  with_server("--window 2", () => {
    teach([6, 7])
    restart("--window 2", "aaabbbccc")
    hello("pc1", "monday")
    expect send("pc1", "START\n") == frames("fill", [0, 1])
  })
}

test "predictions look 128 blocks ahead" {
  with_server("--window 200", lettered(200, 1), block_size: 1, () => {
    teach(List.filled_by(200, i => 199 - i))
    var pc1 = join("pc1", "a", "START\n")
    expect pc1.hear_many(200).map(heard => heard.message)
      == List.filled_by(128, i => "{199 - i} prediction") + List.filled_by(72, i => "{i} fill")
  })
}

// This is a known weakness of the learning, which NOTES.md describes.
test "beside three old followers, two new ones that alternate keep pushing each other out" {
  with_server("--window 8", () => {
    for block in [1, 1, 2, 2, 3, 3, 4, 5, 4, 5, 4, 5, 4, 5, 4, 5] { teach([block]) }
    expect visit("pc1", "a", "START\n")
      == frames("prediction", [3, 2, 1, 5]) + frames("fill", [0, 4, 6, 7])
  })
}
