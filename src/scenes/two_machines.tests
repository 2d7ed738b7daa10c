// All of the rules together, against two clients that check whatever the server tells them.
import server/scenarios { close, power_loss, start, wait, write_bytes }
import ./helpers/machine { PcNumber, frames, hello, send, teach, visit }
import ./helpers/reporter { whole_report }
import ./helpers/server { short_image, with_server }

with scenarios

type ImageBlock = Int where 0 <= it < 8
type WipesAgo = Int where 1 <= it <= 3

// In a reconnection, the blocks that the machine hadn't confirmed are lost. A late HELLO was sent
// before a wipe, and held up on the network. A false start is a connection that reads a block and
// ends before START. With `need`, a machine asks for a block whether or not it has it.
type Action =
  | read(PcNumber, ImageBlock)
  | need(PcNumber, ImageBlock)
  | overwrite(PcNumber, ImageBlock)
  | confirm(PcNumber)
  | reconnect(PcNumber)
  | false_start(PcNumber, ImageBlock)
  | wipe(PcNumber)
  | late_hello(PcNumber, WipesAgo)
  | power_cut

type Actions = List<Action> where it.size <= 16

// A client that knows only README.md and NOTES.md, and checks all that the server tells it.
type Client {
  name: Text,
  wipes: Int = 0,
  present: Set<Int> = Set(),  // The blocks that it has confirmed, or has written.
  written: Set<Int> = Set(),
  first_reads: Map<Int, Bool> = Map(),  // Whether each was a wait.
  predicted: Set<Int> = Set(),          // The blocks that were predicted before they were read.
  received: Received = Received {},
}

// What a client knows of its latest connection.
type Received { blocks: List<Int> = [], confirmed: Int = 0, is_told_complete: Bool = false }

fn Client.lacks(self, block: Int) -> Bool {
  not @present.has(block) and not @received.blocks.has(block)
}

fn Client.lacking(self) -> Int {
  List.filled_by(8, block => block).count(block => @lacks(block))
}

fn Client.missing(self) -> Int { @lacking() + @received.blocks.size - @received.confirmed }

// Sends the lines, and returns all that the server says until it has saved them.
fn Client.say(edit self, lines: Str) -> Text {
  var reply = send(@name, lines)
  wait(500ms)
  reply.add(write_bytes(@name, "", 10ms).bytes().utf8_lossy())
  for line in reply.lines() {
    if line == "COMPLETE" { @received.is_told_complete = true }
    ["BLOCK", number, reason, _] = line.words().list() else continue
    block = number.to_int() else panic("a block has a number")
    expect @lacks(block)
    expect reply.contains(frames(reason, [block], short_image))
    expect (reason == "demand") == (lines == "NEED {block}\n")
    @received.blocks.push(block)
    if reason == "prediction" and not @first_reads.has(block) { @predicted.add(block) }
  }

  // The background only stops at the end of the image or of the window.
  expect @lacking() == 0 or @received.blocks.size - @received.confirmed >= 2
  expect @received.is_told_complete == (@missing() == 0)
  reply
}

// It doesn't mention its writes again, since the server has confirmed them.
fn Client.connect(edit self) {
  @received = Received {}
  hello(@name, "wipe-{@wipes}")
  held = @present.filter(block => not @written.has(block))
  _ = @say(held.map(block => "HAVE {block} 1\n").join("") + "START\n")
}

fn Client.note_read(edit self, block: Int, is_wait: Bool) {
  if not @written.has(block) and not @first_reads.has(block) { @first_reads[block] = is_wait }
}

fn Client.read(edit self, block: Int) {
  if not @present.has(block) { return @need(block) }
  @note_read(block, is_wait: false)
  expect @say("USED {block}\n") == ""
}

fn Client.need(edit self, block: Int) {
  is_sent = @received.blocks.has(block)
  @note_read(block, is_wait: is_sent or @lacks(block))
  if @lacks(block) {
    expect @say("NEED {block}\n") == frames("demand", [block], short_image)
  } else {
    status = if @written.has(block) { "written" } else if is_sent { "sent" } else { "held" }
    expect @say("NEED {block}\n") == "SKIP {block} {status}\n"
  }
}

fn Client.overwrite(edit self, block: Int) {
  @written.add(block)
  @present.add(block)
  expect @say("WROTE {block} 1\n").starts_with("SAVED ")
}

fn Client.confirm(edit self) {
  @present.extend(@received.blocks)
  @received.confirmed = @received.blocks.size
  _ = @say("GOT {@received.confirmed}\n")
}

// It's refused, and the machine's own connection hears nothing of it.
fn Client.echo_hello(edit self, wipes_ago: Int) {
  if wipes_ago > @wipes { return }
  expect send("late", "HELLO {@name} wipe-{@wipes - wipes_ago}\n") == "ERR old_start\n"
  close("late")
  expect @say("") == ""
}

fn Client.check_report(self) {
  report = whole_report()
  line = report.lines().first_where(line => line.starts_with("MACHINE {@name} ")) else "no line"
  waits = @first_reads.count((_, was_wait) => was_wait)
  avoided = @predicted.count(block => @first_reads.get(block) == false)
  late = @predicted.count(block => @first_reads.get(block) == true)
  wrong = @predicted.count(block => not @first_reads.has(block))
  expect line.contains(" missing={@missing()} ")
  expect line.contains(" complete=no ") == (@missing() > 0)
  expect line.ends_with(" waits={waits} avoided={avoided} late={late} wrong={wrong}")
}

fn check_two_machines(flags: Str, actions: Actions) {
  with_server("--window 2 {flags}", short_image, () => {
    teach([6, 2, 7, 4])
    var clients = [Client { name: "pc0" }, Client { name: "pc1" }]
    for edit client in clients { client.connect() }
    for action in actions {
      match action {
        :read(number, block) => clients[number].read(block)
        :need(number, block) => clients[number].need(block)
        :overwrite(number, block) => clients[number].overwrite(block)
        :confirm(number) => clients[number].confirm()
        :reconnect(number) => {
          close("pc{number}")
          clients[number].connect()
        }
        :false_start(number, block) => {
          close("pc{number}")
          _ = visit("pc{number}", "wipe-{clients[number].wipes}", "NEED {block}\n")
          clients[number].connect()
        }
        :wipe(number) => {
          close("pc{number}")
          clients[number] = Client { name: "pc{number}", wipes: clients[number].wipes + 1 }
          clients[number].connect()
        }
        :late_hello(number, wipes_ago) => clients[number].echo_hello(wipes_ago)
        :power_cut => {
          power_loss()
          start([])
          for edit client in clients {
            close(client.name)
            client.connect()
          }
        }
      }

      for client in clients { client.check_report() }
    }

    for edit client in clients {
      while client.missing() > 0 { client.confirm() }
      client.check_report()
    }
  })
}

test "whatever two machines do, each gets a whole copy and an honest report" (actions: Actions) {
  set_time_limit(120s)
  check_two_machines("", actions)
}

// Each block waits for its turn, but not for so long that `send` takes the reply to be over.
test "with limits too, each machine gets a whole copy and an honest report" (actions: Actions) {
  set_time_limit(120s)
  check_two_machines("--rate 150 --fill-rate 60", actions)
}

test "with one served first, each machine gets a whole copy and an honest report" (
  actions: Actions,
) {
  set_time_limit(120s)
  check_two_machines("--rate 150 --fill-rate 60 --first pc0", actions)
}
