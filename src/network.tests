fn numbered(number: Size) -> Message {
  Message { from: 0, to: 1, body: Frozen.of(:request([number])) }
}

// Sends 1,000 messages at once, and returns the numbers of those that arrive.
fn Network.carry_a_thousand(edit self) -> List<Size> {
  for number in 0..1000 { @send(50, numbered(number)) }
  var arrived = List<Size>(), now = 50
  while @next_due() is some(due) {
    expect now <= due <= 50 + @faults.max_delay
    now = due
    if @deliver() is some(message) and message.body is :request(numbers) { arrived.extend(numbers) }
  }

  arrived
}

test "a perfect network delivers each message once, in order" {
  var network = Network(Faults { loss: 0, repeats: 0, max_delay: 0 }, 1)
  expect network.carry_a_thousand() == List.filled_by(1000, number => Size(number))
}

test "a faulty network loses, repeats and reorders messages, and counts them" {
  var network = Network(Faults { loss: 30, repeats: 10, max_delay: 20 }, 1)
  arrived = network.carry_a_thousand()
  expect not arrived.is_sorted()
  expect 250 < network.traffic.lost < 350
  expect 40 < network.traffic.repeated < 100
  expect Set.of(arrived).size == 1000 - network.traffic.lost
  expect arrived.size == 1000 - network.traffic.lost + network.traffic.repeated
}

test "a disconnection at either end stops new messages, and those on their way" {
  station = each(0, 1)
  var network = Network(Faults { loss: 0, repeats: 0, max_delay: 20 }, 1)
  network.send(0, numbered(0))
  network.send(0, numbered(1))
  network.disconnect(station)
  expect network.deliver() is none
  expect network.deliver() is none
  expect network.carry_a_thousand().is_empty()
  expect network.traffic == Traffic { sent: 1002, lost: 1002 }
  network.reconnect(station)
  expect network.carry_a_thousand().size == 1000
}

test "a repeat has its own delay, and can be cut off after the first has arrived" {
  var network = Network(Faults { loss: 0, repeats: 100, max_delay: u32.max_value() }, 1)
  network.send(0, numbered(0))
  first_due = network.next_due() else panic("nothing is lost")
  expect network.deliver() == numbered(0)
  expect network.next_due() is some(due) and first_due < due <= u32.max_value()
  network.disconnect(1)
  expect network.deliver() is none
  expect network.next_due() is none
  expect network.traffic == Traffic { sent: 1, repeated: 1, lost: 1 }
}
