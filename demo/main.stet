// A week in a ship's office, and then a replay and a catch-up over a link that keeps dropping.

import logbook { Contents, Ship, Shore, Volume }

fn main() {
  var shore = Shore.new("head office")
  shore.apply(:save("menu.txt", "Pea soup"))
  shore.apply(:save("passengers.txt", "cabin booked\n".repeat(5000)))
  shore.apply(:save("rota.txt", "Ann, Bo"))
  var ship = shore.launch()

  work_at_sea(edit ship)
  backlog = ship.backlog()
  Console.print("The log has {backlog.entries} entries, for {backlog.bytes} written bytes.")

  // Meanwhile, the head office has had some of the same ideas.
  shore.apply(:save("menu.txt", "Green salad"))
  shore.apply(:save("tours", "See the brochure"))

  replay_in_bad_weather(edit ship, edit shore)
  for conflict in ship.take_conflicts() {
    Console.print("{conflict}")
    if conflict.ours is some(file) { Console.print("  ship:  {shown(file)}") }
    if conflict.theirs?.contents is some(file) { Console.print("  shore: {shown(file)}") }
  }

  Console.print("Ashore there's now:")
  print_tree(shore.volume, "")

  // The head office has news, which the ship fetches while its bar stays open.
  shore.apply(:save("weather.txt", "Calm"))
  shore.apply(:save("till.txt", "Prices go up on Monday"))
  shore.apply(:rename("crew", "staff"))
  catch_up_while_selling(edit ship, edit shore)
  Console.print("Aboard there's now:")
  print_tree(ship.volume, "")
  Console.print("Put off: {ship.put_off().join(", ")}")
}

fn work_at_sea(edit ship: Ship) {
  for day in 1..=7 {
    ship.apply(:save("print job", "Welcome aboard! ".repeat(1000)))
    ship.apply(:remove("print job"))
    ship.apply(:save("menu.txt", "Fish stew, day {day}"))
    ship.apply(:write("passengers.txt", 13 * 40, "cabin swap {day}"))
  }

  ship.apply(:make_folder("crew"))
  ship.apply(:rename("rota.txt", "crew/rota.txt"))
  ship.apply(:make_folder("tours"))
  ship.apply(:save("tours/oslo.txt", "Fjord, 9:00"))
}

// A real program would send each packet over its own link, and wait a while for the reply.
fn replay_in_bad_weather(edit ship: Ship, edit shore: Shore) {
  var packets = 0, bytes = 0
  while ship.next_packet(64) is some(packet) {
    packets += 1
    bytes += packet.size
    reply = shore.receive(packet)
    is_lost = packets % 3 == 0
    if not is_lost { ship.receive(reply) }
  }

  Console.print("Sent {bytes} bytes in {packets} packets, and every third reply was lost.")
}

fn catch_up_while_selling(edit ship: Ship, edit shore: Shore) {
  var sales = 0, bytes = 0
  ship.catch_up()
  while ship.is_catching_up() and ship.next_packet(64) is some(packet) {
    sales += 1
    ship.apply(:save("till.txt", "{sales} teas"))
    reply = shore.receive(packet)
    bytes += reply.size
    is_lost = sales % 2 == 0
    if not is_lost { ship.receive(reply) }
  }

  Console.print("A catch-up fetched {bytes} bytes, and every other reply was lost.")
}

fn shown(file: Contents) -> Text {
  if file.size < 40 and file.text() is some(text) { text } else { "{file.size} bytes" }
}

// allow(may-not-terminate): each call goes one level further down a finite tree.
fn print_tree(volume: Volume, folder: Str) {
  for item in volume.list(folder) {
    path = "{folder}{item.name}"
    match item.kind {
      :folder => print_tree(volume, "{path}/")
      :file => Console.print("  {path}: {shown(volume.read(path))}")
    }
  }
}
