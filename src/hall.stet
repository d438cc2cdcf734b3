// The state that all connections share: who is connected, the rings, and what each client has yet
// to be sent. A change runs on a draft, so one that fails leaves everything as it was.
import shared_state { Queue, SharedState, Table, Tx, Visitor }
import tasks
import ./command { Action, Name }
import ./course { Course }
import ./key
import ./refusal { Refusal, refusal }
import ./ring { Comeback, PlayerId, Ring }

// A client that falls further behind than this is disconnected.
pub const max_outbox_size = 64 << 10

// A trial whose players are all away is kept for them, within these limits.
pub const time_kept = 10m
pub const max_kept_rings = 1000

const output_added = tasks.Notify.new()

pub shared port Shared = SharedState<Hall>

// If `is_last` is set, the connection ends once the text is sent.
pub data Outbox { text: Text = "", is_last: Bool = false }

pub type ClientId = Int

type Seat { ring_name: Name, player: PlayerId }

type Client { outbox: Outbox = Outbox {}, seat: Seat? = none }

type KeptRing { ring_name: Name, closes_at: MonotonicTime }

// A ring either has a player connected or is listed in `kept`, so the listener's limit on
// connections and `max_kept_rings` bound all the tables.
pub type Hall {
  // Clients and players share this count, so the id of one is never that of the other.
  next_id: Int = 0,
  clients: Table<ClientId, Client> = Table(),
  // A player who's away isn't listed.
  client_of: Table<PlayerId, ClientId> = Table(),
  rings: Table<Text, Ring> = Table(),
  // The rings whose players are all away, beginning with the one that has been kept longest.
  kept: Queue<KeptRing> = Queue(),
}

fn Hall.visit_tables(edit self, edit visitor: Visitor) {
  @clients.visit(edit visitor)
  @client_of.visit(edit visitor)
  @rings.visit(edit visitor)
  @kept.visit(edit visitor)
}

pub fn new() -> SharedState<Hall> { shared_state.new(Hall {}, Hall.visit_tables) }

// This is woken whenever the client's outbox grows.
pub fn output_signal(id: ClientId) -> tasks.Notify { output_added.derive(id) }

fn Hall.new_id(edit self) -> Int {
  @next_id += 1
  @next_id
}

pub fn Hall.connect(edit self) -> ClientId {
  id = @new_id()
  @clients.put(id, Client {})
  id
}

pub fn Hall.disconnect(edit self, edit tx: Tx, id: ClientId) {
  if @clients.at(id).seat is some(seat) {
    news = @rings.at_to_edit(seat.ring_name).hang_up(seat.player, Clock.monotonic())
    @see_off(edit tx, seat, news)
  }

  @clients.remove(id)
}

pub fn Hall.has_output(self, id: ClientId) -> Bool { not @clients.at(id).outbox.text.is_empty() }

pub fn Hall.take_outbox(edit self, id: ClientId) -> Outbox {
  replace(edit @clients.at_to_edit(id).outbox, Outbox {})
}

pub fn Hall.tell(edit self, edit tx: Tx, id: ClientId, text: Str) {
  edit outbox = @clients.at_to_edit(id).outbox
  if outbox.is_last { return }
  outbox.is_last = outbox.text.size + text.size >= max_outbox_size
  outbox.text.add(if outbox.is_last { "You fell too far behind. Goodbye.\n" } else { "{text}\n" })
  tx.wake_all(output_signal(id))
}

fn Hall.announce(edit self, edit tx: Tx, ring_name: Name, news: Str) {
  for player in @rings.at(ring_name).listeners() { @tell(edit tx, @client_of.at(player), news) }
}

fn Hall.seat_of(self, id: ClientId) -> Seat fails Refusal {
  @clients.at(id).seat else fail refusal("Join a ring first, as in: join park ann")
}

fn Hall.attach(edit self, id: ClientId, seat: Seat) {
  @client_of.put(seat.player, id)
  @clients.at_to_edit(id).seat = seat
}

fn Hall.detach(edit self, player: PlayerId) {
  id = @client_of.at(player)
  @clients.at_to_edit(id).seat = none
  @client_of.remove(player)
}

fn Hall.expect_no_seat(self, id: ClientId) fails Refusal {
  if @clients.at(id).seat is some(seat) {
    fail refusal("You're in the ring {seat.ring_name}. Leave it first.")
  }
}

pub fn Hall.join(edit self, edit tx: Tx, id: ClientId, ring_name: Name, name: Name) fails Refusal {
  @expect_no_seat(id)
  @enforce_kept_ring_limits()
  if not @rings.has(ring_name) { @rings.put(ring_name, ring.new()) }
  player = @new_id()

  // allow(slow-guard): the check that this id is new to the ring looks at four players at most.
  news = @rings.at_to_edit(ring_name).join(player, name)
  @attach(id, Seat { ring_name, player })
  @announce(edit tx, ring_name, news)
}

pub fn Hall.act(edit self, edit tx: Tx, id: ClientId, action: Action) fails Refusal {
  Seat { ring_name, player } = @seat_of(id)
  match @rings.at_to_edit(ring_name).act(player, action, Clock.monotonic()) {
    :to_player(reply) => @tell(edit tx, id, reply)
    :to_ring(news) => @announce(edit tx, ring_name, news)
  }
}

pub fn Hall.start_trial(edit self, edit tx: Tx, id: ClientId, chosen: Course?) fails Refusal {
  Seat { ring_name, player } = @seat_of(id)
  edit held_in = @rings.at_to_edit(ring_name)
  members = held_in.members()
  names = members.map(member => held_in.name_of(member))
  drawn = members.map(_ => key.draw())
  news = held_in.start_trial(player, chosen, drawn.map(each => each.key))
  @announce(edit tx, ring_name, news)
  for i, member in members {
    line = "If you're cut off, type: back {ring_name} {names[i]} {drawn[i].text}"
    @tell(edit tx, @client_of.at(member), line)
  }
}

pub fn Hall.come_back(edit self, edit tx: Tx, id: ClientId, ring_word: Str, name: Str, guess: Str)
    fails Refusal {
  @expect_no_seat(id)
  @enforce_kept_ring_limits()
  ring_name = Name.of(ring_word) else fail ring.no_such_seat()
  edit held_in = @rings.get_to_edit(ring_name) else fail ring.no_such_seat()
  was_kept = held_in.listeners().is_empty()
  Comeback { player, news, recap } = held_in.come_back(name, guess)
  if was_kept { @kept.retain(each => each.ring_name != ring_name) }
  if @client_of.get(player) is some(replaced) {
    @tell(
      edit tx,
      replaced,
      "Another connection has taken your seat. You're no longer in the ring {ring_name}.",
    )
    @detach(player)
  }

  @attach(id, Seat { ring_name, player })
  @announce(edit tx, ring_name, news)
  @tell(edit tx, id, recap)
}

pub fn Hall.leave(edit self, edit tx: Tx, id: ClientId) fails Refusal {
  seat = @seat_of(id)
  news = @rings.at_to_edit(seat.ring_name).leave(seat.player)
  @see_off(edit tx, seat, news)
  @tell(edit tx, id, "You leave the ring {seat.ring_name}.")
}

// Tells the others that this seat's client has gone. If they're all away, the ring is kept for
// them, and if there are none, it closes.
fn Hall.see_off(edit self, edit tx: Tx, seat: Seat, news: Str) {
  Seat { ring_name, player } = seat
  @detach(player)
  @announce(edit tx, ring_name, news)
  if @rings.at(ring_name).members().is_empty() {
    @rings.remove(ring_name)
  } else if @rings.at(ring_name).listeners().is_empty() {
    @kept.push_back(KeptRing { ring_name, closes_at: Clock.monotonic() + time_kept })
    @enforce_kept_ring_limits()
  }
}

// Closes the kept rings whose time is up, and then the longest kept while there are too many.
// This needs no timer, since only `join` and `back` can reach a kept ring, and both call it first.
fn Hall.enforce_kept_ring_limits(edit self) {
  now = Clock.monotonic()
  while @kept.first() is some(oldest)
      and (oldest.closes_at <= now or @kept.size() > max_kept_rings) {
    @rings.remove(oldest.ring_name)
    _ = @kept.pop_front()
  }
}
