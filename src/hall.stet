// The state that all connections share: who is connected, the rings, and what each client has yet
// to be sent. A change runs on a draft, so one that fails leaves everything as it was.
import shared_state { SharedState, Table, Tx, Visitor }
import tasks
import ./command { Action, Name }
import ./refusal { Refusal, refusal }
import ./ring { ClientId, Ring }

// A client that falls further behind than this is disconnected.
pub const max_outbox_size = 64 << 10

const output_added = tasks.Notify.new()

pub shared port Shared = SharedState<Hall>

// If `is_last` is set, the connection ends once the text is sent.
pub data Outbox { text: Text = "", is_last: Bool = false }

type Client { outbox: Outbox = Outbox {}, ring_name: Name? = none }

// A ring only exists while it has a player, so the listener's limit on connections bounds both
// tables.
pub type Hall {
  next_id: ClientId = 0,
  clients: Table<ClientId, Client> = Table(),
  rings: Table<Text, Ring> = Table(),
}

fn Hall.visit_tables(edit self, edit visitor: Visitor) {
  @clients.visit(edit visitor)
  @rings.visit(edit visitor)
}

pub fn new() -> SharedState<Hall> { shared_state.new(Hall {}, Hall.visit_tables) }

// This is woken whenever the client's outbox grows.
pub fn output_signal(id: ClientId) -> tasks.Notify { output_added.derive(id) }

pub fn Hall.connect(edit self) -> ClientId {
  id = @next_id
  @next_id += 1
  @clients.put(id, Client {})
  id
}

pub fn Hall.disconnect(edit self, edit tx: Tx, id: ClientId) {
  if @clients.at(id).ring_name is some(ring_name) { @leave_ring(edit tx, id, ring_name) }
  @clients.remove(id)
}

pub fn Hall.has_output(self, id: ClientId) -> Bool { not @clients.at(id).outbox.text.is_empty() }

pub fn Hall.take_outbox(edit self, id: ClientId) -> Outbox {
  replace(edit @clients.at_to_edit(id).outbox, Outbox {})
}

pub fn Hall.tell(edit self, edit tx: Tx, id: ClientId, text: Str) {
  edit outbox = @clients.at_to_edit(id).outbox
  if outbox.is_last { return }
  outbox.is_last = outbox.text.size + text.size >= max_outbox_size
  outbox.text.add(if outbox.is_last { "You fell too far behind. Goodbye.\n" } else { "{text}\n" })
  tx.wake_all(output_signal(id))
}

fn Hall.announce(edit self, edit tx: Tx, ring_name: Name, news: Str) {
  for id in @rings.at(ring_name).members() { @tell(edit tx, id, news) }
}

fn Hall.ring_name_of(self, id: ClientId) -> Name fails Refusal {
  @clients.at(id).ring_name else fail refusal("Join a ring first, as in: join park ann")
}

pub fn Hall.join(edit self, edit tx: Tx, id: ClientId, ring_name: Name, name: Name) fails Refusal {
  if @clients.at(id).ring_name is some(current) {
    fail refusal("You're in the ring {current}. Leave it first.")
  }

  if not @rings.has(ring_name) { @rings.put(ring_name, ring.new()) }
  news = @rings.at_to_edit(ring_name).join(id, name)
  @clients.at_to_edit(id).ring_name = ring_name
  @announce(edit tx, ring_name, news)
}

pub fn Hall.act(edit self, edit tx: Tx, id: ClientId, action: Action) fails Refusal {
  ring_name = @ring_name_of(id)
  match @rings.at_to_edit(ring_name).act(id, action, Clock.monotonic()) {
    :to_player(reply) => @tell(edit tx, id, reply)
    :to_ring(news) => @announce(edit tx, ring_name, news)
  }
}

pub fn Hall.leave(edit self, edit tx: Tx, id: ClientId) fails Refusal {
  ring_name = @ring_name_of(id)
  @leave_ring(edit tx, id, ring_name)
  @tell(edit tx, id, "You leave the ring {ring_name}.")
}

fn Hall.leave_ring(edit self, edit tx: Tx, id: ClientId, ring_name: Name) {
  news = @rings.at_to_edit(ring_name).leave(id)
  @clients.at_to_edit(id).ring_name = none
  @announce(edit tx, ring_name, news)
  if @rings.at(ring_name).members().is_empty() { @rings.remove(ring_name) }
}
