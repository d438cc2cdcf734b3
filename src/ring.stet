// One ring: its players, and the game that they're playing. Nothing here waits or uses a port.
// A method that changes what everyone can see returns the news for the whole ring.
import ./command { Name }
import ./refusal { Refusal, refusal }

// Each player gets the first of these that's free, so a ring holds this many players.
const collies: List<Text> = ["Fly", "Moss", "Jess", "Cap"]

pub type ClientId = Int

type Player { id: ClientId, name: Name, collie: Text }

pub type Ring { players: List<Player> = [] }

pub fn new() -> Ring { Ring {} }

pub fn Ring.members(self) -> List<ClientId> { @players.map(player => player.id) }

fn Ring.seat_of(self, id: ClientId) -> Size {
  @players.find_where(player => player.id == id) else panic("only members act in a ring")
}

pub fn Ring.join(edit self, id: ClientId, name: Name) -> Text fails Refusal {
  if @players.any(player => player.name == name) {
    fail refusal("Someone in that ring is already called {name}.")
  }

  collie = collies.first_where(free => @players.all(player => player.collie != free))
    else fail refusal("That ring is full.")
  @players.push(Player { id, name, collie })
  "{name} arrives with {collie}. In the ring: {@players.map(player => player.name).join(", ")}."
}

pub fn Ring.leave(edit self, id: ClientId) -> Text {
  player = @players.remove(@seat_of(id))
  "{player.name} leaves with {player.collie}."
}
