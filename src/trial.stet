// A trial's keys and scores, from its first round to the cup. The ring plays the rounds.
import ./command { Name }
import ./commentary { Team, seconds }
import ./course { Course }
import ./key { Key }
import ./results

pub const round_count = 3

pub data Entry { name: Name, collie: Text, key: Key, scores: List<Duration> = [] }

pub type Trial {
  // The courses of the rounds that have run.
  pub readonly courses: List<Course> = [],
  // These are in joining order.
  pub readonly entries: List<Entry> = [],
  // The story of the last round that ran.
  latest_runs: Text = "",
}
  // Everyone has one score for each round that has run.
  claim every entry in @entries { entry.scores.size == @courses.size }

pub fn new() -> Trial { Trial {} }

pub fn Trial.enter(edit self, name: Name, collie: Str, seat_key: Key) {
  require @courses.is_empty()

  @entries.push(Entry { name, collie, key: seat_key })
}

pub fn Trial.withdraw(edit self, name: Name) {
  claim @entries == (old @entries).filter(entry => entry.name != name)

  @entries.retain(entry => entry.name != name)
}

pub fn Trial.admits(self, name: Str, guess: Str) -> Bool {
  claim result == any entry in @entries { entry.name == name and entry.key.matches(guess) }

  @entries.any(entry => entry.name == name and entry.key.matches(guess))
}

pub fn Trial.rounds_run(self) -> Size { @courses.size }

pub fn Trial.record_round(edit self, ran_on: Course, teams: [Team], story: Str) {
  // Each player gets their own score for the round, and keeps their key and their earlier scores.
  claim @courses == old @courses + [ran_on] and @entries.size == old @entries.size
  claim every i, was in old @entries {
    @entries[i].name == was.name
      and @entries[i].key == was.key
      and @entries[i].scores == was.scores + [results.score_of(was.name, teams)]
  }

  for edit entry in @entries { entry.scores.push(results.score_of(entry.name, teams)) }
  @courses.push(ran_on)
  @latest_runs = story
}

fn Entry.total(self) -> Duration {
  claim result == @scores.sum()

  @scores.sum()
}

pub fn Trial.total_of(self, name: Name) -> Duration {
  @entries.first_where(entry => entry.name == name)?.total() else panic("every player is entered")
}

// Equal totals share a place.
fn Trial.place_of(self, entry: Entry) -> Int {
  claim result
    == @entries.size + 1 - @entries.count(other => entry.scores.sum() <= other.scores.sum())

  1 + @entries.count(other => other.total() < entry.total())
}

pub fn Trial.standings(self) -> Text {
  var text = results.row("", "team", @courses.map(each => "{each.name}") + ["total"])
  for entry in @entries.sorted_by(entry => entry.total()) {
    figures = (entry.scores + [entry.total()]).map(score => seconds(score))
    text.add(results.row("{@place_of(entry)}.", "{entry.name} and {entry.collie}", figures))
  }

  text.trim_end()
}

// What a player who comes back is shown of the trial. It has the runs even if they were sent
// before, since the server can't know what arrived.
pub fn Trial.recap(self) -> Text {
  if @courses.is_empty() { return @standings() }
  "The latest runs:\n{@latest_runs}\n\n{@standings()}"
}

fn Trial.leaders(self) -> List<Text> {
  // These are just the players whose total nobody has beaten.
  claim every entry in @entries {
    if @is_unbeaten(entry) { result.has(entry.name) }
  }

  claim every name in result {
    any entry in @entries { entry.name == name and @is_unbeaten(entry) }
  }

  @entries.filter(entry => @place_of(entry) == 1).map(entry => entry.name)
}

spec fn Trial.is_unbeaten(self, entry: Entry) -> Bool {
  every other in @entries { entry.scores.sum() <= other.scores.sum() }
}

pub fn Trial.award_cup(self) -> Text { results.award("cup", @leaders()) }
