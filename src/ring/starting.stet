// Starting a game: its course, and the order of its turns.
part of ring

// Each game has the next course unless one is chosen.
fn Ring.start(edit self, id: PlayerId, chosen: Course?) -> Text fails Refusal {
  @expect_phase(:gathering)
  if @trial is not none and chosen is not none {
    fail refusal("A trial takes the courses in order. {next_round}")
  }

  @begin_game(id, chosen else @next_course)
}

fn Ring.begin_game(edit self, id: PlayerId, course: Course) -> Text {
  proved require @phase is :gathering
  claim every player in @players { @turns.order.count_of(player.id) == 2 }

  order = placing_order(@players, @trial, @next_first_position)
  @next_first_position = @position_of(order[0]) + 1
  @players = @players.map(player => Player { ..player, is_ready: false })
  @plans = Map()
  @turns = Turns { order: order + order }
  @field = field.new(course)
  @next_course = course.next()
  @phase = :placing
  round = @trial.map(current => "Round {current.rounds_run() + 1} of {round_count}. ") else ""
  "{round}{@name_of(id)} starts a game on the {course.name}: {course.about}.\n{picture.draw(@field)}\n{@status()}"
}

// The next player places first, except that a trial's later rounds go by the totals.
fn placing_order(players: [Player], held: Trial?, next_first_position: Size) -> List<PlayerId> {
  proved require every i in 0..players.size {
    every j in 0..i { players[i].id != players[j].id }
  }

  claim every player in players { result.count_of(player.id) == 1 }

  ids = players.map(player => player.id)
  prove every id in ids { ids.count_of(id) == 1 }
  if held is some(current) and current.rounds_run() > 0 {
    return players.sorted_by(player => current.total_of(player.name)).map(player => player.id)
  }

  first = next_first_position % ids.size
  ids[first..] + ids[..first]
}

spec fn follows_starting_rules(
  before: Ring,
  after: Ring,
  action: Action,
  is_accepted: Bool,
) -> Bool {
  :start(chosen) = action else return true
  if is_accepted { return is_new_game(before, after) }

  // Anyone may begin the next game or round, whoever is away.
  chosen is not none or before.phase is not :gathering
}

// A game only starts between games, with no clock, no decoys, and two turns for everyone.
spec fn is_new_game(before: Ring, after: Ring) -> Bool {
  before.phase is :gathering
    and after.turns.deadline is none
    and (every name: Name { after.field.decoys_of(name) == 0 })
    and (every player in after.players { after.turns.order.count_of(player.id) == 2 })
}
