// Which course a game is on, and who places first.

// Starts a game and plays it out with no decoys or plans. Returns the news of its start.
fn Ring.play_game(edit self, start: Str) -> Text {
  news = @types(@members()[0], start)
  @pass_all_turns()
  for id in @members() { _ = @types(id, "ready") }
  news
}

test "the turns go round the ring twice, and each game begins one seat further on" {
  count = each(1..=4)
  var ring = ring_of(count)
  for game in 0..5 {
    _ = ring.types(ann, "start")
    for turn in 0..2 * count {
      next = (game + turn) % count
      for id in 0..count {
        if id != next {
          expect ring.types(id, "pass") == "No. It's {names[next]}'s turn."
        }
      }

      expect ring.types(next, "pass").starts_with("{names[next]} passes.")
    }

    for id in 0..count {
      expect ring.types(id, "ready").starts_with("{names[id]} is ready.")
    }
  }
}

test "the game after a named course is on the course after that one" {
  (named, next) = each(("meadow", "paddock"), ("paddock", "fold"), ("fold", "meadow"))
  var ring = ring_of(1)
  _ = ring.play_game("start {named}")
  expect ring.play_game("start").starts_with("ann starts a game on the {next}:")
}

test "nobody places first twice running because someone has joined" {
  var ring = ring_of(2)
  for name in ["ann", "bob", "ann"] {
    expect ring.play_game("start").contains("It's {name}'s turn.")
  }

  _ = ring.join(cy, "cy")
  expect ring.play_game("start").contains("It's bob's turn.")
}

test "nobody misses placing first because someone has left" {
  var ring = ring_of(3)
  expect ring.play_game("start").contains("It's ann's turn.")
  _ = ring.leave(ann)
  expect ring.play_game("start").contains("It's bob's turn.")
}

type BetweenGames = joins | leaves(u8) | plays(Course?)

// Each newcomer has a higher id than those before, so the ids go up round the ring.
test "each game follows on from the last, whoever comes and goes" (steps: [BetweenGames; 24]) {
  var ring = ring_of(2), newcomer = 2, last_first = -1, last_course: Course? = none
  for step in steps {
    ids = ring.members()
    match step {
      :joins if ids.size < 4 => {
        _ = ring.join(newcomer, "p{newcomer}")
        newcomer += 1
      }
      :leaves(seat) if ids.size > 1 => _ = ring.leave(ids[seat % ids.size])
      :joins | :leaves(_) => {}
      :plays(named) => {
        first = ids.first_where(id => id > last_first) else ids[0]
        course = named else match last_course {
          some(:meadow) => Course.paddock
          some(:paddock) => :fold
          some(:fold) | none => :meadow
        }

        news = ring.play_game("start {named?.name else ""}")
        expect news.contains("on the {course.name}:")
        expect news.contains("It's {ring.name_of(first)}'s turn.")
        last_first = first
        last_course = course
      }
    }
  }
}
