import ./helpers { in_seconds }
import ./key
import ./run

const names: List<Name> = ["bob", "ann", "abcdefghijklmnop", "cy"]

// Each round has a score for each player, in hundredths of a second.
fn trial_after(player_count: Int, rounds: [List<Int>]) -> Trial {
  var trial = new()
  for name in names[..player_count] { trial.enter(name, "Fly", key.draw().key) }
  for i, scores in rounds {
    teams = List.filled_by(player_count, seat => Team {
      handler: names[seat],
      collie: "Fly",
      run: run.Run { legs: [], time: 10ms * scores[seat] },
    })

    trial.record_round(Course.all[i], teams, "")
  }

  trial
}

test "the standings have a column for each round that has run, and the total" {
  expect trial_after(2, []).standings().lines() == [
    "   team                         total",
    "1. bob and Fly                   0.00",
    "1. ann and Fly                   0.00",
  ]

  trial = trial_after(2, [[2174, -1528, 0, 0], [10_064, 2172, 0, 0]])
  expect trial.standings().lines() == [
    "   team                        meadow paddock   total",
    "1. ann and Fly                 -15.28   21.72    6.44",
    "2. bob and Fly                  21.74  100.64  122.38",
  ]
}

test "a player who withdraws loses their row, and their place goes to the next" {
  var trial = trial_after(3, [[100, 300, 200, 0]])
  trial.withdraw("bob")
  expect trial.standings().lines()[1..].map(line => line[..6]) == ["1. abc", "2. ann"]
  expect trial.award_cup() == "The cup goes to abcdefghijklmnop."
}

// Scores are this close together so that totals often tie.
type Hundredths = Int where -2 <= it <= 2

test "any trial's standings add up, and the cup goes to the lowest total" (
  drawn: [[Hundredths; 4]; 3],
  size: u8,
) {
  count = 1 + size % 4
  rounds = drawn.map(scores => scores.map(score => Int(score)))
  var expected: List<Text> = ["team meadow paddock fold total"], winners = List<Text>()
  for total in -6..=6 {
    place = expected.size
    for seat in 0..count {
      (a, b, c) = (rounds[0][seat], rounds[1][seat], rounds[2][seat])
      if a + b + c != total { continue }
      figures = [a, b, c, total].map(figure => in_seconds(figure)).join(" ")
      expected.push("{place}. {names[seat]} and Fly {figures}")
      if place == 1 { winners.push(names[seat]) }
    }
  }

  trial = trial_after(count, rounds)
  expect trial.standings().lines().map(line => line.words().list().join(" ")) == expected
  expect trial.award_cup() == match winners {
    [winner] => "The cup goes to {winner}."
    else => "The cup is shared by {winners.join(" and ")}."
  }
}
