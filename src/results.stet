// Scores the runs, and ranks the teams.
import ./commentary { Team, seconds }

const time_per_fault = 1s

// A handler earns this each time that a rival's collie takes one of their decoys.
pub const time_off_per_lure = 2s

// One row of a game's results.
data TeamResult { team: Team, lures: Int, score: Duration }

fn lures_by(owner: Str, teams: [Team]) -> Int {
  teams.filter(team => team.handler != owner).sum(team => team.run.legs.count(leg => {
    leg.wrong_turn() is some(wrong) and wrong.obstacle.role is :decoy(name) and name == owner
  }))
}

fn result_of(team: Team, teams: [Team]) -> TeamResult {
  lures = lures_by(team.handler, teams)
  score = team.run.time + time_per_fault * team.run.faults() - time_off_per_lure * lures
  TeamResult { team, lures, score }
}

pub fn score_of(handler: Str, teams: [Team]) -> Duration {
  // This is the score that the results table shows.
  claim any team in teams {
    team.handler == handler
      and result == team.run.time + 5s * mistakes(team) - 2s * rivals_lured(handler, teams)
  }

  team = teams.first_where(team => team.handler == handler) else panic("every handler has run")
  result_of(team, teams).score
}

// Teams with the same score share a place.
fn place_of(own: TeamResult, all: [TeamResult]) -> Int {
  claim (result == 1) == every other in all { own.score <= other.score }
  claim result == all.size + 1 - all.count(other => own.score <= other.score)

  1 + all.count(other => other.score < own.score)
}

// Of any two teams, the one with the lower score has the better place.
pub proof fn places_follow_scores(all: [TeamResult], a: TeamResult, b: TeamResult) {
  require all.has(a), all.has(b)
  claim (place_of(a, all) < place_of(b, all)) == (a.score < b.score)
}

// How often the other teams' collies took one of this handler's decoys.
spec fn rivals_lured(owner: Str, teams: [Team]) -> Int {
  teams.filter(team => team.handler != owner).sum(team => team.run.legs.count(leg => {
    leg.choice.is_wrong and leg.choice.rival?.obstacle.role is some(:decoy(name)) and name == owner
  }))
}

spec fn mistakes(team: Team) -> Int {
  team.run.legs.count(leg => leg.choice.is_wrong)
    + team.run.legs.count(leg => leg.spill is not none)
}

// The best score comes first.
fn rank(teams: [Team]) -> List<TeamResult> {
  claim result.size == teams.size
  claim every team in teams {
    any scored in result { scored.team == team }
  }

  claim every i in 1..result.size { result[i - 1].score <= result[i].score }

  // A score is the time, plus five seconds for each mistake, less two for each lure.
  claim every scored in result {
    scored.lures == rivals_lured(scored.team.handler, teams)
      and scored.score == scored.team.run.time + 5s * mistakes(scored.team) - 2s * scored.lures
  }

  teams.map(team => result_of(team, teams)).sorted_by(scored => scored.score)
}

pub fn announce(teams: [Team]) -> Text {
  ranked = rank(teams)
  var text = row("", "team", ["time", "faults", "lures", "score"])
  for scored in ranked {
    TeamResult { team, lures, score } = scored
    figures: List<Text> = [seconds(team.run.time), "{team.run.faults()}", "{lures}", seconds(score)]
    text.add(row("{place_of(scored, ranked)}.", "{team.handler} and {team.collie}", figures))
  }

  winners =
    ranked.filter(scored => place_of(scored, ranked) == 1).map(scored => scored.team.handler)
  text + award("rosette", winners)
}

pub fn award(prize: Str, winners: [Text]) -> Text {
  "The {prize} {if winners.size == 1 { "goes to" } else { "is shared by" }} {winners.join(" and ")}."
}

pub fn row(place: Str, team: Str, figures: [Text]) -> Text {
  "{place.pad_end(3)}{team.pad_end(26)}{figures.map(figure => figure.pad_start(8)).join("")}\n"
}
