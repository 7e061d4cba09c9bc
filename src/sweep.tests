// These tests stand in for a sort that has gone wrong, and hand the sweep pages of their own.
import sim
import tasks
import ./request { Request }
import ./rule { Rule }
import ./samples { results_of }

// In merit order, these are 2, then 0 and 3 who are tied, then 4, then 1.
const sheet = "id,total,age\n0,280,17\n1,-4,16\n2,291,19\n3,280,17\n4,280,18\n"
const right_order: List<Candidate> = [2, 0, 3, 4, 1]

const by_total_and_age = Request {
  rules: [Rule { name: "total", order: :highest }, Rule { name: "age", order: :lowest }],
}

// Returns the ranks of an order that's cut into two pages, or none if the sweep stops at it.
fn ranks_of(merit: Merit, order: [Candidate], cut: Size) -> List<Rank>? {
  tasks.isolated(() => {
    var sweep = Sweep { ..Sweep.new(merit), everyone: MeritList.new(2, merit.records.count) }
    var ranks = List<Rank>()
    for number, candidates in [order[..cut], order[cut..]] {
      page = merit.page(number, candidates, merit.records.select(candidates))
      ranks.extend(sweep.rank(page).merit)
    }

    ranks
  }) catch _ {
    return none
  }
}

test "the right order gets the same ranks wherever its pages meet, even inside a tie" {
  merit = results_of(sheet, by_total_and_age, 64, 100).merit
  expect ranks_of(merit, right_order, each(1..5)) == [1, 2, 2, 4, 5]
}

test "no two candidates can change places, in a page or across two" {
  sim.allow_panics(40)
  merit = results_of(sheet, by_total_and_age, 64, 100).merit
  for b in 0..5 {
    for a in 0..b {
      var order = copy right_order
      order.swap(a, b)
      for cut in 1..5 { expect ranks_of(merit, order, cut) is none }
    }
  }
}

test "nobody can be left out, or be listed in another's place" {
  sim.allow_panics(85)
  merit = results_of(sheet, by_total_and_age, 64, 100).merit
  for place in 0..5 {
    var short = copy right_order
    short.remove(place)
    expect ranks_of(merit, short, 2) is none
    for other in short {
      var order = copy right_order
      order[place] = other
      for cut in 1..5 { expect ranks_of(merit, order, cut) is none }
    }
  }
}
