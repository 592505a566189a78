// An exercise, from the alarm to the debrief. It holds only what the trainee decided, and the cloud
// and the log are worked out from that.
import fields
import json { Json }
import ./chance { Chance, Weight, full_weight }
import ./cloud { Dot, Spot }
import ./craft { Craft }
import ./drift { Wake }
import ./plan { Plan }
import ./scenario { Scenario }
import ./search_box { SearchBox }

pub const most_searches = 5

// This is as long as any craft's endurance, so they're all home before the next search.
pub const hours_between_searches = 6

pub type Stage = planning | found(Craft) | called_off

// `plan` is the search that's being planned, or else the one that found the raft.
pub data Exercise {
  scenario: Scenario,
  empty_searches: List<Plan> = [],
  plan: Plan = Map(),
  stage: Stage = :planning,
}
  where empty_searches.size <= most_searches
    and (stage == :called_off or empty_searches.size < most_searches)

pub Stage is Json
pub Exercise is Json

// The hours from the last position to a search. The first search's index is 0.
pub fn hour_of(scenario: Scenario, index: Size) -> Int {
  claim result == scenario.hours_adrift + 6 * index

  scenario.hours_adrift + index * hours_between_searches
}

// How many searches' hours have come by this time.
pub fn searches_due(scenario: Scenario, hours: F64) -> Int {
  List.filled_by(most_searches, index => hour_of(scenario, index)).count(due => F64(due) <= hours)
}

pub fn wakes_for(scenario: Scenario) -> List<Wake> uses nothing {
  drift.wakes(scenario, hour_of(scenario, most_searches))
}

pub fn Exercise.hour(self) -> Int { hour_of(@scenario, @empty_searches.size) }

pub fn Exercise.can_search(self) -> Bool {
  claim result == (@stage == :planning and plan.sorties(@plan).size > 0)

  @stage == :planning and not plan.sorties(@plan).is_empty()
}

pub fn Exercise.has_begun(self) -> Bool { @stage != :planning or not @empty_searches.is_empty() }

// Every search that had been made is still there, unchanged and over the same cloud.
spec fn keeps_searches(before: Exercise, after: Exercise) -> Bool {
  identical(after.searches_made(), before.searches_made())
    and (after.scenario == before.scenario or before.searches_made().is_empty())
}

pub fn Exercise.with_scenario(self, scenario: Scenario) -> Exercise {
  claim keeps_searches(self, result)
  claim if @stage == :planning and @searches_made().is_empty() {
    identical(result, Exercise { ..self, scenario })
  }

  if @has_begun() { self } else { Exercise { ..self, scenario } }
}

// Gives a craft a box, or with none, recalls it.
pub fn Exercise.with_box(self, craft: Craft, box: SearchBox?) -> Exercise {
  claim keeps_searches(self, result)
  claim identical(result, Exercise { ..self, plan: result.plan })
  claim every any_craft: Craft {
    identical(
      result.plan.get(any_craft),
      if any_craft == craft and @stage == :planning { box } else { @plan.get(any_craft) },
    )
  }

  if @stage != :planning { return self }
  var next = self
  if box is some(laid) { next.plan[craft] = laid } else { _ = next.plan.swap_remove(craft) }
  next
}

// Records that the plan found nothing, and moves on to the next search, if there's to be one.
pub fn Exercise.mark_empty(edit self) {
  // No earlier search is lost, and the same plan isn't left to be counted again.
  claim if old @can_search() {
    identical(@empty_searches, old @empty_searches + [old @plan])
      and @plan.is_empty()
      and @scenario == old @scenario
      and @stage == if @empty_searches.size == 5 { Stage.called_off } else { Stage.planning }
  } else {
    identical(self, old self)
  }

  if not @can_search() { return }
  searches = @empty_searches + [@plan]
  next: Stage = if searches.size < most_searches { :planning } else { :called_off }
  self = Exercise { scenario: @scenario, empty_searches: searches, stage: next }
}

// Each raft's weight before any search, and then after each empty one. A raft keeps its weight as
// it drifts, so the hole that a search leaves moves with the water.
pub fn weight_history(
  scenario: Scenario,
  empty_searches: [Plan],
  wakes: [Wake],
) -> List<List<Weight>> uses nothing {
  claim result.size == empty_searches.size + 1
  claim every weights in result { weights.size == wakes.size }
  claim every weight in result[0] { weight == full_weight }

  // Each search starts from the weights that the last one left, and applies all of its sweeps.
  claim every index, search in empty_searches {
    every i, wake in wakes {
      result[index + 1][i] == chance.after_miss(
        result[index][i],
        cloud.detection_of(
          wake.course_from(hour_of(scenario, index)),
          plan.sweeps(search, scenario),
        ),
      )
    }
  }

  // No raft gains on one that wasn't passed, then or later. That one's weight stays as it was...
  claim every index, search in empty_searches {
    every i, wake in wakes {
      plan.is_passed_by_a_craft(wake.course_from(hour_of(scenario, index)), search)
        or result[index + 1][i] == result[index][i]
    }
  }

  // ...and no weight ever comes back.
  claim every later in 0..result.size {
    every earlier in 0..later {
      every i in 0..wakes.size { result[later][i] <= result[earlier][i] }
    }
  }

  var all: List<List<Weight>> = [List.filled(wakes.size, Weight(full_weight))]
  for index, search in empty_searches {
    searched = spots_at(all[index], wakes, hour_of(scenario, index))
    left = cloud.after_empty_search(searched, plan.sweeps(search, scenario))
    all.push(left.map(spot => spot.weight))
  }

  prove every index, search in empty_searches {
    every wake in wakes {
      if cloud.is_passed(
        wake.course_from(hour_of(scenario, index)),
        plan.sweeps(search, scenario),
      ) {
        plan.is_passed_by_a_craft(wake.course_from(hour_of(scenario, index)), search)
      }
    }
  }

  all
}

// The rafts with these weights, for a search at this hour.
pub fn spots_at(weights: [Weight], wakes: [Wake], hour: Int) -> List<Spot> {
  require weights.size == wakes.size
  claim result.size == weights.size and every i, weight in weights { result[i].weight == weight }
  claim every i, wake in wakes { identical(result[i].course, wake.course_from(hour)) }

  List.filled_by(weights.size, i => Spot { course: wakes[i].course_from(hour), weight: weights[i] })
}

// The same rafts, as they're drawn at any time.
pub fn dots_at(weights: [Weight], wakes: [Wake], hours: F64) -> List<Dot> {
  require weights.size == wakes.size
  claim result.size == weights.size and every i, weight in weights { result[i].weight == weight }
  claim every i, wake in wakes { identical(result[i].position, wake.at(hours)) }

  List.filled_by(weights.size, i => Dot { position: wakes[i].at(hours), weight: weights[i] })
}

pub data LogEntry { number: Int, hour: Int, area: F64, chance: Chance, chance_so_far: Chance }

pub LogEntry is fields.Fields

// A line for each search that has been made.
pub fn log(scenario: Scenario, searches: [Plan], wakes: [Wake]) -> List<LogEntry> {
  // Its chances come from the same clouds that the searches were planned over.
  spec stages = weight_history(scenario, searches, wakes)
  claim result.size == searches.size
  claim every index, entry in result {
    entry.number == index + 1
      and entry.hour == hour_of(scenario, index)
      and entry.chance_so_far == cloud.chance_so_far(stages[index + 1])
  }

  claim every index, entry in result {
    entry.chance == cloud.chance_of_success(
      spots_at(stages[index], wakes, entry.hour),
      plan.sweeps(searches[index], scenario),
    )
  }

  history = weight_history(scenario, searches, wakes)
  List.filled_by(searches.size, index => {
    hour = hour_of(scenario, index)
    before = spots_at(history[index], wakes, hour)
    LogEntry {
      number: index + 1,
      hour,
      area: plan.sorties(searches[index]).sum(sortie => sortie.box.area()),
      chance: cloud.chance_of_success(before, plan.sweeps(searches[index], scenario)),
      chance_so_far: cloud.chance_so_far(history[index + 1]),
    }
  })
}

pub fn Exercise.searches_made(self) -> List<Plan> {
  if @stage is :found(_) { @empty_searches + [@plan] } else { @empty_searches }
}
