// The exercise that's on the trainee's desk, and all that follows from it.
import ./rules/exercise { Exercise }
import ./rules/presets { presets }

pub var current = Exercise { scenario: presets[0].scenario }

pub live scenario = @current.scenario
pub live empty_searches = @current.empty_searches
pub live hour = @current.hour()

pub live wakes = exercise.wakes_for(@scenario)
pub live clouds = exercise.clouds(@scenario, @empty_searches, @wakes)

// The cloud that the present search is planned over.
pub live spots = exercise.drifted(@clouds[@empty_searches.size], @wakes, F64(@hour))
