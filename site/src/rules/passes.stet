// When a craft that's running its tracks passes a raft that's drifting. Times are in hours since
// the launch.
import ./sea { Point }
import ./search_box { Footprint }
import ./sortie { Sortie }

// Every craft is home within this time.
pub const hours_followed = 6

// Where a raft is at the launch, and at each whole hour after it. Between those it goes straight.
pub type Course = [Point; hours_followed + 1]

// When the craft begins and ends one track. `way` is 1 along the box's heading, and -1 against it.
data Track { begins: F64, ends: F64, way: F64 }

type Hour = Int where 0 <= it < hours_followed

// The tracks that the craft is on during one hour.
data Shift { hour: Hour, first: Int, last: Int }

// A sortie's timetable, worked out once to test thousands of rafts against.
pub type Schedule { footprint: Footprint, spacing: F64, tracks: List<Track>, shifts: List<Shift> }

pub fn Schedule.new(sortie: Sortie) -> Schedule {
  (footprint, route) = (sortie.box.footprint(), sortie.route)
  hours = route.hours_to_waypoints()
  tracks = List.filled_by(sortie.tracks, i => Track {
    begins: hours[2 * i + 1],
    ends: hours[2 * i + 2],
    way: if footprint.ahead(route.waypoints[2 * i + 2].point()) > 0.0 { 1.0 } else { -1.0 },
  })

  shifts = List.filled_by(hours_followed, hour => hour).filter_map(hour => Shift {
    hour,
    first: try tracks.find_where(track => track.overlaps(hour)),
    last: try tracks.find_last_where(track => track.overlaps(hour)),
  })

  Schedule { footprint, spacing: sortie.spacing(), tracks, shifts }
}

fn Track.overlaps(self, hour: Int) -> Bool { @begins <= F64(hour + 1) and @ends >= F64(hour) }

pub data Pass { track: Int, hours: F64 }

// Every time that the craft passes the raft, in order.
pub fn Schedule.passes(self, course: Course) -> List<Pass> {
  // Each is on a track of its own, and is when the craft draws level with a raft in that strip.
  claim every later in 0..result.size {
    every earlier in 0..later { result[earlier].track < result[later].track }
  }

  claim every pass in result {
    0 <= pass.track < @tracks.size and identical(@pass_on(pass.track, course), some(pass.hours))
  }

  var found = List<Pass>(), next = 0

  // In each hour, only a track whose strip the raft comes into is worth trying.
  for shift in @shifts {
    (early, late) = (course[shift.hour], course[shift.hour + 1])
    if @footprint.stays_off_an_end(early, late) { continue }
    (from, to) = (@strip_at(@footprint.across(early)), @strip_at(@footprint.across(late)))
    for track in max(next, max(shift.first, min(from, to)))..=min(shift.last, max(from, to)) {
      if @pass_on(track, course) is some(hours) { found.push(Pass { track, hours }) }
      next = track + 1
    }
  }

  found
}

// When the craft passes the raft on this track, if it does.
fn Schedule.pass_on(self, track: Int, course: Course) -> F64? {
  hours = try @draws_level(@tracks[track], course)
  if @strip_at(@footprint.across(position_at(course, hours))) == track { hours } else { none }
}

// The track that's within half a spacing of a point so far to starboard of the box's center. The
// line between two belongs to the later. Off the box's sides, it's a number that no track has.
fn Schedule.strip_at(self, across: F64) -> Int {
  if across < -@footprint.half_width { return -1 }
  if across > @footprint.half_width { return @tracks.size }
  ((across + @footprint.half_width) / @spacing).to_int_clamped(0, @tracks.size - 1)
}

// When the craft is abreast of the raft, however far to the side. Any craft is faster than any
// raft, so its lag only shrinks, and it does so steadily between whole hours.
fn Schedule.draws_level(self, track: Track, course: Course) -> F64? {
  var from = track.begins, lag = @lag(track, course, track.begins)
  if lag < 0.0 { return none }
  while from < track.ends {
    to = min(from.floor() + 1.0, track.ends)
    later_lag = @lag(track, course, to)
    if later_lag <= 0.0 { return from + (to - from) * lag / (lag - later_lag) }
    (from, lag) = (to, later_lag)
  }

  none
}

// How far the craft is behind the raft, along a track.
fn Schedule.lag(self, track: Track, course: Course, hours: F64) -> F64 {
  share_run = (hours - track.begins) / (track.ends - track.begins)
  track.way * @footprint.ahead(position_at(course, hours))
    - @footprint.half_length * (2.0 * share_run - 1.0)
}

// A raft that lies still keeps its position exactly, so rounding can't move it to another strip.
fn position_at(course: Course, hours: F64) -> Point {
  hour = hours.to_int_clamped(0, hours_followed - 1)
  course[hour] + (course[hour + 1] - course[hour]) * (hours - F64(hour))
}
