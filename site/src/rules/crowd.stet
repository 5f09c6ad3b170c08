// How people on their feet get around: where they want to go, and who they bump into on the way.
import random
import shading { Vec2, noise, smoothstep, vec2 }
import ./barrier
import ./drift { Drift }
import ./grease { Grease }
import ./lanes { Lanes }
import ./nearby { Nearby }
import ./neighbor { Neighbor, climbers_stay_put, have_same_poses }
import ./plan { Plan }
import ./room
import ./square { clearing_radius, neighbor_count, tick_seconds, tile_count }
import ./tumble
import ./walls { Walls }

const running_speed: F32 = 9
const elbow_room: F32 = 0.95
const jam_squeeze: F32 = 0.9

// How far a greasy person can spot a way out from.
const exit_sight: F32 = 36

// Everybody arrives, and takes one of the best tiles to watch from.
pub fn gather(plan: Plan, seed: u32) -> List<Neighbor> {
  claim result.size == neighbor_count
  claim every person in result {
    can_watch_from(plan, person.at) and person.stance == :standing and person.height == 0
  }

  var rng = random.new(seed)
  patches = vec2(F32(rng.below(100)), F32(rng.below(100)))
  spots = List.filled_by(tile_count, tile => {
    (x, y) = rng.float32_pair()
    at = square.center_of(tile) + (vec2(x, y) - 0.5) * 0.7
    (at, appeal(at) + noise(at * 0.06 + patches) * 0.7 + F32(rng.float()))
  })

  var ranking =
    List.filled_by(tile_count, tile => tile).filter(tile => can_watch_from(plan, spots[tile].0))
  if ranking.size < neighbor_count { panic("A street plan has to leave room for everybody.") }
  ranking.sort_by_int(tile => (spots[tile].1 * -10_000).to_int_clamped())

  // People who stand together are kept together in the list, which makes them quicker to compare.
  ranking[..neighbor_count].sorted().map(tile => Neighbor { at: spots[tile].0 })
}

fn can_watch_from(plan: Plan, at: Vec2) -> Bool {
  at.length() >= clearing_radius and plan.is_open(at)
}

fn appeal(at: Vec2) -> F32 {
  toward_walls = at / square.corner
  smoothstep(1.15, 0.75, (toward_walls * toward_walls).length())
}

// Everyone who's standing takes a step.
pub fn walk(edit people: [Neighbor], grease: Grease, lanes: Lanes, drift: Drift, walls: Walls) {
  claim have_same_poses(people, old people), climbers_stay_put(people, old people)

  exits = lanes.exits()
  for who, edit person in people {
    if person.stance != :standing { continue }
    wanted = match choose_way(edit person, grease.is_greasy(who), lanes, exits, walls) {
      some(way) => way * (pace(who) * headway(person, way))
      none => drift.velocity_at(person.at)
    }

    person.velocity = person.velocity.mix(wanted, 0.16)
    person.at += person.velocity * tick_seconds
  }
}

fn pace(who: Size) -> F32 { running_speed * (0.85 + F32(who % 16) * 0.02) }

// People who are going in slow to a stop in a crush, and so form a queue. Those going out push on.
fn headway(person: Neighbor, way: Vec2) -> F32 {
  max(1 - person.squeeze / jam_squeeze, if way.dot(person.at) < 0 { 0 } else { 0.2 })
}

// The way that someone is running, or none if they're only milling around. A lane that brings them
// near the pole makes them keen to climb, and they stay keen until another one leads them away.
// Only the greasy take an exit, and clean shirts shrink back to let them by. Nobody makes for an
// exit that a wall hides, and whoever loses sight of the pole gives up on it.
fn choose_way(
  edit person: Neighbor,
  is_greasy: Bool,
  lanes: Lanes,
  exits: [Vec2],
  walls: Walls,
) -> Vec2? {
  if lanes.flow_at(person.at) is some(flow) {
    distance = person.at.length()
    if flow.is_exit and not is_greasy {
      if not person.is_keen and flow.aside != Vec2.zero() { return flow.aside * 0.3 }
    } else {
      person.is_keen = not flow.is_exit and distance < clearing_radius + 8
      if not person.is_keen or distance > clearing_radius { return flow.way }
    }
  }

  if not person.is_keen { return none }
  goal = if is_greasy { exit_in_sight(person.at, exits, walls) } else { none }
  if goal is none and not walls.is_in_yard(person.at) and walls.hide(person.at, Vec2.zero()) {
    person.is_keen = false
    return none
  }

  ((goal else Vec2.zero()) - person.at).normalize_or_zero()
}

fn exit_in_sight(from: Vec2, exits: [Vec2], walls: Walls) -> Vec2? {
  claim if result is some(exit) { not walls.hide(from, exit) }

  var nearest: Vec2? = none, least = exit_sight * exit_sight
  for exit in exits {
    if (exit - from).length_squared() < least and not walls.hide(from, exit) {
      (nearest, least) = (exit, (exit - from).length_squared())
    }
  }

  nearest
}

// People elbow each other apart and out of the fixtures, and smear whatever they touch. `starts`
// has where each was when the tick began. The walls hold them back before they can touch anybody,
// and again before they tread, and so does a crush that has no room for them.
pub fn jostle(edit people: [Neighbor], edit grease: Grease, plan: Plan, starts: [Vec2]) {
  claim grease.total == old grease.total, grease.on_pole == old grease.on_pole
  claim grease.is_trodden_only_by(people, old grease)
  claim are_only_bowled_over(people, old people), climbers_stay_put(people, old people)
  claim barrier.cross_no_wall(people, starts, plan.walls)
  claim room.overfill_no_patch(people.map(room.tile_taken_by), starts)

  // Even a slide that would have cleared a wall is back on its own side before it meets anybody.
  claim before Nearby.new(bodies) { barrier.cross_no_wall(bodies, starts, plan.walls) }

  barrier.hold_back(edit people, starts, plan.walls)
  for edit person in people { person.squeeze = 0 }
  Nearby(people).each_pair((one, other) => {
    // These are the bodies as they are at this moment, and not a copy.
    claim (old people)[one].touches((old people)[other]) or identical(grease, old grease)

    // Nobody is smeared, elbowed or bowled over across a wall.
    claim plan.walls.let_through((old people)[one].at, (old people)[other].at)
      or (identical(grease, old grease) and identical(people, old people))

    if (people[one].at - people[other].at).length_squared() >= elbow_room * elbow_room { return }
    if not plan.walls.are_clear_of(people[one].at, people[other].at) { return }
    grease.brush(people, one, other)
    if people[one].can_be_pushed() and people[other].can_be_pushed() {
      bump(edit people, one, other, plan.walls)
    }
  })

  for edit person in people {
    if person.stance != :climbing { person.at = plan.nearest_open(person.at) }
  }

  barrier.hold_back(edit people, starts, plan.walls)
  room.turn_back(edit people, starts)
  for who in 0..people.size { grease.tread(people, who) }
}

// Nobody has gone up or down, and only somebody who was standing has a new stance, which is a
// slide.
spec fn are_only_bowled_over(people: [Neighbor], before: [Neighbor]) -> Bool {
  people.size == before.size and every who, person in people {
    was = before[who]
    identical(person.height, was.height)
      and (person.stance == was.stance or (was.stance == :standing and person.stance == :sliding))
  }
}

fn bump(edit people: [Neighbor], one: Size, other: Size, walls: Walls) {
  claim are_only_bowled_over(people, old people)
  claim every who, person in people {
    who == one or who == other or identical(person, (old people)[who])
  }

  gap = people[one].at - people[other].at
  overlap = elbow_room - gap.length()
  push = (gap.normalize() else vec2(1, 0)) * (overlap * 0.35)
  people[one].at = barrier.nudge(people[one].at, push, walls)
  people[other].at = barrier.nudge(people[other].at, push * -1, walls)
  people[one].squeeze += overlap
  people[other].squeeze += overlap
  tumble.bowl_over(edit people, one, other)
  tumble.bowl_over(edit people, other, one)
}
