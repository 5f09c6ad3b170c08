// The prizes. Once somebody's at the top, they go down the tower and around the square, from hand
// to hand.
import math { tau }
import random
import shading { Vec2, direction, sin }
import ./neighbor { Neighbor, arm_length, have_same_poses }
import ./square
import ./streets
import ./walls { Walls }

pub type PrizeKind = bicycle | kettle | rice | umbrella | radio | duck

// A prize with no holder is still on the pole. `stop` counts its stops on a tour of the square.
pub data Prize { kind: PrizeKind, holder: Size? = none, stop: Int = 0 }

const ticks_between_passes = 4
const ticks_to_untie = 20

pub fn hang(seed: u32) -> List<Prize> {
  claim every prize in result { prize.holder is none }

  var rng = random.new(seed), surprises: List<PrizeKind> = [:umbrella, :radio, :duck]
  rng.shuffle(edit surprises)
  var kinds = List<PrizeKind>()
  for surprise in surprises { kinds.extend([:bicycle, :kettle, :rice, surprise]) }
  kinds.map(kind => Prize { kind })
}

// The summiteer unties the prizes one at a time.
pub fn untie(edit prizes: [Prize], summiteer: Size, tick: Int) {
  if tick % ticks_to_untie != 0 { return }
  next = prizes.find_where(prize => prize.holder is none) else return
  prizes[next].holder = summiteer
}

pub fn are_down(prizes: [Prize], people: [Neighbor]) -> Bool {
  prizes.all(prize => prize.holder is some(who) and people[who].height == 0)
}

// Each holder hands their prize on toward its next stop, or walks it there if nobody's in reach.
// Where a wall is in the way, it goes by the gateways.
pub fn pass_along(edit prizes: [Prize], edit people: [Neighbor], tick: Int, walls: Walls) {
  claim have_same_poses(people, old people)
  claim every who, person in people { identical(person.at, (old people)[who].at) }
  claim every k, prize in prizes {
    was = (old prizes)[k]
    prize.kind == was.kind and match was.holder {
      some(giver) => prize.is_in_reach_of(giver, people, walls)
      none => prize.holder is none
    }
  }

  count = prizes.size
  for k, edit prize in prizes {
    invariant have_same_poses(people, old people)
    invariant every who, person in people { identical(person.at, (old people)[who].at) }
    invariant every later in k..count { prizes[later] == (old prizes)[later] }
    invariant every done in 0..k {
      was = (old prizes)[done]
      prizes[done].kind == was.kind and match was.holder {
        some(giver) => prizes[done].is_in_reach_of(giver, old people, walls)
        none => prizes[done].holder is none
      }
    }

    if (tick + k) % ticks_between_passes != 0 { continue }
    holder = prize.holder else continue
    stop = stop_on_tour(F32(k) / F32(count), prize.stop)
    if (stop - people[holder].at).length() < 12 { prize.stop += 1 }
    goal = streets.next_turn(people[holder].at, stop, walls)
    to_goal = goal - people[holder].at
    prize.holder = next_holder(people, holder, goal, walls)
    prove prize.is_in_reach_of(holder, people, walls)
    if prize.holder == holder and people[holder].stance == :standing {
      people[holder].velocity = to_goal.normalize_or_zero() * 8
    }
  }
}

// The tour zigzags around the pole, and each prize starts some `turns` into it.
fn stop_on_tour(turns: F32, stop: Int) -> Vec2 {
  direction(turns * tau + F32(stop) * 0.6) * square.corner
    * (0.6 + sin(F32(stop) * 2 + turns * 30) * 0.2)
}

spec fn can_join_hands(one: Neighbor, other: Neighbor) -> Bool {
  (one.at - other.at).length() < 2 * arm_length
    and (one.height - other.height).abs() < 2 * arm_length
}

// The giver still has it, or somebody does whose hand they can reach, with no wall between.
pub spec fn Prize.is_in_reach_of(self, giver: Int, people: [Neighbor], walls: Walls) -> Bool {
  @holder is some(holder)
    and (holder == giver
      or (people.get(holder) is some(one)
        and people.get(giver) is some(other)
        and can_join_hands(one, other)
        and walls.let_through(other.at, one.at)))
}

// Of the people in reach, the one who's lowest down and nearest to the goal.
fn next_holder(people: [Neighbor], holder: Size, goal: Vec2, walls: Walls) -> Size {
  claim result == holder or can_join_hands(people[result], people[holder])
  claim result == holder or walls.let_through(people[holder].at, people[result].at)

  giver = people[holder]
  var best = holder
  for who, person in people {
    if (person.at - giver.at).length() < 2 and (person.height - giver.height).abs() < 2 {
      is_nearer = remoteness(person, goal) < remoteness(people[best], goal)
      if is_nearer and walls.are_clear_of(giver.at, person.at) { best = who }
    }
  }

  best
}

fn remoteness(person: Neighbor, goal: Vec2) -> F32 {
  (goal - person.at).length() + person.height * 4
}
