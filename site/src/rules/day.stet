// One afternoon in one square, from a freshly greased pole until the prizes or the sunset.
import ./attempt { Attempt }
import ./crowd
import ./drift { Drift }
import ./grease { Grease }
import ./ladder { Ladder }
import ./lanes { Lanes }
import ./neighbor {
  Neighbor, are_grounded, is_anybody_at_the_top, nobody_reaches_the_top, rise_only_over_others,
}
import ./plan { Plan }
import ./prizes { Prize }
import ./room
import ./square { tick_seconds, ticks_per_second }
import ./supply
import ./tumble { Style }

pub const sunset_tick = 6 * 60 * ticks_per_second

// After a fall, nobody starts a new tower until the old one has finished landing.
const landing_ticks = 4 * ticks_per_second

const slide_styles: [Style; 5] = [:fan, :banana, :fan, :noodle, :carpet]

pub type Phase = playing | won | lost
pub data Fall { style: Style, size: Size, tick: Int }

// `ended_at` is the tick at which the day was won or lost.
pub type Day {
  pub readonly seed: u32,
  pub readonly plan: Plan,
  pub readonly people: List<Neighbor>,
  pub readonly grease: Grease,
  pub readonly prizes: List<Prize>,
  pub lanes: Lanes,
  pub readonly attempt: Attempt = Attempt(),
  pub readonly falls: List<Fall> = [],
  pub readonly phase: Phase = :playing,
  pub readonly tick: Int = 0,
  pub readonly ended_at: Int? = none,
  drift: Drift,
}
  claim @people.size == 20_000, @grease.on_people.size == 20_000
  // Everybody is on the ground, on somebody else in the tower, or sliding.
  claim @attempt.has_the_climbers(@people)
  claim @attempt.holds_up(@people)
  claim @attempt.is_in_line(@people)
  claim are_grounded(@people)
  // The prizes stay on the pole unless the day has been won.
  claim @phase == :won or every prize in @prizes { prize.holder is none }
  // Whatever happens in a day, the grease adds up to the same, and the pole gets no greasier.
  claim every method { @grease.is_conserved_since(old @grease) }
  claim every method { identical(@plan, old @plan) }

pub fn Day.new(seed: u32) -> Day {
  claim result.phase == :playing, result.tick == 0, result.seed == seed
  claim result.has_nobody_in_a_wall()
  claim result.grease.on_people.all(drops => drops == 0)
  claim supply.shirts_to_win(result.grease.on_pole) <= result.people.size

  // Everybody starts on their feet, inside the square and outside every fixture.
  claim every person in result.people {
    person.stance == :standing
      and person.at.x.abs() <= square.corner.x
      and person.at.y.abs() <= square.corner.y
      and every fixture in result.plan.fixtures {
        (person.at - fixture.at).length() - fixture.kind.radius >= 0
      }
  }

  plan = Plan(seed)
  people = crowd.gather(plan, seed)
  Day {
    seed,
    lanes: Lanes(plan.walls),
    drift: Drift(people, plan.walls),
    plan,
    people,
    grease: supply.grease_the_pole(seed),
    prizes: prizes.hang(seed),
  }
}

pub fn Day.seconds(self) -> F32 { F32(@tick) * tick_seconds }

pub spec fn Day.differs_only_in_lanes(self, other: Day) -> Bool {
  identical(self, Day { ..other, lanes: @lanes })
}

pub spec fn Day.ends_by_sunset(self) -> Bool {
  match @phase {
    :playing => @tick < sunset_tick
    :won => @ended_at is some(tick) and tick <= sunset_tick
    :lost => @ended_at == sunset_tick
  }
}

pub spec fn Day.has_nobody_in_a_wall(self) -> Bool {
  every person in @people { not @plan.walls.stand_on(person.at) }
}

pub fn Day.step(edit self) {
  // Nobody gets into a wall or across one, on the ground or in the air.
  claim if (old self).has_nobody_in_a_wall() {
    @has_nobody_in_a_wall()
      and every who, person in @people { @plan.walls.let_through((old @people)[who].at, person.at) }
  }

  // However anybody sweeps, a crowd takes up room.
  claim room.overfill_no_patch(
    @people.map(room.tile_taken_by),
    (old @people).map(person => person.at),
  )

  // Grease moves in two parts of a step, and each says what has to be touching.
  claim never uses Grease.wipe except [Day.climb]
  claim never uses Grease.brush except [crowd.jostle]
  claim never uses Grease.tread except [crowd.jostle]
  claim @grease.is_trodden_only_by(@people, old @grease)

  // Nobody rises without somebody underneath, and `step_up` says that the two have to touch.
  claim rise_only_over_others(@people, old @people)
  claim never uses Ladder.climb except [Attempt.step_up]

  // The only way out of a tower is to slide, and the only way out of a slide is to laugh.
  claim every who, person in @people {
    was = (old @people)[who].stance
    (was != :climbing or person.stance is :climbing | :sliding)
      and (was != :sliding or person.stance is :sliding | :laughing)
  }

  // A day ends once, by sunset, and it takes somebody at the top to win it or to untie a prize.
  claim @tick == old @tick + 1
  claim if (old self).ends_by_sunset() { @ends_by_sunset() }
  claim if old @phase != :playing { @phase == old @phase }
  claim if old @phase == :playing and @phase == :won { is_anybody_at_the_top(@people) }
  claim @phase == :won or nobody_reaches_the_top(@people, old @people)
  claim @prizes.size == old @prizes.size
  claim every k, prize in @prizes {
    match (old @prizes)[k].holder {
      some(giver) => prize.is_in_reach_of(giver, @people, @plan.walls)
      none => prize.holder is none or is_anybody_at_the_top(@people)
    }
  }

  claim never uses prizes.pass_along except [Day.share_prizes]

  starts = @people.map(person => person.at)
  @tick += 1
  @lanes.step()
  if @tick % 10 == 1 { @drift.update(@people, @seconds()) }
  crowd.walk(edit @people, @grease, @lanes, @drift, @plan.walls)
  tumble.step(edit @people)
  if @phase == :playing { @climb() }
  crowd.jostle(edit @people, edit @grease, @plan, starts)
  spec taken = @people.map(room.tile_taken_by)
  if @phase == :won { @share_prizes() }
  if @phase == :playing and @tick >= sunset_tick {
    @end(:lost)
    @let_go(:pancake)
  }

  if @phase != :playing and @attempt.tower.size == 0 {
    for edit person in @people { person.is_keen = false }
  }

  prove every who, person in @people { room.tile_taken_by(person) == taken[who] }
  prove @people.map(room.tile_taken_by) == taken
}

fn Day.climb(edit self) {
  proved require @phase == :playing
  claim @tick == old @tick, @prizes == old @prizes
  claim @phase == :playing
    or (@phase == :won and @ended_at == @tick and is_anybody_at_the_top(@people))
  claim @phase == :won or nobody_reaches_the_top(@people, old @people)
  claim @grease.is_wiped_only_by(@people, old @grease),
    @grease.is_taken_only_by(@people, old @grease)
  claim @grease.on_ground == old @grease.on_ground
  claim rise_only_over_others(@people, old @people)
  claim every who, person in @people {
    was = (old @people)[who].stance
    person.stance == was or (was is :standing | :climbing and person.stance is :climbing | :sliding)
  }

  if @falls.last() is some(fall) and @tick < fall.tick + landing_ticks { return }
  match @attempt.step(edit @people, edit @grease) else return {
    :slide => @fall(slide_styles[@falls.size % slide_styles.size])
    :flop => @fall(:pancake)
    :summit => @end(:won)
  }
}

fn Day.fall(edit self, style: Style) {
  @falls.push(Fall { style, size: @attempt.tower.size, tick: @tick })
  @let_go(style)
}

fn Day.let_go(edit self, style: Style) {
  tumble.collapse(edit @people, style, @attempt.shove)
  @attempt = Attempt()
}

fn Day.end(edit self, phase: Phase) {
  proved require @phase == :playing

  (@phase, @ended_at) = (phase, @tick)
  @lanes.clear()

  // The nearest people rush in to meet the prizes.
  for edit person in @people {
    person.is_keen = person.at.length() < square.clearing_radius * 1.6
  }
}

// When the last prize is safely down, the winning tower slides too, for the fun of it.
fn Day.share_prizes(edit self) {
  proved require @phase == :won
  claim @prizes.size == old @prizes.size
  claim every who, person in @people { identical(person.at, (old @people)[who].at) }
  claim every who, person in @people {
    was = (old @people)[who].stance
    person.stance == was or (was == :climbing and person.stance == :sliding)
  }

  // Each prize goes from hand to hand, starting with somebody at the top.
  claim every k, prize in @prizes {
    match (old @prizes)[k].holder {
      some(giver) => prize.is_in_reach_of(giver, @people, @plan.walls)
      none => prize.holder is none or any giver in 0..@people.size {
        @people[giver].is_at_the_top() and prize.is_in_reach_of(giver, @people, @plan.walls)
      }
    }
  }

  if @attempt.summiteer(@people) is some(who) {
    prizes.untie(edit @prizes, who, @tick)
    if prizes.are_down(@prizes, @people) { @let_go(:banana) }
  }

  prizes.pass_along(edit @prizes, edit @people, @tick, @plan.walls)
}
