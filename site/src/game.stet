// The game as the page sees it. This module runs as Wasm, which keeps the twenty thousand people to
// itself, and hands the page only what it needs to draw them.
import shading { Vec2, mix, smoothstep }
import ./figures { Cast, Lineup }
import ./lookout { Lookout }
import ./report { Report }
import ./rules/auntie { Auntie }
import ./rules/day { Day, sunset_tick }
import ./rules/grease { armful, greasy_from }
import ./rules/kettles { grace_ticks }
import ./rules/lanes { Arrow }
import ./rules/square { tick_seconds }
import ./trophies { Trophy }

pub type Order = sweep_to(Vec2) | end_sweep | rub_out | let_auntie_steer(Bool) | ask_auntie

// `auntie` is none while the player is steering. Once she has helped after the first ten seconds,
// by steering or with a hint, the day earns nothing.
pub unique type Game {
  day: Day,
  cast: Cast,
  trophies: List<Trophy>,
  lookout: Lookout = Lookout {},
  auntie: Auntie? = Auntie(),
  has_auntie_helped: Bool = false,
}
  claim @day.ends_by_sunset(), @day.has_nobody_in_a_wall()
  claim every method { @day.grease.is_conserved_since(old @day.grease) }

export fn Game.new(seed: u32) -> Game {
  claim any Day.new(asked) returned morning { asked == seed and identical(result.day, morning) }
  claim not result.has_auntie_helped

  day = Day(seed)
  Game { cast: Cast(day), trophies: trophies.hang(day), day }
}

export fn Game.obey(edit self, order: Order) {
  // An order moves nobody and nothing. It only changes the lanes, and who's laying them.
  claim @day.differs_only_in_lanes(old @day)

  // A hint is only for a player who's steering a day that's still undecided. It leaves them
  // steering, and after the first ten seconds the day stops counting. No other order costs that.
  spec gets_hint = order == :ask_auntie and old @auntie is none and old @day.phase == :playing
  claim if order == :ask_auntie and not gets_hint { identical(self, old self) }
  claim if gets_hint { @auntie is none }
  claim @has_auntie_helped == (old @has_auntie_helped or (gets_hint and old @day.tick >= 10 * 30))

  // It's her hint for the day as it stands, laid over the lanes that were there.
  claim if gets_hint {
    any auntie.give_hint(today) returned hint {
      identical(today, old @day)
        and @day.lanes.are_laid_over(old @day.lanes, hint.way_in + hint.way_out)
    }
  }

  // Somebody who's only watching Auntie changes nothing, unless they rub out her lanes.
  claim if old @auntie is not none and @auntie is not none and order is not :rub_out {
    identical(self, old self)
  }

  match order {
    :sweep_to(place) => {
      // The player takes over by sweeping, and Auntie rubs out the lanes if she has had a turn.
      if @auntie.take() is some(marshal) and marshal.has_had_a_turn { @day.lanes.clear() }
      @day.lanes.sweep_to(place)
    }
    :end_sweep => if @auntie is none { @day.lanes.end_sweep() }
    :rub_out => @day.lanes.clear()
    :let_auntie_steer(should_steer) => {
      if should_steer == (@auntie is not none) { return }
      @auntie = if should_steer { Auntie() } else { none }
      @day.lanes.end_sweep()
    }
    :ask_auntie => {
      if @auntie is not none or @day.phase != :playing { return }
      if @day.tick >= grace_ticks { @has_auntie_helped = true }
      @day.lanes.lay_over(auntie.give_hint(@day).arrows())
    }
  }
}

export fn Game.step(edit self) {
  // Apart from the lanes, this is one step of the day, so it keeps all that `Day.step` claims.
  claim Day.step.calls.size == 1
  claim before Day.step(today) { today.differs_only_in_lanes(old @day) }
  claim any Day.step(today) returned _ { identical(today, @day) }

  // A step stops the day counting just when Auntie steers it after ten seconds, and for good.
  spec is_late = old @day.phase == :playing and old @day.tick >= 10 * 30
  claim @has_auntie_helped == (old @has_auntie_helped or (is_late and old @auntie is not none))
  claim if old @auntie is none { Auntie.steer never called }

  @cast.remember_places(@day)
  if edit @auntie is some(marshal) {
    if @day.phase == :playing and @day.tick >= grace_ticks { @has_auntie_helped = true }
    marshal.steer(edit @day)
  }

  @day.step()
  trophies.follow(edit @trophies, @day)
  @lookout.follow(@day.people, @day.prizes[0].holder)
}

export fn Game.report(self) -> Report {
  claim result.is_players_win() == (@day.phase == :won and not @has_auntie_helped)
  claim result.seed == @day.seed

  Report(@day, @auntie is not none, has_auntie_helped: @has_auntie_helped)
}

// What there is to see. `grime` is 1 for a tile that's just become greasy, `coat` is the armfuls of
// grease on each level of the pole, and `lateness` is 1 at sunset.
pub data Snapshot {
  lineup: Lineup,
  grime: List<F32>,
  coat: List<F32>,
  trophies: List<Trophy>,
  lookout: Lookout,
  seconds: F32,
  lateness: F32,
  party_seconds: F32,
  arrows: List<Arrow>,
  aunties_hand: Vec2?,
}

export fn Game.snapshot(self) -> Snapshot {
  Snapshot {
    lineup: @cast.line_up(@day),
    grime: @day.grease.on_ground.map(drops => F32(drops) / greasy_from),
    coat: @day.grease.on_pole.map(drops => F32(drops) / armful),
    trophies: @trophies,
    lookout: @lookout,
    seconds: @day.seconds(),
    lateness: @lateness(),
    party_seconds: @party_seconds(),
    arrows: @day.lanes.arrows,
    aunties_hand: @auntie?.hand,
  }
}

// How long ago the day was won, or 0 if it hasn't been.
fn Game.party_seconds(self) -> F32 {
  if @day.phase == :won and @day.ended_at is some(tick) {
    F32(@day.tick - tick) * tick_seconds
  } else {
    0
  }
}

// After a win, the sun hurries to the rooftops and stays there to watch.
fn Game.lateness(self) -> F32 {
  mix(min(F32(@day.tick) / sunset_tick, 1.1), 0.91, smoothstep(0, 14, @party_seconds()))
}
