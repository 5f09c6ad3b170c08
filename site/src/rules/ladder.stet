// A human ladder. The first to join stands on the ground, the second climbs onto their shoulders,
// and each one after that clambers up all the others.

pub data Climber { who: Size, level: Size = 0 }

// The climber at each position is bound for the level with the same number, and stays there.
pub type Ladder { pub readonly climbers: List<Climber> }
  claim every position, climber in @climbers { climber.level <= position }
  // Everybody who's off the ground has somebody directly underneath.
  claim every climber in @climbers {
    climber.level == 0 or @climbers[climber.level - 1].level == climber.level - 1
  }

pub fn Ladder.new(who: Size) -> Ladder { Ladder { climbers: [Climber { who }] } }

pub fn Ladder.join(edit self, who: Size) {
  claim @climbers == old @climbers + [Climber { who, level: 0 }]

  @climbers.push(Climber { who })
}

// Moves a climber up by one level, if somebody else is in place to be stood on.
pub fn Ladder.climb(edit self, position: Size) {
  require position < @climbers.size
  spec before = old @climbers
  spec from = before[position].level
  spec has_shoulders = from != position and before[from].level == from
  claim @climbers.size == before.size and @climbers[position].who == before[position].who
  claim @climbers[position].level == (if has_shoulders { from + 1 } else { from })
  claim every other in 0..before.size { other == position or @climbers[other] == before[other] }

  level = @climbers[position].level
  if level < position and @climbers[level].level == level { @climbers[position].level += 1 }
}
