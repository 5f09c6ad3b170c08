// The referee watches a day for every rule that has a file in this folder.
import /site/src/rules/day { Day }
import /site/src/rules/plan { is_walled }
import ./crossings { Survey }
import ./crush
import ./frame { Frame }
import ./handovers
import ./hints
import ./laughter
import ./procession { Procession }
import ./shoulders
import ./slides { Scales }
import ./smears

// `seen` is the latest tick.
pub type Referee {
  seen: Frame,
  morning_drops: Int,
  survey: Survey,
  scales: Scales,
  procession: Procession,
}

pub fn Referee.new(morning: Day) -> Referee {
  (seen, walls) = (Frame(morning), morning.plan.walls)
  Referee {
    morning_drops: seen.on_pole.sum(),
    survey: Survey(walls.stretches),
    scales: Scales(seen),
    procession: Procession(if is_walled(morning.seed) { walls.yard } else { none }),
    seen,
  }
}

// Steps the day on by a tick, and returns any rule that this broke.
pub fn Referee.step(edit self, edit day: Day) -> Text? {
  if hints.foul(day) is some(foul) { return foul }
  day.step()
  before = replace(edit @seen, Frame(day))
  @procession.follow(@seen)
  shoulders.foul(before, @seen)
    else smears.foul(before, @seen)
    else laughter.foul(before, @seen)
    else handovers.foul(before, @seen)
    else @survey.foul(before, @seen)
    else crush.foul(@seen)
    else @scales.foul(@seen)
}

// Returns anything that's amiss once the day is over and the square has settled.
pub fn Referee.sum_up(self, is_won: Bool) -> Text? {
  drops = @seen.on_pole.sum() + @seen.on_people.sum() + @seen.on_ground.sum()
  if drops != @morning_drops { return "{@morning_drops} drops became {drops}" }
  if @seen.people.any(person => person.stance != :standing) { return "somebody never got up" }
  @procession.foul(@seen, is_won)
}
