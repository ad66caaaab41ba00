// Turns a timetable into the openings and shuttings of gates that carry it out. Every ditch, plot
// and outlet has one gate, and all of them are shut before the cycle and after it.
import ./timetable { Drainage, Timetable, Watering }
import ./village { Village }

pub type Action =
  | open_ditch(ditch: Size)
  | open_plot(minutes: Size, poured: Int)
  | open_outlet(pond: Size, minutes: Size, let_out: Int)
  | shut_ditch(ditch: Size)
  | shut_plot(Drainage)
  | shut_outlet(pond: Size)

// One thing for a household to do, for the turn of `plot`. For an outlet, that's the crop's turn.
pub data Move { minute: Size, plot: Size, household: Size, action: Action }

fn by_holder(village: Village, minute: Size, plot: Size, take action: Action) -> Move {
  Move { minute, plot, household: village.holdings[plot].household, action }
}

// The moves in order of time, each by its plot's holder until pond_duty hands out the pond's
// nights. The last turn's ditches may go on draining past the cycle's end.
pub fn moves(village: Village, timetable: Timetable) -> List<Move> {
  runs = outlet_runs(timetable)
  var all = runs.map(run => by_holder(village, run.end, run.last_crop, :shut_outlet(run.pond)))
  for slot in timetable.slots {
    match slot.use {
      :idle => {}
      :filling(plot, ditch) => all.push(by_holder(village, slot.start, plot, :open_ditch(ditch)))
      :watering(turn) => {
        action: Action = :open_plot(slot.end - slot.start, turn.poured)
        all.push(by_holder(village, slot.start, turn.plot, action))
        all.append(closing_moves(village, turn, slot.end))
      }
    }
  }

  for run in runs {
    action: Action = :open_outlet(run.pond, run.end - run.start, run.water)
    all.push(by_holder(village, run.start, run.first_crop, action))
  }

  // The sort is stable, so within a minute one turn's gates are shut before the next one's open,
  // and an outlet is never open without a crop's gate.
  all.sort_by(move => move.minute)
  all
}

// A spell in which an outlet is open, which may last through the turns of several crops.
type Run { pond: Size, start: Size, end: Size, first_crop: Size, last_crop: Size, water: Int }

fn outlet_runs(timetable: Timetable) -> List<Run> {
  var runs = List<Run>(), latest = Map<Size, Size>()  // each pond's latest run
  for slot in timetable.slots {
    :watering(turn) = slot.use else continue
    for release in turn.releases {
      (pond, start, end) = (release.pond, slot.start, slot.start + release.minutes)
      if latest.get(pond) is some(at) and runs[at].end == start {
        runs[at] = Run {
          ..runs[at],
          end,
          last_crop: turn.plot,
          water: runs[at].water + release.water,
        }
      } else {
        latest[pond] = runs.size
        runs.push(Run {
          pond,
          start,
          end,
          first_crop: turn.plot,
          last_crop: turn.plot,
          water: release.water,
        })
      }
    }
  }

  runs
}

// The top gate is shut first, and each gate below it once the ditch above has drained. A ditch
// drains at least as fast as it fills, so a later turn's water never finds one of these still open.
fn closing_moves(village: Village, turn: Watering, end: Size) -> List<Move> {
  var closing = List<Move>(), minute = end
  for ditch in turn.drainage.ditches {
    closing.push(by_holder(village, minute, turn.plot, :shut_ditch(ditch)))
    minute += village.ditches[ditch].drain_minutes
  }

  action: Action = :shut_plot(turn.drainage)
  closing.push(by_holder(village, end + turn.drainage.minutes, turn.plot, action))
  closing
}
