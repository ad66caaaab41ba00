// Shares one snow-fed channel among a village's fields, gardens and storage pond.
//
// Read a village with `parse`, or build one with `Village.new`. Then `plan` a cycle, `render` it,
// and `carry_forward` its night work and stored water before planning the next. Water is counted in
// milliliters, and time in minutes from the cycle's first dawn.

pub module

import ./src/channel
import ./src/gates
import ./src/layout
import ./src/planner
import ./src/pond_duty
import ./src/report
import ./src/rota
import ./src/shares
import ./src/storage
import ./src/timetable
import ./src/village
import ./src/village_file

// The channel.
pub type Channel = channel.Channel
pub type Days = channel.Days
pub type Flow = channel.Flow
pub type Hour = channel.Hour
pub type Milliliters = channel.Milliliters
pub type Night = channel.Night

// The village that draws from it.
pub type Village = village.Village
pub type Ditch = village.Ditch
pub type FillMinutes = village.FillMinutes
pub type Seepage = village.Seepage
pub type Plot = village.Plot
pub type Kind = village.Kind
pub type Share = village.Share
pub type Need = village.Need
pub type Outflow = village.Outflow
pub type Holding = village.Holding
pub type Household = village.Household

// A cycle's rota.
pub type Rota = rota.Rota
pub type Level = shares.Level
pub type Arrangement = layout.Arrangement
pub type Timetable = timetable.Timetable
pub type Slot = timetable.Slot
pub type Use = timetable.Use
pub type Watering = timetable.Watering
pub type Drainage = timetable.Drainage
pub type Release = timetable.Release
pub type PondNight = pond_duty.PondNight
pub type PondAccount = storage.PondAccount
pub type Move = gates.Move
pub type Action = gates.Action

// What can go wrong in reading, building and planning.
pub type Mistake = village_file.Mistake
pub type Problem = village.Problem
pub type Unreachable = rota.Unreachable

// Reads a village from its keeper's text. README.md describes the format.
pub fn parse(text: Str) -> Village fails Mistake { village_file.parse(text) }

// Plans the village's next cycle. README.md says what's proved of it.
pub fn plan(place: Village) -> Rota fails Unreachable { planner.plan(place) }

// Who opens and shuts which gate, in order of time.
pub fn moves(place: Village, planned: Rota) -> List<Move> {
  pond_duty.moves(place, planned.timetable, planned.pond_nights)
}

// The rota, written out for the village to read.
pub fn render(place: Village, planned: Rota) -> Text { report.render(place, planned) }

// Records a cycle's night duty, on crops and for ponds, so that the next plan makes up for it, and
// what each pond with an outlet ends with.
pub fn carry_forward(edit place: Village, planned: Rota) { rota.carry_forward(edit place, planned) }
