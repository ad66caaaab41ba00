// Small villages for the tests of every module.
import ./channel { Channel, Days, Flow, Night }
import ./village { Ditch, FillMinutes, Plot, Seepage, Share }

// A channel that brings 600 liters in every minute, with night from 20:00 to 06:00.
pub fn steady_channel(days: Days = 1) -> Channel {
  Channel { days, night: Night { dusk: 20, dawn: 6 }, flow_by_hour: [Flow(10_000); 24] }
}

pub fn ditch(name: Str, fill: FillMinutes, drain: Size = 0, seepage: Seepage = 0) -> Ditch {
  Ditch { name, fill_minutes: fill, drain_minutes: drain, seepage }
}

pub fn field(name: Str, share: Share = 1, liters: Int? = none) -> Plot {
  Plot { name, kind: :field, share, need: if liters is some(n) { n * 1000 } else { none } }
}
