// A loss or a use that's only known to within a margin, since night use is only an estimate.

import ./pipe_map { PipeMap }

// `flow` ± `margin`, in liters per hour. They're wide enough for a sum over any map.
pub data Estimate { flow: i128, margin: i128 }

// What the whole district loses, if this is its flow at rest.
pub fn Estimate.of_district(map: PipeMap, flow: Int) -> Estimate {
  claim result.flow == flow - map.night_use() and result.margin == map.margin()

  Estimate {
    flow: flow - map.pipes.sum(pipe => i128(pipe.night_use)),
    margin: map.pipes.sum(pipe => i128(pipe.use_margin)),
  }
}

// Whether even the least that it could be is enough to tell.
pub fn Estimate.is_sure(self, telling_drop: Int) -> Bool { @least() >= telling_drop }

// Whether even the most that it could be is too small to tell.
pub fn Estimate.is_clear(self, telling_drop: Int) -> Bool { @most() < telling_drop }

// Whether it's so far below zero that a reading or a margin has to be wrong.
pub fn Estimate.is_impossible(self, telling_drop: Int) -> Bool { @most() <= -telling_drop }

pub fn Estimate.least(self) -> i128 { @flow - @margin }
pub fn Estimate.most(self) -> i128 { @flow + @margin }

// What's left without a part. The two errors may not cancel, so the margins add up.
pub fn Estimate.less(self, part: Estimate) -> Estimate {
  Estimate { flow: @flow - part.flow, margin: @margin + part.margin }
}
