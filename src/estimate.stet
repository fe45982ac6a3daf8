// A loss that's only known to within a margin, since night use is only an estimate.

import ./pipe_map { PipeMap }

// A loss of `leak` ± `margin`, in liters per hour. They're wide enough for a sum over any map.
pub data Estimate { leak: i128, margin: i128 }

// What the whole district loses, if this is its flow at rest.
pub fn Estimate.of_district(map: PipeMap, flow: Int) -> Estimate {
  claim result.leak == flow - map.night_use() and result.margin == map.margin()

  Estimate {
    leak: flow - map.pipes.sum(pipe => i128(pipe.night_use)),
    margin: map.pipes.sum(pipe => i128(pipe.use_margin)),
  }
}

// Whether even the least that it could be is enough to tell.
pub fn Estimate.is_sure(self, telling_drop: Int) -> Bool { @leak - @margin >= telling_drop }

// Whether even the most that it could be is too small to tell.
pub fn Estimate.is_clear(self, telling_drop: Int) -> Bool { @most() < telling_drop }

// Whether it's so far below zero that a reading or a margin has to be wrong.
pub fn Estimate.is_impossible(self, telling_drop: Int) -> Bool { @most() <= -telling_drop }

pub fn Estimate.most(self) -> i128 { @leak + @margin }

// What's left without a part. The two errors may not cancel, so the margins add up.
pub fn Estimate.less(self, part: Estimate) -> Estimate {
  Estimate { leak: @leak - part.leak, margin: @margin + part.margin }
}
