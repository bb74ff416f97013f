// The part of the day that a timeline covers.
must not panic

import ./timecode { FrameNumber, label_of, last_frame }

// Its first and last frames. It can't cross midnight.
pub data Timeline { start: FrameNumber, end: FrameNumber } where start <= end

pub const whole_day = Timeline { start: 0, end: last_frame }

Timeline is Shown {
  fn text(self) -> Text { "{label_of(@start)} to {label_of(@end)}" }
}

pub fn Timeline.has(self, frame: FrameNumber) -> Bool { @start <= frame <= @end }
