// The part of the day that a timeline covers, and how its player counts frames.
must not panic

import ./timecode { FrameNumber, Hours, Label, label_of, last_frame }

// Its first and last frames. It can't cross midnight.
pub data Timeline { start: FrameNumber, end: FrameNumber } where start <= end

pub const whole_day = Timeline { start: 0, end: last_frame }

// How many real frames before a marker a jump to it lands.
pub type PreRoll = Int where 0 <= it <= 1800

Timeline is Shown {
  fn text(self) -> Text { "{label_of(@start)} to {label_of(@end)}" }
}

pub fn Timeline.has(self, frame: FrameNumber) -> Bool { @start <= frame <= @end }

// The number that the player knows a frame by.
pub fn Timeline.number_of(self, frame: FrameNumber) -> Size {
  require @has(frame)

  claim @start + result == frame

  frame - @start
}

// The frame that the player knows by a number, if the timeline has one.
pub fn Timeline.frame_at(self, number: Int) -> FrameNumber? {
  claim (result is not none) == (@start <= @start + number <= @end)
  claim if result is some(frame) { frame == @start + number }

  if 0 <= number <= @number_of(@end) { @start + number } else { none }
}

// The frame that's a pre-roll before this one, or the start if the timeline begins later than that.
pub fn Timeline.roll_back(self, frame: FrameNumber, pre_roll: PreRoll) -> FrameNumber {
  require @has(frame)

  claim result == if frame - @start >= pre_roll { frame - pre_roll } else { @start }

  max(frame - pre_roll, @start)
}

// Whether a typed label may be given these hours, and is then inside the timeline once it's
// snapped.
spec fn fits(timeline: Timeline, typed: Label, has_hours: Bool, hours: Hours) -> Bool {
  (hours == typed.hours or not has_hours)
    and timeline.start <= Label { ..typed, hours }.snapped().frame_number() <= timeline.end
}

// Returns the label that a typed one stands for, which may be one that's skipped, or none if it
// can't land inside. If it was typed without hours, it takes the earliest that serve.
pub fn Timeline.place(self, typed: Label, has_hours: Bool) -> Label? {
  claim if result is some(label) {
    label == Label { ..typed, hours: label.hours } and fits(self, typed, has_hours, label.hours)
  }

  claim every hours: Hours {
    if fits(self, typed, has_hours, hours) { result is some(label) and label.hours <= hours }
  }

  claim if self == whole_day and (has_hours or typed.hours == 0) { result == some(typed) }

  for hours in 0..24 {
    if has_hours and hours != typed.hours { continue }
    label = Label { ..typed, hours }
    if @has(label.snapped().frame_number()) { return label }
  }

  none
}
