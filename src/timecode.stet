// Drop-frame timecode at 29.97 frames a second, and the frame numbers that it labels.
//
// Labels count 30 frames to the second, which is slightly too many. To keep up with the clock, the
// first two labels of each minute are skipped, except in every tenth minute. No frame is dropped.
must not panic

const labels_per_second = 30
const labels_per_minute = 60 * labels_per_second
const skipped_per_minute = 2
const frames_per_short_minute = labels_per_minute - skipped_per_minute
const frames_per_ten_minutes = labels_per_minute + 9 * frames_per_short_minute
const frames_per_day = 24 * 6 * frames_per_ten_minutes

// Frame 0 has the label 00:00:00;00. The player counts from its timeline's start instead, so show
// and print a frame by `Timeline.number_of`.
pub type FrameNumber = Int where 0 <= it < frames_per_day

pub const last_frame: FrameNumber = frames_per_day - 1

pub type Hours = Int where 0 <= it < 24
pub type Minutes = Int where 0 <= it < 60
pub type Seconds = Int where 0 <= it < 60
pub type Frames = Int where 0 <= it < labels_per_second

// Every field is in range, but the label may be one that's skipped.
pub data Label { hours: Hours, minutes: Minutes, seconds: Seconds, frames: Frames }

Label is Shown {
  fn text(self) -> Text {
    "{@hours.zero_pad(2)}:{@minutes.zero_pad(2)}:{@seconds.zero_pad(2)};{@frames.zero_pad(2)}"
  }
}

// Whether drop-frame ever shows this label, in the words of the spec.
pub spec fn exists(label: Label) -> Bool {
  label.minutes % 10 == 0 or label.seconds > 0 or label.frames >= 2
}

// The label's eight digits as one number, so a later label has a larger one.
pub spec fn as_number(label: Label) -> Int {
  label.hours * 1_000_000 + label.minutes * 10_000 + label.seconds * 100 + label.frames
}

pub fn Label.is_skipped(self) -> Bool {
  claim result == not exists(self)

  @seconds == 0 and @frames < skipped_per_minute and @minutes % 10 != 0
}

pub fn Label.frame_number(self) -> FrameNumber {
  proved require exists(self)

  minutes = @hours * 60 + @minutes
  skipped = skipped_per_minute * (minutes - minutes / 10)
  minutes * labels_per_minute + @seconds * labels_per_second + @frames - skipped
}

pub fn label_of(frame: FrameNumber) -> Label {
  claim exists(result)

  // Each ten minutes is one full minute, and then nine short ones.
  within = frame % frames_per_ten_minutes
  short_minutes_begun = if within < labels_per_minute {
    0
  } else {
    (within - labels_per_minute) / frames_per_short_minute + 1
  }

  minutes = frame / frames_per_ten_minutes * 10 + short_minutes_begun
  within_minute = within - short_minutes_begun * frames_per_short_minute
  Label {
    hours: minutes / 60,
    minutes: minutes % 60,
    seconds: within_minute / labels_per_second,
    frames: within_minute % labels_per_second,
  }
}

// Returns the first label that exists, from this one on.
pub fn Label.snapped(self) -> Label {
  claim exists(result) and as_number(result) >= as_number(self)
  claim if exists(self) { result == self }
  claim every other: Label {
    if exists(other) and as_number(other) >= as_number(self) {
      as_number(other) >= as_number(result)
    }
  }

  if @is_skipped() { Label { ..self, frames: skipped_per_minute } } else { self }
}

pub proof fn a_frame_survives_the_round_trip(frame: FrameNumber) {
  claim label_of(frame).frame_number() == frame
}

// So every label that exists belongs to a frame, and no others are left out.
pub proof fn a_label_survives_the_round_trip(label: Label) {
  require exists(label)

  claim label_of(label.frame_number()) == label
}

pub proof fn labels_rise_with_frames(earlier: FrameNumber, later: FrameNumber) {
  require earlier < later

  claim as_number(label_of(earlier)) < as_number(label_of(later))
}

// The harm that drop-frame is there to prevent: a jump that lands away from the time on its label.
// A frame lasts 1001/30000 of a second, so this counts in 30,000ths, and allows 0.15 seconds.
pub proof fn labels_keep_up_with_the_clock(label: Label) {
  claim -4500
    <= label.snapped().frame_number() * 1001
      - ((label.hours * 3600 + label.minutes * 60 + label.seconds) * 30 + label.frames) * 1000
    <= 4500
}
