// The reasons that a program can be stopped.

import ./wiring { StreamRegister }

pub type Trap =
  | feeds_itself(StreamRegister)
  // The stream already feeds another, which would miss whatever was taken from it.
  | in_use(StreamRegister)
  | not_open(StreamRegister)
  | overflow

pub Trap is Shown {
  fn text(self) -> Text {
    match self {
      :feeds_itself(stream) => "stream {stream} would feed itself"
      :in_use(stream) => "stream {stream} already feeds another stream"
      :not_open(stream) => "stream {stream} isn't open"
      :overflow => "a result doesn't fit"
    }
  }
}
