// The reasons that a program can be stopped.

import ./wiring { StreamRegister }

pub type Trap =
  | feeds_itself(StreamRegister)
  // The stream already feeds another, which would miss whatever was taken from it.
  | in_use(StreamRegister)
  | not_open(StreamRegister)
  | no_such_list(Int)
  // This list was stored as repeating, and opened as one that can't repeat.
  | repeating_list(Int)
  | not_attached
  | outside_list(Int)
  | overflow
  | instruction_limit

pub Trap is Shown {
  fn text(self) -> Text {
    match self {
      :feeds_itself(stream) => "stream {stream} would feed itself"
      :in_use(stream) => "stream {stream} already feeds another stream"
      :not_open(stream) => "stream {stream} isn't open"
      :no_such_list(number) => "there's no list {number}"
      :repeating_list(number) => "list {number} may repeat keys, so it needs open_repeating"
      :not_attached => "the base isn't attached to a list"
      :outside_list(index) => "index {index} is outside the list"
      :overflow => "a result doesn't fit"
      :instruction_limit => "the program reached the hardware's instruction_limit"
    }
  }
}
