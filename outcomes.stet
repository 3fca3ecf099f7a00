// The failures of the pool's calls, and the fates that a report tells.
//
// dense_pool.stet offers them all. They're declared in a pub module because a library for Python,
// Rust or Go can't pass on a type from a private one, even if it has a pub alias.

pub module

import ./handles { default_max_slots }

// A list has `size` items, where the others or the pool have `expected`. `list` is the name of its
// field, such as "position.x", and is empty if the list isn't in a record.
pub data WrongSize { list: Text, size: Size, expected: Size }

WrongSize is Shown {
  fn text(self) -> Text {
    name = if @list.is_empty() { "the list" } else { "the list {@list}" }
    "{name} has {@size.with_noun("item", "items")}, and should have {@expected}"
  }
}

pub data TooManyHandles {}

TooManyHandles is Shown {
  fn text(self) -> Text { "the pool's handles already fill {default_max_slots} blocks" }
}

// A survivor has a new position, and a removed entry has a place among the removed ones.
pub type Fate = kept(Size) | removed(Size)

// The pool had `size` entries before the sweep, and none of them was at `position`.
pub data NoSuchPosition { position: Int, size: Size }

NoSuchPosition is Shown {
  fn text(self) -> Text {
    "there was no position {@position} in a pool of {@size.with_noun("entry", "entries")}"
  }
}

// The value that was to mean "lost" was a position, so a link that has it could mean either.
pub data LostIsPosition { lost: Int }

LostIsPosition is Shown {
  fn text(self) -> Text {
    "{@lost} can't mean a lost link, since it was a position in the pool"
  }
}

// The link at `index` is the first that's neither lost nor a position from before the sweep.
pub data BadLink { index: Size, value: Int }

BadLink is Shown {
  fn text(self) -> Text {
    "link {@index} is {@value}, which is neither lost nor a position that was in the pool"
  }
}
