// Why a schedule refuses a call, and how that's worded.

part of stagger

// Says why the job with this name couldn't be added.
pub data Refusal { name: Text, reason: Reason }

pub type Reason =
  | duplicate_name
  // This holds the schedule's `max_cycle`.
  | cycle_too_long(Int)
  | total_load_too_large

Refusal is Shown {
  fn text(self) -> Text {
    problem = match @reason {
      :duplicate_name => "another job has that name"
      :cycle_too_long(limit) => cycle_too_long_message(limit)
      :total_load_too_large => total_load_message
    }

    "can't add job \"{@name}\": {problem}"
  }
}

// Says why the job with this name couldn't be moved or removed.
pub data ChangeRefusal { name: Text, reason: ChangeReason }

pub type ChangeReason =
  | unknown_name
  // This holds the offset that was asked for.
  | offset_not_permitted(Int)

ChangeRefusal is Shown {
  fn text(self) -> Text {
    problem = match @reason {
      :unknown_name => unknown_name_message
      :offset_not_permitted(offset) => "it doesn't permit offset {offset}"
    }

    "can't change job \"{@name}\": {problem}"
  }
}

// Says why the job with this name couldn't be updated.
pub data UpdateRefusal { name: Text, reason: UpdateReason }

pub type UpdateReason =
  | unknown_name
  // This holds the job's present offset.
  | offset_not_permitted(Int)
  // This holds the schedule's `max_cycle`.
  | cycle_too_long(Int)
  | total_load_too_large

UpdateRefusal is Shown {
  fn text(self) -> Text {
    problem = match @reason {
      :unknown_name => unknown_name_message
      :offset_not_permitted(offset) => "it would no longer permit its present offset, {offset}"
      :cycle_too_long(limit) => cycle_too_long_message(limit)
      :total_load_too_large => total_load_message
    }

    "can't update job \"{@name}\": {problem}"
  }
}

const unknown_name_message = "no job has that name"
const total_load_message = "the loads of all the jobs wouldn't fit in an Int together"

fn cycle_too_long_message(limit: Int) -> Text {
  "the common cycle would be longer than max_cycle, {limit} ticks"
}
