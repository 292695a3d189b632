// For a count that only overflows once the planner holds more than any machine's memory could.
pub fn out_of_room() -> never { panic("the planner has run out of room") }
