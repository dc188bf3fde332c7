// Why a command was refused. The client is sent `error` and the case's name. README.md lists them.
pub type Refusal =
  | bad_syntax
  | outside_grid
  | bad_value          // It isn't a whole number in its element's range.
  | wrong_value_count  // A patch needs one value, or one for each of its cells.
  | edit_too_large
  | unknown_district
  | too_many_calls
  | out_of_memory
