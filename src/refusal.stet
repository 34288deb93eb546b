// Why a request was refused. The client gets "ERR" and the case's name.
pub type Refusal =
  | unknown_command
  | bad_arguments
  | name_taken
  | over_quota  // There are too many machines, or too many trays in them.
  | no_such_machine
  | no_such_tray
  | not_a_setter
  | machine_full
  | lots_too_far_apart  // The hatcher has a tray that was set over 24 hours from this one.
  | set_in_future
  | set_too_long_ago  // The eggs would have hatched by now.
