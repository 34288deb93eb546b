// Why a request was refused. The client gets "ERR" and the case's name.
pub type Refusal =
  | unknown_command
  | bad_arguments
  | name_taken
  | over_quota  // There are too many machines, or too many trays in them.
  | no_such_machine
  | no_such_tray
  | not_a_setter
  | not_a_hatcher
  | not_in_hatcher  // The tray is in a setter, and its hatch time hasn't come.
  | needs_cleaning  // The hatcher is dirty.
  | machine_full
  | lots_too_far_apart  // The hatcher has a tray that was set over 24 hours from this one.
  | set_in_future
  | set_too_long_ago  // The eggs would have hatched by now.
  | before_lockdown  // It's too early for a hatcher.
  | locked_down  // It's too late for a setter.
  | tray_finished  // It has hatched, or been discarded.
  | more_than_eggs  // The count is more than the tray has eggs.
  | machine_in_use  // It has a tray, or one has been ordered to it.
  | nothing_due  // That candling or cleaning isn't due, or there is no task or lockdown to act on.
