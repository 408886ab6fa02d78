# Dawn Wake Up Caller

Places wake-up calls for a dawn prayer group. examples/roster.json shows how a group is described.
