breaker,a_contact,b_contact,open_command,close_command,settle,travel,reclose_wait,reclaim,command_wait,chatter_gap,chatter_changes
Mill,Mill.A,Mill.B,,,10ms,150ms,20000ms,60000ms,2000ms,1000ms,6
