breaker,a_contact,b_contact,open_command,close_command,settle,travel,reclose_wait,reclaim,command_wait,chatter_gap,chatter_changes
Mill,Mill.A,Mill.B,Mill.OPEN,Mill.CLOSE,250ms,150ms,20000ms,60000ms,2000ms,100ms,6
Harbor,Harbor.A,Harbor.B,Harbor.OPEN,Harbor.CLOSE,250ms,150ms,20000ms,60000ms,2000ms,100ms,6
