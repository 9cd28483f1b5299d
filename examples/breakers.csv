breaker,a_contact,b_contact,open_command,close_command,settle,travel,reclose_wait,reclaim,command_wait,chatter_gap,chatter_changes
Mill Road,CB1.52A,CB1.52B,CB1.OPEN,CB1.CLOSE,10ms,150ms,20s,1m,2s,1s,6
Harbor,CB2.52A,CB2.52B,CB2.OPEN,CB2.CLOSE,10ms,150ms,20s,1m,2s,1s,6
Quarry,CB3.52A,CB3.52B,,,10ms,150ms,20s,1m,2s,1s,6
