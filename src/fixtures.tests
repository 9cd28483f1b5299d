// What the tests of several modules share.

pub const table_text = """
  breaker,a_contact,b_contact,open_command,close_command,settle,travel,reclose_wait,reclaim,command_wait,chatter_gap,chatter_changes
  North,A,B,OPEN,CLOSE,10ms,100ms,20s,1m,2s,1s,6
  South,SA,SB,,,5ms,150ms,5s,10s,3s,500ms,4
  """
