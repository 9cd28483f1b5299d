No episodes.

LEFTOVER      COUNT  LINES
before_start      7  1-7
