3 of 5 moved from frankfurt to paris.

Timeline
  0.000s  the link between eli and paris is cut
  0.000s  dee starts moving to paris
  0.200s  the host mutes bo
  0.300s  controller crashes
  1.000s  controller restarts
  1.488s  dee is confirmed, and leaves frankfurt
  1.500s  eli starts moving to paris
  2.000s  paris crashes
  2.250s  paris restarts
  5.100s  eli isn't confirmed, and stays on frankfurt
  5.200s  bo starts moving to paris
  5.571s  bo is confirmed, and leaves frankfurt
  5.600s  cy starts moving to paris
  5.983s  cy is confirmed, and leaves frankfurt
  6.000s  eli starts moving to paris
  9.600s  eli isn't confirmed, and stays on frankfurt
  9.700s  eli starts moving to paris

Gaps (5,164 packets played, 76 missed)
  watcher  gaps  missed  longest
  cy          1      19  380ms of dee, from 1.940s
  dee         2      38  380ms of eli, from 1.960s
  eli         1      19  380ms of dee, from 1.940s

Bridge traffic
  direction           packets     total       peak      limit
  frankfurt to paris    1,239  2,757 kB  2400 kbps  2600 kbps
  paris to frankfurt      869  1,585 kB  1400 kbps  2600 kbps

Couldn't move
  ann  is waiting for eli to move first
  eli  wasn't confirmed in 2 attempts
