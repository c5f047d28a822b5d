# Two serial ports share a level, and a watchdog preempts them.
priority 3 1
priority 70 1
priority 127 5
enable 3
enable 70
enable 127

raise 70
raise 3      # A tie, which goes to the lower vector.
clear 3
running 1    # While 3 is served, 70 has to wait.
raise 127
clear 127
running 0
