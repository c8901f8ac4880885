# The song comes first, and then the islands from west to east.
~3_ /4 /6 . ! ! \5 ~2__

Fiji:  / > / /         # sings every rise twice
Tonga: ? ?) > a% b%    # turns endings upside down
Samoa:                 # has no habit
