# The two cases that pruning has to tell apart. Both packets reach the barn days late, after it has
# pruned and crashed. One is a copy of a message that it has posted, and the other is new to it.
hosts attic barn
link attic barn

at 0s write attic Swap meet on Saturday
at 0s write attic Bring spare modems
at 0s write attic Moved to Sunday
at 0s repeat attic:1 to barn after 2d
at 0s delay attic:2 to barn by 3d
at 1h call attic barn
at 1d prune barn
at 1d crash barn for 1h
end 4d
