:: Yard
Geese wander between carts.
[[Continue -> Yard 2]]

:: Yard 2
One hisses.
[[Climb -> Stair]]
[[Look down -> Well]]

:: Stair
Worn steps wind up into darkness.

:: Well
Something glints far below.
