:: Yard
Geese wander between carts.
One hisses.
[[Climb -> Stair]]
[[Look down -> Well]]

:: Stair
Worn steps wind up into darkness.

:: Well
Something glints far below.
