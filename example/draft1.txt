:: Jetty
The ferryman leaves you on the jetty. Above you, the lighthouse is dark for the first time in
forty years.
[[Climb to the cottage -> Cottage]]
[[Follow the shore -> Cove]]

:: Cottage
The keeper's supper is still warm. A lamp and a brass key lie beside his plate.
[[Take the lamp -> Door]] sets lamp
[[Take the key -> Door]] sets key

:: Cove
Seals watch you from the rocks. The tide has uncovered the mouth of a cave.
[[Wade in -> Cave]] sets soaked
[[Swim for the buoy -> Drowned]]

:: Cave
Smugglers have cut steps into the wall, and they lead up.
[[Go up -> Door]]

:: Door
The lighthouse door is iron, and it is locked.
[[Unlock it -> Lantern Room]] needs key
[[Climb the outside ladder -> Lantern Room]] unless soaked
[[Lean over the cliff -> Fallen]]

:: Lantern Room
The keeper is asleep against the great lens, with a seal pup in his arms.

:: Drowned
The sea closes over you.

:: Fallen
The sea closes over you.
