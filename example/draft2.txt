:: Landing
The ferryman leaves you on the jetty. Above you, the lighthouse is dark for the first time in
forty years.
[[Climb to the cottage -> Kitchen]]
[[Follow the shore -> Cove]]

:: Kitchen
The keeper's supper has gone cold. A storm lamp and a brass key lie beside his untouched plate.
[[Pocket the key -> Door]] sets key
[[Take the lamp -> Door]] sets lamp

:: Cove
Seals watch you from the rocks. The tide has uncovered the mouth of a cave.
[[Swim for the buoy -> Ending 2]]
[[Head back inland -> Kitchen]]

:: Door
The lighthouse door is iron, and it is locked.
[[Unlock it -> Top]] needs key; sets welcome
[[Climb the outside ladder -> Top]] needs rope
[[Lean over the cliff -> Ending 1]]

:: Top
Nobody here. Only wet footprints, too wide to be human, circling a cold wick.

:: Ending 1
The sea closes over you.

:: Ending 2
The sea closes over you.
