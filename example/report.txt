Passages: 8 in the old draft, 7 in the new, 7 paired
  "Jetty" is now "Landing"
  "Cottage" is now "Kitchen" and was rewritten (75% alike)
  in "Kitchen", the choice "Take the key" is now "Pocket the key"
  "Lantern Room" is now "Top" and was rewritten (4% alike)
  "Drowned" is now "Ending 2"
  "Fallen" is now "Ending 1"
  "Cave" in the old draft is unpaired

Paths: 2 whole, 2 broken
  "Ann" is at "Top"
    flags gained: "welcome"
  "Bo" stops at "Cove", after 1 of 3 choices (was at "Door")
    the choice "Wade in" led to "Cave", which is unpaired
    flags lost: "soaked"
  "Cy" stops at "Door", after 2 of 3 choices (was at "Lantern Room")
    the choice "Climb the outside ladder" now needs the flag "rope"
  "Di" is at "Ending 2"
