People: Ada, Bram, Cleo, Dara, Emil
Houses: red, green, blue, white, yellow
Pets: cat, dog, fish, owl, rabbit
Jobs: baker, doctor, pilot, teacher, vet
Order: hidden
The fish owner is not Emil.
The blue house is not the first house.
The dog owner is not Bram.
The teacher is not Dara.
The teacher is not Emil.
The cat owner does not live in the white house.
The teacher does not own the fish.
The pilot is not Ada.
The teacher does not live in the yellow house.
The doctor does not own the rabbit.
The teacher is not Ada.
The doctor does not live in the blue house.
Dara does not live in the second house.
The vet does not live in the second house.
Bram does not live in the red house.
The doctor does not live in the first house.
The teacher does not live in the second house.
The pilot does not live in the first house.
The teacher does not live in the fourth house.
Emil does not live in the yellow house.
The doctor does not live in the third house.
The baker is not Dara.
The red house is not the fourth house.
The pilot does not live in the blue house.
Dara does not live in the white house.
The vet does not live in the first house.
The green house is not the first house.
The baker does not own the fish.
The doctor does not live in the fourth house.
The rabbit owner does not live in the fourth house.
The pilot does not live in the yellow house.
Emil does not live in the first house.
Cleo does not live in the blue house.
The teacher does not own the owl.
The fish owner does not live in the fifth house.
The doctor is not Ada.
Emil does not live in the red house.
The rabbit owner does not live in the first house.
The dog owner does not live in the second house.
The baker does not own the cat.
The fish owner is not Ada.
Ada does not live in the first house.
Cleo does not live in the first house.
