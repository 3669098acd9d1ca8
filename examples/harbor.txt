Title: Harbor Lane
People: Ada, Bram, Cleo, Dara, Emil
Houses: red, green, blue, white, yellow
Pets: cat, dog, fish, owl, rabbit
Jobs: baker, doctor, pilot, teacher, vet

The pilot lives directly right of the dog owner.
The fish owner lives directly right of Emil.
Bram lives left of the dog owner.
The owl owner lives next to the teacher.
The dog owner lives next to the fish owner.
The vet lives at one end.
The pilot owns the rabbit.
Dara is the doctor or the baker.
The baker owns the dog.
Bram lives next to Ada.
