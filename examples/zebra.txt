Title: Who Owns the Zebra?
Order: hidden
People: Ines, Kofi, Lena, Omar, Yuki
Houses: yellow, blue, red, ivory, green
Pets: dog, fox, horse, snail, zebra
Jobs: chef, diver, judge, nurse, tailor

Kofi lives in the red house.
Ines owns the dog.
The green house is directly right of the ivory house.
The chef lives in the yellow house.
The person in the middle house owns the snail.
Lena lives in the first house.
Lena lives next to the blue house.
The chef lives next to the horse owner.
The diver lives next to the fox owner.
The judge owns the snail.
The tailor lives left of Yuki.
The fox owner lives left of the judge.
