# Reviews

## 2027-01-09, of 4a0c930
I played the built program in a terminal, and found three bugs.

**Tried, with nothing wrong**
- 295 made-up puzzles of four and five, listed and hidden, against a solver of my own: the verdicts,
  marks and counts of known squares, and the clues, hints, answers and notices of 171 exports.
- The ticket's seven cases, every clue twice, a whole text twice, and an export opened as a puzzle.
- Awkward names, control characters, a line of 90 KB, tiny screens, and cuts, pastes and undoing.
- Files that were cut short, linked, replaced while open or in a missing folder, and two copies on one
  file. Signals and a closed terminal while the editor was idle.

### Bug 1. A puzzle is called finished, and exported with a wrong answer, if a person and a house share a name
    People: Ann, Bob, Green, Dev
    Houses: red, green, blue, white
    Pets: cat, dog, fish, parrot
    Jobs: baker, doctor, pilot, vet
    Ann lives in the red house.
    Bob lives in the green house.
    Dev lives in the white house.
    Ann owns the cat.
    Bob owns the dog.
    Dev owns the fish.
    Bob is the doctor.
    Green is the pilot.
    Green is next to the baker.

**Right:** the last line is marked as unrecognized, as it is if Green is renamed Cara. NOTES.md lets two
lists share a name, and says that a sentence that could then mean two things is unrecognized. Or else
it's about Green the person, like the line above it, and Dev is the baker.

**Seen:** "Finished", with no mark. The line is taken to be about the green house. The export has it as
clue 9, and says that Ann is the baker, in the red house, two doors from Green in the blue one. So
solvers get an answer that breaks a printed clue, against rule 6. A hidden order does the same. With
these houses, "Green is at one end." is marked as a conflict that "isn't true of any arrangement".

### Bug 2. A key that's pressed during an export agrees to a warning that hasn't been shown yet
Both cases use slow.txt, below. Its export takes about 20 s, with no sign on the screen that Ctrl-E
was noticed.

- Put `my hand-edited handout` in slow.export.txt. Press Ctrl-E, and a second later, with the screen
  unchanged, press it again.

  **Right:** the file stays until I've been told and have then pressed Ctrl-E (rule 8).

  **Seen:** the notice about other text first came up after 23 s. With no further key, the file was
  replaced after 42 s. It also happened with a puzzle of 29 clues whose export takes under 4 s.
- Type a comment, wait for it to be saved, and press Ctrl-E. While that works, add a line to slow.txt
  from another program, and then press Ctrl-S once.

  **Right:** saving stops with a warning, and only a Ctrl-S after that overwrites (NOTES.md). Without
  the Ctrl-S, the warning does come.

  **Seen:** "Saved.", and the other program's line was gone, with no copy, three times out of three.

### Bug 3. Text is lost if the terminal is closed during a slow export
Open slow.txt without its last clue. Paste that clue, press Ctrl-E as soon as it says "Finished", and
three seconds later close the terminal, or send SIGTERM.

**Right:** the clue is in the file. It's "saved as you type", and never lost unless I say so (rule 7).
When the editor is idle, closing the terminal or SIGTERM does save it.

**Seen:** the clue still wasn't saved after those three seconds. The program ended 5 s after the signal,
without the clue in the file and with no rescue copy. What's lost is what was typed since the last
save, so up to a second's typing or pasting. Ctrl-C does save, but only once the export is over, so
closing the terminal is the natural way out.

### For the owner to decide
README.md, NOTES.md or the ticket allows each of these, but they could hurt.
- **A spare can push a real clue out of the export.** Put "Ada lives in the middle house." before
  harbor.txt's first clue. It and "The vet lives at one end." are dimmed. The export has the spare and
  drops the vet. The notice only says "leaving out 1 clue", and not that a dimmed one stayed. This is
  NOTES.md's open question.
- **Slow exports don't need 100 clues.** Of 52 hidden puzzles with 40 to 50 clues like "Ann is not the
  baker", none dimmed, about a third took over 5 s and the slowest about 20 s. Moving the caret up three
  lines took up to 1.3 s. The screen gives no sign of work, and no key stops it.
- **A house can be named like a position.** With a hidden order, houses called 1st to 5th are allowed,
  and an export then says both "Lena lives in the first house" and "Lena lives in the 5th house". With
  `Houses: north, middle, south, east, west`, "the middle house" is the second.
- **"&" doesn't separate names.** If all four lists end like `Cara, Dev & Eve`, the puzzle is read as
  one of four, with no mark.

### slow.txt
    People: Ada, Bram, Cleo, Dara, Emil
    Houses: red, green, blue, white, yellow
    Pets: cat, dog, fish, owl, rabbit
    Jobs: baker, doctor, pilot, teacher, vet
    Order: hidden
    The fish owner is not Emil.
    The blue house is not the first house.
    The dog owner is not Bram.
    The teacher is not Dara.
    The teacher is not Emil.
    The cat owner does not live in the white house.
    The teacher does not own the fish.
    The pilot is not Ada.
    The teacher does not live in the yellow house.
    The doctor does not own the rabbit.
    The teacher is not Ada.
    The doctor does not live in the blue house.
    Dara does not live in the second house.
    The vet does not live in the second house.
    Bram does not live in the red house.
    The doctor does not live in the first house.
    The teacher does not live in the second house.
    The pilot does not live in the first house.
    The teacher does not live in the fourth house.
    Emil does not live in the yellow house.
    The doctor does not live in the third house.
    The baker is not Dara.
    The red house is not the fourth house.
    The pilot does not live in the blue house.
    Dara does not live in the white house.
    The vet does not live in the first house.
    The green house is not the first house.
    The baker does not own the fish.
    The doctor does not live in the fourth house.
    The rabbit owner does not live in the fourth house.
    The pilot does not live in the yellow house.
    Emil does not live in the first house.
    Cleo does not live in the blue house.
    The teacher does not own the owl.
    The fish owner does not live in the fifth house.
    The doctor is not Ada.
    Emil does not live in the red house.
    The rabbit owner does not live in the first house.
    The dog owner does not live in the second house.
    The baker does not own the cat.
    The fish owner is not Ada.
    Ada does not live in the first house.
    Cleo does not live in the first house.

## 2027-01-09, a second review, of f9adc3c
I looked where the review above didn't, and found two more bugs. The code hasn't changed since, so
bugs 1 to 3 are still open.

**Tried, with nothing wrong**
- 42 editing and unbound keys, the caret among tabs and at a wrap, and names in other scripts and emoji.
- Pastes of 2 MB, with a pause inside a CR LF, and with control bytes. A puzzle typed in one burst, and
  keys typed before the screen was up or just before quitting. Ctrl-E and Ctrl-S with the help open.
- Saves, exports and rescue copies with 18 odd file names and paths, a limit on file size, and a folder
  renamed while open. A pipe, a device or a folder as FILE, and redirected input and output.
- The time to solve 24,000 made-up puzzles of five with 8 to 35 clues, many with false clues among them,
  and to export 371 hidden ones of "neither … nor" clues. None hung, but see the owner's list.

### Bug 4. A job after "or" or "nor" is taken for a person of that name, and the puzzle is wrongly finished
    People: Baker, Cook, Mason, Smith
    Houses: red, green, blue, white
    Pets: cat, dog, fish, parrot
    Jobs: baker, cook, mason, smith
    Baker lives in the red house.
    Cook lives in the green house.
    Mason lives in the blue house.
    Baker owns the cat.
    Cook owns the dog.
    Mason owns the fish.
    Mason is the baker.
    Cook is the smith.
    Baker is the mason or cook.

**Right:** Too weak, as it is with "the mason or the cook", since Baker can have either job. Or else the
last line is marked, as it is if Cook is renamed Cara, since NOTES.md says that a sentence that a shared
name could make mean two things is unrecognized. People who are named for jobs are common in these
puzzles, and "the first or second house" and "the cat or dog" do work without a second "the".

**Seen:** "Finished", with no mark. The line is taken to say that Baker is the mason or is Cook the
person. The export has it as clue 9, and hint 3 is "From clue 9: Baker is the mason." So solvers get a
puzzle with two answers and a hint that doesn't follow, against rules 1 and 6.

It can hide a conflict too. Replace the last line with "Baker is the cook." and "The cat owner is neither
the smith nor cook." That's Finished, with the second line dimmed. With "nor the cook", it's a conflict.
Unlike bug 1, this involves no house.

### Bug 5. The grid heads one house's column with another house's name
Open harbor.txt at 80 by 24, with `Houses: 101, 102, 102A, 102B, 103`.

**Right:** five headings that can be told apart, none of them another house's name. README.md says that a
cut name is numbered so as not to look like another. Ada lives in 102A, and Dara in 103.

**Seen:** the headings are 101, 102, 103, 104 and 103, with no sign that any was cut. Ada and Dara each
have a ● under "103", and Cleo under "104", which isn't a house. Tab doesn't change that. The answer
below the grid is right, but there's none while the puzzle has a conflict.

### For the owner to decide
README.md or NOTES.md allows each of these, but they could hurt.
- **A cut name's number looks like part of the name.** Give harbor.txt the houses `Apartment 5` down to
  `Apartment 1`. At 80 by 24, the grid heads them Ap1 to Ap5, the reverse of their names. With a hidden
  order the answer does it too, and shows Bram in "Apartmen…2" when he's in Apartment 4.
- **A Ctrl-S out of habit can overwrite another program's change, with no slow export.** Open a puzzle,
  change its file from elsewhere, type a character, and press Ctrl-S about 0.15 s later. In 6 tries of
  30 the other change was gone, with no copy. The warning can only have been up for that 0.15 s.
- **A rescue copy can go unnoticed.** Close the terminal while the warning about another program's
  change is up. The text goes to FILE.unsaved-1, but opening FILE again says nothing of it. The copy of
  a private file (mode 600) can also be read by everyone (644).
- **A remark at the end of a list is exported.** In the README's Elm Row, end the Jobs line with
  `vet # spoiler: Ann`. It's Finished with no mark, and the solvers' list of jobs has the remark.
- **With houses `#1` to `#4`, a mistyped clue is a comment.** "#5 is next to Ann." gets no mark, and the
  puzzle stays Finished.
- **"Neither … nor" is slow with a hidden order.** Of the made-up puzzles, 31 took over a second to solve,
  and the slowest, with 27 such clues, took 2.6 s. README.md's slowest with 25 clues is 0.34 s. Of the
  371 exports, run four at a time, 112 took over 5 s and the slowest 23 s, which gives bugs 2 and 3 room.
