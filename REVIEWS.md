# Reviews

## 2027-01-08, of f935837

Two bugs were found. Places are in millimetres, across and down from the pane's top left corner.

### What was tried

All but the last of these used the built page in Chromium.

- Dares from all seven, from the gallery, and from a plaque that beat the Chief, by mouse and on a phone's touch screen.
- Links that were cut short, repeated, reordered, nested 100,000 deep or forged with huge figures. The heaviest lawful one that I made, with 122 guides and five large breathers, opened in under 5 seconds.
- Odd titles and figures in a draft, and leaving a field by the nearby controls. Drawing in windows from 320 to 2,400 pixels wide.
- Two tabs at once, storage that's full or cut short, and Wipe, Undo and Redo with a reload.
- A roll along nearly 1,800 mm of nearly level ice, whose verdict came in 16 seconds.
- Through the rules alone, about 60,000 generated bowls, joined slopes and tangles. None took over 11,000 steps, and no drop was stranded on slopes of 1 in 25 or more.

### Bug 1: opening a link can erase what another tab has just saved

**Input.** Make dares from the Chief's plans for N1, N38 and N99. Then, in a fresh browser each time, with two tabs that were opened separately:

- **a.** In the first tab, open the N1 dare as P1. Borrow, run, and skip to sunrise. About 0.3 seconds before the verdict, open the N99 dare in the second tab.
- **b.** Open the N99 dare in the first tab, and the N38 dare in the second up to 0.35 seconds later.
- **c.** With the N1 dare as P1 in the first tab, open a heavy link in the second. Mine had 121 guides from (600, 300) to (620, 300), dusted and under a breather. Half a second later, scratch (70, 110) to (770, 350) on P1.

**The right answer.** P1 keeps its plaque in a, and its guide in c. In b there are P1 and P2. README.md says that opening a link never changes another commission's plans or plaque, even with two tabs open. Its only exception was for two saves "within a few milliseconds".

**What it did,** with no warning in either tab:

- **a.** P1's plaque was saved and then lost, and the gallery said "0 of 9 Great Works". That happened in 4 tries of 4, with the two saves 153 to 272 ms apart.
- **b.** Both tabs said "Entered in the Board's register as P1", and only one of the two commissions remained. That happened in 4 tries of 4, with the saves 138 to 310 ms apart. At 475 ms, both were kept.
- **c.** The guide was saved, and vanished when the link finished opening, 1.75 seconds later. Undo was disabled.

### Bug 2: the timetable's slider throws away a figure that has just been typed

**Input.** Make a draft from N1, with the ladybird at 520. Scratch (70, 110) to (430, 230), and dust (250, 170). Under The journey, type 900 for the Ladybird, and don't press Enter. Click the far end of the timetable's slider, or drag it there by touch.

**The right answer.** The ladybird moves to 900, and the drop is Spilled, by 333 mm. That's what happens if the field is left by "Run the night route". Leaving it for the glass or for another tab of the page takes the figure too, and README.md refuses a typed figure only if it's outside its limits.

**What it did.** The 900 was dropped without a word. The night ran with the ladybird at 520, and the page said Delivered and offered Issue. It did so every time.

### For the owner to decide

README.md gives the first four of these, and each did as it says.

1. **Should a dare warn that it gives your plan away?** On N1, scratch (91, 117) to (770, 350), dust (245, 170) and (595, 290), run and dare. The friend's Borrow gives that very plan, and meets the dare in one click. The Handbook tells of this, but the dare's own message doesn't.
2. **Should Redo of a Wipe keep the plan that it wipes?** On N1, draw one plan, Wipe, draw another, and Wipe. Undo three times, which shows the first, then Redo and reload. The first is gone for good, and only the second is kept.
3. **May a plaque from before dares have no dare?** One for 718 mm on N1, whose plan is no longer on file, gives "Nothing is copied". The ticket asks for a dare from every plaque.
4. **Is it fair to lose the drop to a stem that grows through the bead?** On N1, a guide from (75, 8) to (400, 60), dusted at (245, 35), is Spilled by 729 mm, since the drop comes out underneath. An earlier ticket accepted this, but a draft's bead can now be dragged onto a guide.
5. **Should fewer specks make a better plaque, now that dares count them?** Earn the plaque in the ticket's first case, erase the speck at (420, 230), and deliver again. The plaque that's unveiled says 777 mm and 2 specks. The gallery's still says 3, and so does its dare.

## 2027-01-08, a second review, of 9addebd

One small bug was found, and one more way into bug 1. The code is the same as in the review above, so its bugs and questions stand, and the numbers go on from there.

### What was tried

In the built page in Chromium:

- Three random sessions of seven minutes, two by mouse and one by touch, of drawing, typing, dragging and running. Nothing panicked, the fields always matched the saved draft, and neither a reload nor Undo followed by Redo changed the drawing.
- Plans, plaques, a draft, a commission and a link that were made in the build from before dares, and then opened in this one.
- A tab that was frozen, or left and returned to by Back, while another tab drew. Blocked storage, and copying a dare over plain HTTP.
- Links with a query, percent escapes, control characters, half a surrogate pair or a repeated field, and links opened behind a dialog.
- Shortcuts inside dialogs, Ctrl+Z inside fields, double clicks, and a stroke that ends off the glass.
- Winding N99 back and forth, which drew the same ice. A slope of 1 in 25 with the processor slowed six times, whose verdict took 15 seconds. Twenty commissions on a screen 320 pixels wide.

Through the rules alone, 60,000 generated journeys, with the bead anywhere, any mist, and up to three breathers, sleepers or heaters. No drop jumped a stem. The first 1,000 gave the same ice and path in JavaScript as in native code.

### Bug 1 again: Issue erases another tab's save too

**Input.** In one tab, have P1 open with blank glass. In another, make a draft from N99, draw the Chief's plan for N99, and run it. Press Issue, and 50 to 150 ms later finish a scratch from (70, 110) to (430, 230) on P1.

**The right answer.** P1 keeps its guide. README.md says that issuing never changes another commission's plans, and its note on bug 1 tells only of opening a link.

**What it did.** The guide showed, and then vanished without a warning as P2 was entered, in 3 tries of 3. One hand is hardly that quick, so this matters mostly for checking that a cure for bug 1 covers Issue.

### Bug 3: a drop can stay balanced on a stem's tip, with nothing on one side of it

**Input.** Make a draft from N1, with the ladybird at 60. Scratch (100, 100) to (100, 180), and (107, 60) to (107, 120). Dust (100, 165) and (107, 70), and run.

**The right answer.** The drop topples off to the left, where no stem is in its way, and is Delivered. README.md says that help "topples it off the tip of a stem". The mirror image does so: with 93 in place of 107, and the ladybird at 140, it's Delivered.

**What it did.** Stranded at (100, 93), on the very tip of the upright stem. The same marks are Stranded there on N1 itself.

It's rare, since it takes a tip straight under the bead and more ice close by on one side. About 40 of the 60,000 generated plans ended like this, some on slanting stems, and those plans were made to put tips there.

### For the owner to decide

6. **Should a decimal comma be refused?** In a draft, "62,5" for the Mist is taken as 625, without a word. The field does then show 625.
7. **Should a decoy's ring show how far it stops a stem?** The ring is drawn at 56 mm, and README.md says that a decoy "stops any stem that comes later". Through the rules alone, with N1's mist and nobody aboard, a decoy 45 mm from a guide stopped its stem in 30 places of 30. At 50 mm it did in 3, and at 55 mm in none.
