# Great Works of Frost

This is a puzzle in a web page. A ladybird is waiting on the sill of a night bus window, and you have to get one drop of water to her. You scratch guides on the glass and dust them, frost grows along them through the night, and at sunrise the drop rolls down whatever has grown.

Each puzzle is called a commission, and there are seven, with a brass plaque for each. A commission allows you only so much scratch and dust, and comes with the Chief Engineer's plan, in case you're stuck. You can also draw up your own and send it to a friend as a link, or dare a friend to match a plaque. There's no server, and your work is kept in your browser.

## Deliver your first drop

You need Stet, and Node 22.15 or later. Stet's pages are experimental, and this one has been tried only in Chromium. Run this in the project's folder, and open the address that it prints.

    stet run --watch

The page opens on N1, The Maiden Viaduct. The drop starts as the bead at the top left, and the ladybird is at the bottom right.

1. Press **Borrow the Chief's plan**. A guide of 740 mm appears, with two specks of dust on it.
2. Press **Run the night route**, and watch the frost grow for 24 seconds, or press **Skip to sunrise**.
3. The drop rolls down the ice, and the verdict is **Delivered**.
4. Press **Unveil the plaque**. It says "760 millimetres", "in one unbroken span".

To draw your own, press **Admire the Works**, **Amend the plan** and **Wipe**. Drag along the arrow to scratch a guide. Then choose **Dust**, click the guide a quarter and three quarters of the way along, and run again. If the drop misses, **Amend the plan** shows where the ice stood and where the drop went. Deliver it with less scratch than the Chief, and you're knighted. The page's **Handbook** has more, including the keys.

## What is proved, and what is only tested

Stet's prover shows that these hold for every input:
- Frost is made only from the mist beside it.
- The verdict says where the drop really ended, and a drop that's still on its way is never called Stranded.
- No plan overspends its allowance, and a new plaque gives the figures of the run that earned it.
- A link reads back as just the commission that was written into it.

The compiler also checks that neither the frost nor the drop uses a clock or random numbers.

It's only tested that the seven can be solved, that frost follows its guides, and that the drop rolls where it ought to. The proofs are about `site/src/rules/`, so it's also only tested that the page gives those rules the right values, and shows and saves their answers. Measuring a guide's length is only tested too. A proof covers calls that return, and overflows and indexes are checked at run time.

Each group of rules below ends by saying just what is proved of it. The rest of that group isn't proved, and relies on the tests.

## The rules

### Drawing a plan

**The allowance can't be overspent, and no gesture puts a guide's end less than 20 mm from the bead's center.** Such an end goes to the *intake*, 20 mm straight below the bead, even if another guide's end is nearer. An end that a saved plan already has there may stay, and so may one that a draft's bead is moved onto.

- You bend a guide by its diamond. A straight guide is labelled with its gradient, as in "1 in 2.9", even if its diamond has been slid along it. A bent one says "flattest 1 in 4.4", or "level in part" if it has a crest, a hollow or a level end.
- A speck within 2 mm of a guide keeps its place along it when it's reshaped, to the nearest millimetre at each drag.
- Two plans with the same marks count as the same, in whatever order and from whichever end they were drawn.
- Every commission is open from the start, and has its own Undo, which lasts until a reload.

It's proved that no gesture, saved plan or Restore gives a plan that's over the allowance, and that no moment of a drag brings an end too near the bead.

### The kept plan

**The last plan of your own that Borrow, Wipe or Restore replaced is kept, and can be brought back exactly.** A plan is your own if it's neither blank nor the Chief's. Each commission keeps one, even through a reload, so Borrow and Wipe don't ask first.

- **Restore my plan** shows while you're drawing, if the kept plan differs from the one on the glass. It waits while that plan exceeds a draft's allowance.
- Restore is one step, which makes two plans of your own change places. Undo swaps them back, and Redo swaps them again.
- Undoing or redoing a Borrow or a Wipe doesn't change which plan is kept. The exception is that once you've undone back past a Restore, redoing one keeps the plan that it replaces.

It's proved that replacing your own plan keeps just that plan, that replacing any other or changing a draft's terms leaves the kept one alone, and that Restore offers no other. Telling which plans are your own is only tested.

### The frost

**Frost spreads only by using nearby moisture, and the same plan on the same journey always grows the same ice.** That holds however you pause, skip or wind the night with the slider. The night waits while its tab is hidden, but the drop doesn't.

- A stem grows along a guide from each speck on it. It runs on for up to 48 mm past a downhill end, unless that end meets another guide.
- A speck on bare glass grows a decoy, which drinks its patch dry. Its ring, of radius 40 mm, is a guide and no promise: a stem that comes well after the decoy usually stops inside it, and thick mist may carry one through.
- Open doors hurry the frost, breath fattens it, and foreheads and the heater melt it.

The compiler checks that only the passengers and the heater can add mist during the night. These are proved, with each distance holding both across and down:
- The night starts in the same state whatever the order and direction of the marks.
- A new crystal has some mass, which is exactly the mist that was taken for it. No cell of mist is overdrawn, and the mist and the ice always add up to the water that the air has left on the glass.
- Growing, fattening or melting a crystal changes only the cells whose centers are within 22.5 mm of its tip. Fattening or melting changes only its mass, and no other crystal.
- A crystal's tip is within 7 mm of its start. Its start is within 12 mm of a speck, or within 7 mm of the tip of an older crystal, which is standing whenever this one freezes or refreezes.

### The drop

**The drop never passes through a stem, and always keeps rolling on an unbroken, unobstructed one that falls 1 in 25 or more.** Flatter ice may hold it. It passes through plumes, arches, fronds and decoys. If a stem has grown through the bead, the drop may come out on either side. If more ice leaves it no room there, even a bend in the same stem, it's frozen in, and Stranded.

**Every drop gets a verdict, which says where it ended, and is the same each time.** Unless you pause, it shows within 20 seconds of sunrise. The thaw takes 2 seconds, and a roll of over 15 has its slowest parts shown faster.
- Blotted means that a step ended with its center on a paper notice. Its edge may brush one.
- Delivered means that it reached the sill on no notice, and within 32 mm of the ladybird, to the nearest millimetre.
- Spilled means that it reached the sill further off than that, by the figure that's given.
- Stranded means that it stayed on the ice, above the sill.

It's proved that the drop starts at the bead, stops at the first step that ends on a notice or at the sill, and gets the verdict for that place. It's proved that only a stem beside it can break its fall, and that a push from a stem leaves its speed along that stem alone, but for rounding. Once it has left the bead, no step ends with it over half a millimetre into a stem, or at all into the frame's sides. It's also proved that the steps chosen for showing fit in 15 seconds, and end where the drop does. Picking out the standing stems, finding a stem's nearest point, and that the drop never jumps a stem between steps are only tested.

The night and the descent are proved to end, but the descent only because every call checks a limit of a million steps. It would stop there with an error and no verdict, and that it never does is only tested. The slowest descent that's known takes under 70,000.

### A drop that stalls

**A drop is never called Stranded while it's still on its way.** Two things are tried first, in this order.
1. If it takes 1.6 seconds to get 4 mm lower, it's helped downhill at 6 mm a second, where the ice falls at least 1 in 55 and nothing is in its way. A stem that only brushes its top isn't in its way.
2. If it's still balanced on a stem's tip, it topples to whichever side is clear, and stays there only if neither is. One that topples and then wedges may stay Stranded. The end of ice that falls less than 1 in 55 is no tip, so a drop may stay on the very end of a level stem.

It's proved that a Stranded drop would only repeat the same movements for ever, right beside a stem. It's proved that toppling is tried before that verdict, and only once the drop has begun to repeat itself. Which drops count as balanced, and which sides as clear, are only tested.

### Plaques

**A plaque gives the true figures, and the gallery keeps the best for each commission.** The best has the higher honour, then less scratch, then fewer specks, and an equal one doesn't replace it. A knighthood, which goes by scratch alone, ranks above a vote of thanks, and that above a borrowed plan.

A *span* is a stretch that the drop really rolled. The fall from the bead is no part of one, a hop of under 12 mm doesn't end one, and a stretch of under 12 mm isn't counted.

It's proved that a run earns a plaque exactly when it's Delivered within the allowance, and that the plaque has that plan, its costs and that run's spans. It's proved that nobody is knighted without using less scratch than the Chief, that the choice between two plaques keeps the rule above, and that the register of issued commissions makes that choice. Measuring the spans is only tested.

### The draft

**Make my own** copies the open commission's journey and allowance into the *draft*, with a blank plan and the title "An Untitled Work". There's one draft, which lasts through a reload, and replacing it asks first. It has no Borrow, and earns no plaque. Its desk has three parts: **My plan**, **The journey** and **Kev's marks**. Kev is a vandal, whose marks grow frost as yours do.

**A draft stays within these limits, and changing its journey never moves your marks.** Its stops stay as they were copied.

| What | Its limits |
|-|-|
| The title | 1 to 40 characters |
| The bead | 20 to 940 mm across |
| The ladybird | 32 to 928 mm across |
| The mist | 200 to 1,200, where N1 has 1,000 |
| The allowance | 1 to 6 specks and 100 to 1,500 mm, and no less than your plan uses |
| Breathers, sleepers and heaters | Five in all. Each has a name of 1 to 24 characters, a center on the pane, a radius of 40 to 300 mm, and a start before its end, from 00:30 to 06:30 |
| Notices | Three, each at least 40 mm both ways, and wholly on the pane |
| Kev's marks | 4 specks and 1,000 mm, outside your allowance |

- You can type any figure, or drag the bead, the ladybird, a ring or a notice to move it. A figure outside its limits is refused, with the limit, and a drag stops there.
- What you type is taken at Enter, or when you leave the field for any other control, before that control acts. Commas in a figure are ignored, so "62,5" is 625.
- A title or a name is one line, isn't all spaces, and is counted in Unicode code points.
- Undo steps back through changes to the draft and its plan alike. Wipe and Restore are for your own plan, so Kev's marks are removed with Erase.
- The survey of the last run stays while the journey is changed.
- The Board supplies the prose. A notice says as much as its width has room for, and a passenger from the seven keeps their hat while they keep their name.

It's proved that a change is taken exactly when it's within the limits and the allowance covers the plan, that a refused one changes nothing, and that no drag leaves the limits. The page hands your plan back with each change, and it's proved that the draft stores that unaltered.

### Issuing, and links

**Every commission but the draft is solved by its Chief's plan within its allowance, and never by a blank plan.** For the seven, that's tested, and so is that their plans survive a nudge of 4 mm, and that the two with a decoy fail without it. For any other, it's checked on every call: the night is run with both plans whenever the commission is issued, arrives by link or is opened from storage. A saved one that fails this trial won't open, whether it was tampered with or a blank plan now solves it. It keeps its plans and plaque, and its tab offers to withdraw it.

- **Issue** works once you've seen your plan Delivered on the draft as it now stands, down to its title. That run still counts after a reload, or when Undo brings that draft back. Your plan becomes the Chief's, and the draft remains.
- The commission takes the lowest free number from P1 to P20, opens with blank glass, never changes, and plays like the seven. **Withdraw** asks first, and then removes it with its plans and plaque.
- **Copy link** gives a link that holds exactly that commission. It names the route whose stops it keeps, so the seven's stops mustn't change. Opening a link adds its commission, and a reload doesn't open it again.
- If you have that commission already, Issue or a link just opens it. Any difference but the order and direction of marks makes it another commission.
- A link that's unreadable, breaks a limit or couldn't have been issued is refused with its reason, and nothing saved changes. A mark off the pane, or an unknown field, makes it unreadable.

It's proved that the trial passes exactly those that keep the rule and the limits, and that a draft goes forward for issue exactly when it matches a run that was recorded as Delivered. It's proved that a new commission takes the lowest free number, with no plans or plaque, unless it's there already or twenty are. It's also proved that the terms and the Chief's plan read back from a link just as they were written, and all the rest of a commission is worked out from those.

### Dares

**A dare has exactly its commission's title and journey, and making one changes nothing that's saved,** so it works when you have twenty commissions. **Dare a friend**, under any plaque, copies a link with the allowance cut to that plaque's cost, but to no less than 100 mm and 1 speck. Your friend opens it like any other link.

- The Chief keeps their plan if it fits. Otherwise the plaque's plan becomes the Chief's, and your friend can borrow it. So two dares at the same cost can be different commissions.
- A saved plaque may have no plan. Then the plan on that commission's glass is tried, and then the kept one. If none will do, no link is made and the page says why, until you deliver the drop for that cost again.
- The latest dare's allowance and link are shown under its plaque, until the dialog closes or that plaque changes.

The compiler checks that the code that makes a dare can't write to storage, and that a dare will open is checked on every call. It's proved that only the allowance differs, that the Chief keeps a plan that solves the dare, and that a dare is refused only if no plan that's tried solves it. It's proved that a new plaque's plan solves its dare, provided that its commission would itself open as a link. That the terms copied from one of the seven give its journey is only tested.

### Saving, and two tabs

**Work on one commission never changes another's plans or plaque, and no tab erases what another has saved,** however long it has been busy. If you draw or type in one tab after another has changed that same commission, but before yours has heard of it, the saved change stands and yours is dropped. A tab also drops a stroke or its Undo when another changes that plan, and a ride when another changes or withdraws that commission. A browser has no lock on its storage, so if two tabs save within a few milliseconds, one change can be lost. On a busy machine, that has happened with saves 25 ms apart.

The compiler checks that all saving goes through the shelf, but for a tab's note of which commission it has open. It's proved that putting a tab's change together with newer saves keeps every plan, plaque and issued commission that another tab has changed, and takes the rest of that change. It's proved that adding, drawing on, earning a plaque for or withdrawing an issued commission leaves the other issued ones alone, and changes nobody's terms or Chief's plan. The last three do nothing if its number has since gone to another. It's only tested that the draft is merged as safely, and that a tab waits to hear of other tabs' saves, unless its page is being left.

## The code

    stet prove          # proves the claims
    stet test           # runs the tests, some of them in Chromium
    stet test --scripts # also runs test/busy_tab.mjs, which drives two real tabs
    slow/two_tabs.mjs   # races two tabs over a range of gaps, after `stet build`
    stet release        # writes the site to site/dist

The page is made of HTML and SVG. In site/src, `drawing/` has the window, and `panels/` has the HTML around it.

`rules/` has the simulation and the commissions, with no vars or views. There, *terms* are what a player chooses, a *charter* is terms with a Chief's plan, the *clerk* writes those out as a commission, and the *register* holds the ones that are issued. A *chest* is the form in which plans are saved. The spec functions and the tests' slow models repeat some figures on purpose, so don't merge them with the code that they check.

`state/` has what the page remembers.
- The *office* knows which commission is open. The *hand* makes gestures on it, *edits* turns those into steps that can be undone, and the *ride* plays the night.
- The *portfolio* keeps the plans and plaques of the seven, the *drawer* keeps the draft, and the *cabinet* keeps the register. *Filing* knows which of them a commission belongs in, and all three save through the *shelf*.
- *Dealings* are the ways in which a player's own commissions come and go.

Tests share their commissions and plans through fixtures.tests, and their steps on the page through helpers.tests.

The page uses Stet's look, tabs, dialog, toasts, shortcuts, icons and extra/undo. A dare isn't told in a toast, which would go away, and could cover the link on a phone. Three parts that might have fitted are left out:
- extra/zoomable pans on a drag, and here a drag scratches the glass.
- extra/data_table is for rows and columns, but the timetable is bars on a scale of time, and a draft's figures are a form.
- Tooltips aren't needed, since every control has words, and the chosen instrument's hint is always on show.
