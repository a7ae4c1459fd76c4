# Great Works of Frost

A puzzle in a web page, made of HTML and SVG. Engineer an aqueduct of frost on a night bus window, watch it grow through the journey, and have it carry one drop of water to a ladybird at sunrise. There are seven commissions, and a brass plaque for each. After those, you can draw up your own and send it to a friend as a link, with no server, or dare a friend to match any plaque.

It's written in Stet, whose pages are experimental. It has been tried only in Chromium.

    stet run --watch    # serves the page, and needs Node 22.15 or later
    stet prove          # proves the claims
    stet test           # runs the tests, some of them in Chromium
    stet test --scripts # also runs test/busy_tab.mjs, which drives two real tabs
    slow/two_tabs.mjs   # races two tabs over a range of gaps, after `stet build`
    stet release        # writes the site to site/dist

## How to play

1. **Scratch** a guide by dragging across the glass, and bend it by its diamond. If Scratch or Move would put an end less than 20 mm from the bead's center, it goes to the *intake*, 20 mm straight below, even if another guide's end is nearer.
2. **Dust** it. A stem of frost grows along the guide from each speck. A speck on bare glass grows a decoy, which drinks its patch dry. Its ring, of radius 40 mm, is a guide and no promise: a stem that comes well after the decoy usually stops inside it, and thick mist may carry one through.
3. **Run the night route.** Open doors hurry the frost, breath fattens it, and foreheads and the heater melt it. The slider winds the night either way.
4. At sunrise the drop rolls down whatever stems are standing. If it misses, **amend the plan**, which now shows where the ice stood and where the drop went.

The page's Handbook has the rest, including the keys. If you're stuck, borrow the Chief Engineer's plan. Use less scratch than that does, and you're knighted. Plans, plaques and your own commissions are kept in the browser.

Borrow and Wipe don't ask first. When either replaces a plan of your own, which is one that's neither blank nor the Chief's, that plan is kept: the latest for each commission, even through a reload. **Restore my plan** shows while you're drawing, if the kept plan differs from the one on the glass, and puts it back as one step that Undo can take back. It keeps the plan that it replaces by the same rule, so two of your own change places. Undoing a Restore puts the kept plan back as it was, and Redo swaps them again.

## Commissions of your own

**Make my own** copies the open commission's journey and allowance into the *draft*, with a blank plan. There's one draft, which lasts through a reload, and replacing it asks first. Its desk has three parts: **My plan**, **The journey** and **Kev's marks**. Under The journey, drag the bead, the ladybird, a ring or a notice, or type any figure. The stops stay as they were copied.

| What | Its limits |
|-|-|
| The title | 1 to 40 characters |
| The bead | 20 to 940 mm across |
| The ladybird | 32 to 928 mm across |
| The mist | 200 to 1,200, where N1 has 1,000 |
| The allowance | 1 to 6 specks and 100 to 1,500 mm, and no less than your plan uses |
| Breathers, sleepers and heaters | Five in all. Each has a name of 1 to 24 characters, a center on the pane, a radius of 40 to 300 mm, and a start before its end, from 00:30 to 06:30 |
| Notices | Three, each at least 40 mm both ways, and wholly on the pane |
| Kev's marks | 4 specks and 1,000 mm, outside your allowance |

What you type is taken at Enter, or when you leave the field for any other control, before that control acts. Commas in a figure are ignored, so "1,200" is 1200 and "62,5" is 625. A figure that's typed outside its limits is refused, with the limit, and a drag stops there. A draft has no Borrow and earns no plaque. Undo steps back through changes to the draft and its plan alike. Changing the journey never moves your marks, and Restore waits while the kept plan exceeds the allowance.

**Issue** works once you've seen your plan Delivered on the draft as it now stands, provided that a blank plan isn't Delivered there. Your plan becomes the Chief's, and the draft remains. The commission takes the lowest free number from P1 to P20, opens with blank glass, never changes, and plays like the seven. **Withdraw** asks first, and then removes it with its plans and plaque.

**Copy link** gives a link that holds the whole of an issued commission. Opening it adds that commission, or just opens it if you have it already. Any difference but the order and direction of marks makes it another commission. A reload doesn't open the link again. A link that's unreadable, breaks a limit or couldn't have been issued is refused with its reason, and nothing saved changes.

## Dares

Every plaque has **Dare a friend**, where it's unveiled and in the gallery. It copies a link to that commission, with the same title and journey, and with the allowance cut to the cost on that plaque, but to no less than 100 mm and 1 speck. The allowance and the link are shown under the plaque. Your friend opens it like any other link. Making a dare saves nothing, so it works when you have twenty commissions.

A dare must be solved by its Chief's plan, like any commission. It keeps the Chief's plan if that fits the cut allowance. Otherwise your plan becomes the Chief's, and your friend can borrow it. So each plaque is now saved with the plan that earned it.

A plaque from before dares has no plan. If the Chief's doesn't fit its cost, the plan on that commission's glass is tried, and then the kept one. If neither is Delivered for that cost, no link is made, and the page says why. Deliver the drop for that cost again, and the plaque has a plan from then on.

## The rules that it keeps

The proofs are about the files in `rules/`, and cover calls that return. Overflows and indexes are checked at run time. Three things that many of the rules rest on are only tested: that the page gives them the right values, that it shows and saves their answers, and that a guide's length is measured rightly. *Grown ice* below means ice that a whole night has grown from a generated plan, with curves and joints.

**Frost spreads only by using nearby moisture.** This is proved, in `rules/glass.stet`, which is the only file that can change the ice. Each distance here holds both across and down.
- A new crystal has some mass, and that's exactly the mist that was taken for it.
- Growing, fattening or melting a crystal changes only the cells of mist whose centers are within 22.5 mm of its tip.
- A crystal's tip is within 7 mm of its start. Its start is within 12 mm of a speck, yours or Kev's, or else within 7 mm of the tip of an older crystal, which has to be standing whenever this one freezes or refreezes.
- Fattening or melting a crystal changes nothing about it but its mass, and leaves every other crystal alone.
- No cell is overdrawn, and the mist and the ice always add up to the water that the air has left on the glass.

The compiler also checks that during the night, only the code for the passengers and the heater can add mist. Where and when they do, that ferns grow and heal and how fast, that stems keep to their guides, and that a decoy starves a stem are only tested.

**The same plan on the same journey always grows the same ice.** The compiler checks that growth uses no clock and no random numbers, and it's all done in whole numbers. It's proved that on any journey, the night starts in the same state whatever order the marks were made in, and from whichever end a guide was drawn. It's only tested that the ice is the same after pauses, at a slow frame rate, and after skipping or winding back.

**Every commission that you can play, however it got into your browser, is solved by its Chief's plan within its allowance, and never by a blank plan.** Drafts are exempt. For the seven this is tested, in the rules and on the page. Tests also show that their plans survive being nudged by 4 mm, and that the two with a decoy fail without it. For any other, the rule is checked on every call: the night is run with both plans when the commission is issued or its link is opened, and again whenever it's opened from storage. It's proved, in `rules/charter.stet`, that this check passes exactly those that keep the rule and the limits above. That the page makes the check each time is only tested.

**The verdict says where the drop ended.** This is proved, in `rules/drop.stet`. The drop starts at the bead, and goes no further than the first step that ends on a notice or at the sill.
- Blotted means that its center ended on a notice.
- Delivered means that it ended at the sill, on no notice, and within 32 mm of the ladybird, to the nearest millimetre.
- Spilled means that it ended at the sill further off than that, by the figure that's given.
- Stranded means that it ended on no notice, and above the sill.

**A drop is never called Stranded while it's still on its way.** It's proved that a stranded drop would only repeat the same movements for ever, and that it comes right beside a stem as it does so. It's proved that toppling is tried before that verdict, and never before the drop has begun to repeat itself, so it can't change the way of a drop that would get down without it. Which drops count as balanced, and which sides as clear, are only tested. It's also proved that only a stem beside it can break a drop's fall, and that being pushed off a stem doesn't change its speed along that stem, but for rounding. That a drop never sticks where it ought to roll is only tested. On grown ice, the tests check that a stranded drop is held on both sides, or is frozen in at the bead. On grown and generated tips, they check that it's left there only if neither side is clear.

**The drop never passes through a stem.** It's proved that once it has left the bead, no step ends with it more than half a millimetre into a stem, or at all into either side of the frame. Which crystals are standing stems, and finding a stem's nearest point, are only tested. That it never jumps a stem between two steps is tested on grown ice, apart from its first move out of ice that grew through the bead.

**On an unbroken, unobstructed stem that falls 1 in 25 or more steeply, the drop always keeps rolling.** Flatter ice may hold it. This is only tested, on grown ice and on generated straight stems, from their tips and from a standstill too.

**Every drop gets a verdict, and the same plan on the same journey always gets the same one.** The compiler checks that the descent uses no clock and no random numbers. It's proved that neither the night nor the descent can run for ever. For the descent, that's only because every call checks a limit of a million steps, where it would stop with an error and no verdict. That a verdict comes before that limit is only tested. Within the seven's allowances, the slowest descents in the tests take under 40,000 steps. A player's commission has room for longer slopes, and one that was tried by hand took 62,000.

**Unless you pause, the verdict shows within 20 seconds of sunrise.** The thaw takes 2 seconds, and a roll of over 15 seconds has its slowest parts shown faster. It's proved, in `rules/playback.stet`, that the steps chosen for showing fit in 15 seconds and end where the drop does. That the page works them out and plays them on time is only tested.

**The allowance can't be overspent.** It's proved that no gesture, saved plan or Restore gives a plan that's over the allowance, and that a run earns a plaque exactly when the drop was delivered and the plan is within the allowance. Drafts earn no plaque, which is only tested.

**No gesture puts a guide's end less than 20 mm from the bead's center.** This is proved, in `rules/gesture.stet`, for every moment of a drag. An end that a saved plan already has there may stay, and so may one that a draft's bead is moved onto. That an end goes to the intake instead, and that a slope from there carries the drop, are only tested.

**The last plan of your own that Borrow, Wipe or Restore replaced can be brought back exactly.** But Redo of a Borrow or a Wipe doesn't keep the plan that it replaces, unless you've undone back past a Restore. It's proved, in `rules/chest.stet`, that replacing your own plan keeps just that plan, that replacing any other leaves the kept one alone, and that Restore offers no plan but the kept one. Which plans count as your own, when Restore is offered, that undoing a Restore swaps the plans back, and that a kept plan outlasts reloads, Undo and work on other commissions or in other tabs are only tested.

**A plaque gives the true figures.** It's proved that a new plaque has the plan that earned it, that plan's costs and that run's spans, and that nobody is knighted without using less scratch than the Chief. Measuring the spans, and that less scratch does earn a knighthood, are only tested.

**The gallery's plaque is never replaced by a worse one or an equal, and always gives way to a better.** The best has the higher honour, then less scratch, then fewer specks. A knighthood, which goes by scratch alone, ranks above a vote of thanks, and that above a borrowed plan. It's proved, in `rules/work.stet`, that the choice between a new plaque and the standing one keeps this rule, and in `rules/register.stet` that P1 to P20 make that choice. That the seven make it too, and that the page puts every new plaque forward, are only tested.

**A draft stays within its limits, and changing its journey never moves your marks.** It's proved, in `rules/draft.stet`, that a change is taken exactly when it's within the limits and the allowance covers the plan, that one that's refused changes nothing, and that changing the journey or the allowance leaves the kept plan alone. The page hands your plan back with each such change, and it's proved that the draft stores that plan unaltered. It's also proved that no drag leaves the limits, and that a draft goes forward for issue exactly when it matches a run that was recorded as Delivered. Recording those runs, Undo, the wording of a refusal, and that the journey has what you typed, whichever control you leave the field for, are only tested.

**A link gives your friend exactly your commission,** so the same plan grows the same ice and gets the same verdict. It's proved, in `rules/link.stet`, that a commission's *terms*, which are all that you chose in its draft, and its Chief's plan read back from a link just as they were written. All the rest of a commission is worked out from those. Copying and opening the link are only tested, with the ice and the path of a copy of each of the seven.

**A dare has exactly its commission's journey,** so the same plan grows the same ice and gets the same verdict. It's proved, in `rules/dare.stet`, that:
- A dare's terms differ from the commission's only in the allowance, which is the plaque's cost or the smallest allowance, and they give the same journey.
- The Chief keeps their plan whenever it solves the dare. A dare is refused only if none of the plans that are tried solves it.
- A new plaque always gives a dare, provided that its commission would itself open as a link. The plan that earned the plaque is Delivered within that dare's allowance.

That a dare will open is checked on every call, by the check that a link gets. That the terms copied from one of the seven give its journey, that the gallery keeps each plaque's plan, and that the page finds the right terms and plans are only tested.

**Making a dare changes nothing that's saved.** The compiler checks that the code that makes and copies one can't write to storage. That its button does nothing else, and that plaques from before dares still open, are only tested.

**Drafting, issuing, withdrawing or opening a link never changes another commission's plans or plaque,** even with two tabs open. It's proved, in `rules/register.stet`, for one change at a time, that:
- A new commission takes the lowest free number, with no plans and no plaque, and leaves the others alone. It isn't added if it's there already, or if twenty are.
- Drawing on, earning a plaque for or withdrawing an issued commission leaves the others alone, and never changes its terms or its Chief's plan.
- None of those does anything if its number has since gone to a different commission.

It's only tested that the draft and the seven are each saved apart from P1 to P20, and that a tab drops a ride, a stroke or an Undo that another has overtaken.

**No tab erases what another has saved,** however long it has been busy. If you draw or type in a tab that's busy, and another has changed that same commission or the draft meanwhile, the change that was saved stands and yours is dropped. A browser has no lock on its storage, so if two tabs save within a few milliseconds, one of the two changes can be lost.
- The compiler checks that nothing is saved except by `state/shelf.stet`, and by the two functions that note which commission a tab has open.
- It's proved, in `rules/merge.stet`, that putting a tab's change together with newer saves keeps every plan, plaque and issued commission that another tab has changed, and takes all the rest of that change. For the draft that's only tested.
- That the shelf first waits to hear of other tabs' saves, and that it saves at once if the page is left, are only tested, with two tabs in Chromium on the real clock.

## Choices that the brief left open

- Only stems, which grow in scratches, bear the drop. It passes through plumes, arches, fronds and decoys.
- A stem runs on for up to 48 mm past a guide's downhill end, unless that end meets another guide.
- A straight guide is labelled with its gradient, as in "1 in 2.9". A bent one gives that of its flattest part, as in "flattest 1 in 4.4", or says "level in part" if it has a crest, a hollow or a level end. A guide whose diamond has only been slid along its line is still straight.
- A speck within 2 mm of a guide rides with it when it's reshaped, and keeps its place along it, but for rounding to the millimetre at each drag.
- The ladybird reaches 32 mm either way. A drop is lost if it stops on the ice, or if a step ends with its center on a paper notice. Its edge may brush one.
- A drop that takes 1.6 seconds to get 4 mm lower is helped along at 6 mm a second, where the ice falls at least 1 in 55 and nothing is in its way. A stem that only brushes its top isn't in its way.
- A drop that's balanced on a stem's tip topples to whichever side is clear, and is Stranded there only if neither is. One that topples and then wedges may stay Stranded. The end of ice that falls less than 1 in 55 doesn't count as a tip, so a drop may stay on the very end of a level stem.
- Stems can grow through the bead, where a guide only passes through it, or where a saved plan already has an end there. The drop may come out on either side of them. If more ice leaves it no room there, even a bend in the same stem, it's frozen in, and Stranded.
- The night waits while its tab is hidden, but the drop doesn't.
- A span is a stretch that the drop really rolled. A hop of under 12 mm doesn't end one. The fall from the bead is no part of one, and a stretch of under 12 mm isn't counted.
- Each commission has its own Undo, which lasts until the page is reloaded or another tab changes that plan. Undoing or redoing a Borrow or a Wipe doesn't change which plan is kept, with one exception: after you've undone back past a Restore, redoing one keeps its plan again.
- Two plans with the same marks count as the same, in whatever order and from whichever end they were drawn. That decides whether a plan is the Chief's, and whether Restore shows.
- Any change to a draft calls for a new run before Issue, even a change of title. A run that you've seen Delivered still counts after a reload, or when Undo brings that draft back. Issuing a commission that you have already just opens it.
- A new draft is called "An Untitled Work". A title or a name is one line, isn't all spaces, and is counted in Unicode code points. A draft keeps its last survey while its journey is changed.
- The Board supplies the prose of a player's commission. A notice says as much as its width has room for, and a passenger from the seven keeps their hat for as long as they keep their name.
- Wipe and Restore are for your own plan. Kev's marks are removed with Erase. A drag moves a ring or a notice, and its size is typed.
- A link names the route whose stops it keeps, so the seven's stops mustn't change. One with a mark off the pane, or a field that isn't known, counts as unreadable.
- Only the latest dare is shown, until its dialog closes or another tab changes that plaque. Two dares at the same cost are different commissions if each needed a different plan for its Chief.
- An issued commission that has been tampered with in storage, or that fails its trial for any other reason, won't open, and its tab offers to withdraw it. That includes one that a blank plan now solves, which keeps its plans and its plaque.
- Every commission is open from the start.

## The code

In site/src, `rules/` has the simulation and the commissions, with no vars or views. There, *terms* are what a player chooses, a *charter* is terms with a Chief's plan, the *clerk* writes those out as a commission, and the *register* holds the ones that are issued. A *dare* is a charter that's cut to a plaque's cost. `state/` has what the page remembers, which it saves through the *shelf*, `drawing/` has the window, and `panels/` has the HTML around it.

In `rules/`, rounding.stet and falling.stet hold only lemmas. ruler.tests measures grown ice for the tests, whose shared commissions and plans are in site/src/fixtures.tests.

The page uses Stet's look, tabs, dialog, toasts, shortcuts, icons and extra/undo. A dare's allowance is told beside its link and not in a toast, which would go away, and could cover the link on a phone. The page leaves out three parts that might have fitted:
- extra/zoomable pans on a drag, and here a drag scratches the glass.
- extra/data_table is for rows and columns, but the timetable is bars on a scale of time, and a draft's figures are a form.
- Tooltips aren't needed, since every control has words, and the chosen instrument's hint is always on show.
