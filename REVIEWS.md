# Reviews

## 2027-01-09, at 5d68363

No bug was found.

### What was tried

All of this was in Chromium.

- 530 generated diagrams, with and without a compound, opened by link at 1400 and 390 pixels wide. The tables of 3,180 samples, from 0.1 to 10000 g, agreed with a separate calculation in exact fractions. No region lost its name.
- 3,699 answers from the worksheets of 500 more diagrams, against the same calculation. That covered questions 1 to 4 and 6 to 9, and all agreed.
- Odd entries in the mass and the Numbers tab, the latter in English, German and French. Typing while the sample cools, and leaving a field by pressing on the diagram. Names such as `50%`, `a#b`, `<b>` and `水` in a link.
- Escape and Undo around a drag, and a drag that ends off the diagram. Two tabs that change one diagram, Undo and Redo over a link, links that were cut short, and getting a replaced diagram back from "Your diagrams". No diagram was lost.

### For the owner to decide

Each of these was seen, and follows from a choice or a gap that README.md gives. The most harmful is first.

1. **The lever rule question can mark a far-off reply right.** In Magnesium and lead, set 1, question 6, the answer is 37.8 g, and both 10 and 66 get "Right". In set 48 it's 59.24 g, and both 6 and 112 get "Right". The sum is allowed the error of its readings, which is nearly the whole answer when the sample is close to the liquidus. A student with a wrong method can be told that it's right. Should such a question give its tie line, and be marked within 2%?
2. **The tie line can strike out the numbers that a student needs.** In Lead and tin, place 40% Sn at 170 °C. The line runs through "18.3%", "61.9%, 183 °C" and "97.8%". At 390 pixels, 50% Pb at 440 °C in Magnesium and lead puts the dot over "41.7%". Should the numbers move aside, as the names do?
3. **The Numbers tab reads a comma differently from the Mass field.** In an English browser, hydrogen's molar mass typed as "1,008" is taken as 1008 g/mol with no warning, and Magnesium and lead then says that no simple formula fits. "24,3" is refused, though Mass takes "12,8" and refuses "1,000". A textbook's "24.305" g/mol or "327.46" °C gets only "This isn't valid.", with no word on how many decimals are allowed. Should every field read and refuse as Mass does?
4. **A moved name can seem to name the compound's line.** At 390 pixels, place 90% Pb at 100 °C in Magnesium and lead. "β" is written in α + γ, against γ's line, and most of its pointer is hidden by "249 °C".
5. **A very dilute sample's amounts are rough, though they show two decimals.** In A and B, 0.1% B at 799.3 °C shows 87.50 g of liquid in 100 g. The straight boundaries give 92.86 g, from ends of 0.035% and 0.105%, which the page rounds to 0.03% and 0.11%. The table agrees with its own working, and on a long tie line the effect is slight: 30% B at 433.3 °C shows 3181.57 g of liquid in 10000 g, for 3181.07 g.

## 2027-01-09, at b987b4f

One bug was found. It needs a touch screen, and loses no diagram.

### Bug

**Scrolling past the cooling curve with a finger changes the sample.**

- **Input.** On a touch screen of 390 by 844 pixels, choose "A and B" and place 30% B at 500 °C. From the top of the page, put a finger on the cooling curve, 300 pixels from the screen's left edge, and swipe straight up to scroll toward the table.
- **The right answer.** The page scrolls, and the table has 50.00 g of liquid and 50.00 g of α, as in the ticket's case 1 at 100 g. The page took the swipe as a scroll, so it should change nothing, like one that starts on the steps. On a phone the curve lies between the diagram and the table, so this is the usual way to the amounts.
- **What it did.** The page scrolled, and the sample went to 356.6 °C with no warning. The table had 83.83 g of α and 16.17 g of β. Starting 100 pixels from the edge gave 729 °C and all liquid.
- **The same swipe** stops "Cool it" and jumps it to 356.6 °C. After "Show it on the diagram" for set 1, question 6, it leaves 234.43 g of β in the table, where the answer is 87.5 g. It also moves the sample at 820 by 1180, and at 844 by 390.

### What was tried

All of this was in Chromium, and touch was emulated. Nothing else went wrong, apart from the list below.

- 2,450 coolings on 350 generated diagrams, against a separate calculation in exact fractions: the steps, their percentages and the pause's length. Most samples were pure, or at or next to a limit or a eutectic. Also 1,037 answers to questions 5 and 10 to 12, which the last review left out.
- 2,049 drags, 698 arrow keys and 733 presses at random, on 290 diagrams at four widths, with Undo and Redo. A pressed sample had the phases of the region that's drawn there.
- Taps and swipes, including leaving a half-typed field by a tap. The Time slider by key, for pure and nearly pure samples. Changing the diagram while it cools, and odd ways to write a reply.
- The worksheet as a PDF, also from dark mode and with Help open. Long names at 320, 741 and 1081 pixels.
- Links from a site in a subfolder, the Back button, storage that's blocked or full, and 300 entries in "Your diagrams".

### For the owner to decide

Each of these was seen. The most harmful is first.

1. **A swipe on the diagram can reshape it for good.** The diagram fills nearly half of a phone's screen, and never scrolls. In "A and B", set A's melting point to 900 °C, and swipe up 150 pixels from the eutectic line. The eutectic goes from 400 to 599 °C, and that's saved. Undo mends it, but after a reload the earlier diagram is gone, since an ordinary change adds nothing to "Your diagrams". Should a finger only be able to drag the handles?
2. **A double click on "Add a compound" or "Remove the compound" does both.** Lead and tin looks as if no compound was added, but its eutectic has gone from 61.9% to 38%. Magnesium and lead still has a compound, but at 71% and 489 °C in place of 81% and 550 °C, and with no molar masses. Two Undos mend either. Should the second click be ignored?
3. **Back from a link doesn't go back to your own diagram.** Change a diagram, open a link in the same tab, and press Back. The link leaves the address, but its diagram stays on show, and yours isn't under "Your diagrams". It looks lost, though a reload brings it back. Should Back do that too?
