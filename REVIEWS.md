# Reviews

## 2027-01-09, at 5d68363

No bug was found.

### What was tried

All of this was in Chromium.

- 530 generated diagrams, with and without a compound, opened by link at 1400 and 390 pixels wide. The tables of 3,180 samples, from 0.1 to 10000 g, agreed with a separate calculation in exact fractions. No region lost its name.
- 3,699 answers from the worksheets of 500 more diagrams, against the same calculation. That covered questions 1 to 4 and 6 to 9, and all agreed.
- Odd entries in the mass and the Numbers tab, the latter in English, German and French. Typing while the sample cools, and leaving a field by pressing on the diagram. Names such as `50%`, `a#b`, `<b>` and `水` in a link.
- Escape and Undo around a drag, and a drag that ends off the diagram. Two tabs that change one diagram, Undo and Redo over a link, links that were cut short, and getting a replaced diagram back from "Your diagrams". No diagram was lost.

### For the owner to decide

Each of these was seen, and follows from a choice or a gap that README.md gives. The most harmful is first.

1. **The lever rule question can mark a far-off reply right.** In Magnesium and lead, set 1, question 6, the answer is 37.8 g, and both 10 and 66 get "Right". In set 48 it's 59.24 g, and both 6 and 112 get "Right". The sum is allowed the error of its readings, which is nearly the whole answer when the sample is close to the liquidus. A student with a wrong method can be told that it's right. Should such a question give its tie line, and be marked within 2%?
2. **The tie line can strike out the numbers that a student needs.** In Lead and tin, place 40% Sn at 170 °C. The line runs through "18.3%", "61.9%, 183 °C" and "97.8%". At 390 pixels, 50% Pb at 440 °C in Magnesium and lead puts the dot over "41.7%". Should the numbers move aside, as the names do?
3. **The Numbers tab reads a comma differently from the Mass field.** In an English browser, hydrogen's molar mass typed as "1,008" is taken as 1008 g/mol with no warning, and Magnesium and lead then says that no simple formula fits. "24,3" is refused, though Mass takes "12,8" and refuses "1,000". A textbook's "24.305" g/mol or "327.46" °C gets only "This isn't valid.", with no word on how many decimals are allowed. Should every field read and refuse as Mass does?
4. **A moved name can seem to name the compound's line.** At 390 pixels, place 90% Pb at 100 °C in Magnesium and lead. "β" is written in α + γ, against γ's line, and most of its pointer is hidden by "249 °C".
5. **A very dilute sample's amounts are rough, though they show two decimals.** In A and B, 0.1% B at 799.3 °C shows 87.50 g of liquid in 100 g. The straight boundaries give 92.86 g, from ends of 0.035% and 0.105%, which the page rounds to 0.03% and 0.11%. The table agrees with its own working, and on a long tie line the effect is slight: 30% B at 433.3 °C shows 3181.57 g of liquid in 10000 g, for 3181.07 g.
