# Reviews

## 2027-01-09, at 274a5fd
Three bugs were seen. None is a panic, a lost grain, a wrong verdict on what's in the jar, or lost coins.

### Bugs, worst first
**1. A double click or double tap on Hint drops a grain into the jar.**
- **Input:** At 800 by 360 with a touch screen, choose order 5 and fill the jar exactly, with the star anise last, so that some is left in the scoop. Tap twice on the word "Hint", 200 ms apart. Hand over the jar.
- **Right:** "True to the last grain!", and 3 coins. The player only pressed Hint. README.md keeps the second half of a double click off the stall elsewhere, and reading a hint shouldn't change the jar.
- **Seen:** The hint opens, the card moves away, and the second tap pours a star into the jar. The card says "220 star anise 20 over" and "No sale.", and the only way to try again empties the jar.
- It happens with a mouse too. At 1440 by 900 or 1920 by 950, swap order 4 to star anise, fill it exactly, and double-click the first letters of "Hint". The jar has 420, and pays 2 coins and not 3.

**2. One scoopful of the mixed sack passes for an order, with no weighing.**
- **Input:** Choose order 6. Press "150 mustard seed" and then "300 star anise", so that it asks for 300 mustard seed and 150 chili flakes. Press the mixed sack once, pour the whole scoop into the jar, and hand it over.
- **Right:** It shouldn't be paid for. README.md says that "a scoopful never passes for an amount", on the ten orders or on market days.
- **Seen:** "306 mustard seed 6 over", "154 chili flakes 4 over", "That's fair measure." and "You're paid 2 coins."
- It needs no swap on market days. The fourth customers of days 120, 228, 306 and 345 arrive asking for those two amounts, among others. On day 228, that scoopful and 15 cardamom pods were paid 2 coins.

**3. In a wide upright window, the sacks' labels hide the sign.**
- **Input:** At 540 by 720, press Show me, wait ten seconds, and press the stall to take over.
- **Right:** The sign can be read, as it can in narrower upright windows. It's what tells the player what to do next.
- **Seen:** It's drawn behind the labels, which cover nearly all of its main line. The warning under that can be read. The sign and the labels also overlap at 480 by 720, 600 by 750 and 600 by 800.

### For the owner to decide
README.md allows each of these, but a player could be hurt by it.
- **"Hand over the jar" can be pressed while the last pan's grains are still falling.** The button lights up to 0.7 s before they've landed. I tipped exactly 400 peppercorns, and pressed it 0.3 s after it lit. The card said "295 peppercorns 105 short" and "No sale." At the moment that it lit, from 27 to 265 carats of 400 were in the air, depending on the spice. Should it wait for them?
- **Handing over never asks, and can't be taken back.** One stray N, with a jar that's half done, has it refused. Try again then empties the jar and the pans, so the work is lost without the question that R and S ask.
- **A swap can move grains after all.** The ticket says that it moves none. If the stallkeeper has carried a pan as far as the jar when a spice is pressed, she lets go, and it tips. On order 1 that put her 400 peppercorns in the jar, after the card had stopped asking for them. The coins were hers by then.

### What else was tried, and held
- **Without the page:** 2,800 games of 120 wild presses, some far outside the stage, mixed with swaps, hand-overs and questions. After each, the heaps agreed with the ledger, and Show me filled the order exactly. The opening show ran for three hours on each of 12 seeds, and never stuck. All 24,000 carats were poured out, or as much as would pour, at six places, and Show me still worked. 648 ways of tipping 1,200 into the jar, and 300 mixed pans, spilled nothing.
- **On the page:** Enter held on the main button, shortcuts while How to play is open, a double click that closes it on a phone's screen, full storage, saved takings that are cut short or out of range, and another tab's takings. A long hint could be read, or showed that it scrolls, at 375 by 553, 480 by 480, 640 by 300 and 768 by 954.
- **Not tried:** any browser but Chromium, a real GPU, a real phone, and the sound.
