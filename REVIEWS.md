# Reviews

## 2027-01-09, at 274a5fd
Three bugs were seen. None is a panic, a lost grain, a wrong verdict on what's in the jar, or lost coins.

### Bugs, worst first
**1. A double click or double tap on Hint drops a grain into the jar.**
- **Input:** At 800 by 360 with a touch screen, choose order 5 and fill the jar exactly, with the star anise last, so that some is left in the scoop. Tap twice on the word "Hint", 200 ms apart. Hand over the jar.
- **Right:** "True to the last grain!", and 3 coins. The player only pressed Hint. README.md keeps the second half of a double click off the stall elsewhere, and reading a hint shouldn't change the jar.
- **Seen:** The hint opens, the card moves away, and the second tap pours a star into the jar. The card says "220 star anise 20 over" and "No sale.", and the only way to try again empties the jar.
- It happens with a mouse too. At 1440 by 900 or 1920 by 950, swap order 4 to star anise, fill it exactly, and double-click the first letters of "Hint". The jar has 420, and pays 2 coins and not 3.

**2. One scoopful of the mixed sack passes for an order, with no weighing.**
- **Input:** Choose order 6. Press "150 mustard seed" and then "300 star anise", so that it asks for 300 mustard seed and 150 chili flakes. Press the mixed sack once, pour the whole scoop into the jar, and hand it over.
- **Right:** It shouldn't be paid for. README.md says that "a scoopful never passes for an amount", on the ten orders or on market days.
- **Seen:** "306 mustard seed 6 over", "154 chili flakes 4 over", "That's fair measure." and "You're paid 2 coins."
- It needs no swap on market days. The fourth customers of days 120, 228, 306 and 345 arrive asking for those two amounts, among others. On day 228, that scoopful and 15 cardamom pods were paid 2 coins.

**3. In a wide upright window, the sacks' labels hide the sign.**
- **Input:** At 540 by 720, press Show me, wait ten seconds, and press the stall to take over.
- **Right:** The sign can be read, as it can in narrower upright windows. It's what tells the player what to do next.
- **Seen:** It's drawn behind the labels, which cover nearly all of its main line. The warning under that can be read. The sign and the labels also overlap at 480 by 720, 600 by 750 and 600 by 800.

### For the owner to decide
README.md allows each of these, but a player could be hurt by it.
- **"Hand over the jar" can be pressed while the last pan's grains are still falling.** The button lights up to 0.7 s before they've landed. I tipped exactly 400 peppercorns, and pressed it 0.3 s after it lit. The card said "295 peppercorns 105 short" and "No sale." At the moment that it lit, from 27 to 265 carats of 400 were in the air, depending on the spice. Should it wait for them?
- **Handing over never asks, and can't be taken back.** One stray N, with a jar that's half done, has it refused. Try again then empties the jar and the pans, so the work is lost without the question that R and S ask.
- **A swap can move grains after all.** The ticket says that it moves none. If the stallkeeper has carried a pan as far as the jar when a spice is pressed, she lets go, and it tips. On order 1 that put her 400 peppercorns in the jar, after the card had stopped asking for them. The coins were hers by then.

### What else was tried, and held
- **Without the page:** 2,800 games of 120 wild presses, some far outside the stage, mixed with swaps, hand-overs and questions. After each, the heaps agreed with the ledger, and Show me filled the order exactly. The opening show ran for three hours on each of 12 seeds, and never stuck. All 24,000 carats were poured out, or as much as would pour, at six places, and Show me still worked. 648 ways of tipping 1,200 into the jar, and 300 mixed pans, spilled nothing.
- **On the page:** Enter held on the main button, shortcuts while How to play is open, a double click that closes it on a phone's screen, full storage, saved takings that are cut short or out of range, and another tab's takings. A long hint could be read, or showed that it scrolls, at 375 by 553, 480 by 480, 640 by 300 and 768 by 954.
- **Not tried:** any browser but Chromium, a real GPU, a real phone, and the sound.

## 2027-01-09, a second review, at 0506374
The code is the same, so the findings above still stand. This review looked where that one didn't, and saw three more bugs. None is a panic, a lost grain, a wrong verdict on what's in the jar, or lost takings.

### Bugs, worst first
**1. Quick taps that are a little apart don't all drop a grain.**
- **Input:** At 360 by 640 with a touch screen, choose order 4, and press its line four times for 400 star anise. Press the star anise sack. Tap 20 times just over the jar, four times a second, in turn at (270, 310) and (285, 310). Wait two seconds, and hand over the jar.
- **Right:** 20 stars, "True to the last grain!" and 3 coins. README.md says that "each tap drops one grain where it was made", and How to play says "A tap drops one grain." That's what happens if all 20 are on one spot, even at eight a second.
- **Seen:** "380 star anise 20 short", and 2 coins. With taps 150 ms apart, the jar had 340 and was refused. At 125 ms, as with two fingers in turn, it had 20 in one try and 40 in another. Every tap reached the picture, and each was lifted before the next.
- It happens over the pans too. Without the page, 20 taps that went from one pan to the other, four times a second, dropped one grain in all.

**2. On a phone, How to play opens at its end, past the instructions.**
- **Input:** At 800 by 360 with a touch screen, touch How to play.
- **Right:** It opens at its beginning, with the aim of the game and how to scoop and weigh. That's what a newcomer pressed it for.
- **Seen:** It's scrolled to the bottom, and shows only the keyboard's keys and "Back to the stall". The title, the aim and all seven instructions are out of sight until the player scrolls up. Upright, at 375 by 553, it opens past Scoop, Take back and Weigh. With a mouse at 1280 by 600, it opens past the title and the aim.

**3. In a small window that isn't upright, order 10's card covers the right pan and the jar.**
- **Input:** Choose order 10 at 568 by 260, as on a small phone held sideways, or at 412 by 430, as on half of a split screen. Leave the hint closed.
- **Right:** The pans and the jar are in sight, since the order is weighed and poured there. The ticket asks for the jar to be in sight even with a hint open.
- **Seen:** The card covers the upper half of the jar, and all the room above the right half of the right pan, where its heap stands. It can't be put away. At 667 by 280 and 750 by 290, it covers the jar's mouth. At 800 by 360 it's clear of the jar.

### For the owner to decide
README.md doesn't rule these out, but a player could be hurt by each.
- **What's trimmed from a heap comes back when the heap is halved.** On order 4, without the page, I poured 820 of chili against the 800, and took back 20, so that the jewel lit. Then I shared the heap between the pans, as the hint says. The 20 were still in the scoop, so the jewel lit again at 410 a side, and the jar was only fair. README.md says that what you take stays in the scoop, but the page gives no warning, and sweeping doesn't empty the scoop.
- **Brass can hide grains that count.** Three peppercorns in a pan can't be seen at all once the 800 is put in it. Peppercorns that are poured from high up also bounce across into the brass's pan by themselves. Without the page, the jewel then lit on heaps such as 410 against the 400, and 840 against the 800.
- **On a phone held sideways, the buttons and labels are tiny.** At 800 by 360, each order's number is 9 by 10 pixels, and the grain weights are in type of 5.5 pixels, though there's spare room on both sides of the stall.
- **S stops the opening show if a customer is walking.** The Show me button is disabled then, but its key dismisses the stallkeeper, and she doesn't serve the customer who arrives.

### What else was tried, and held
- **The stallkeeper:** 40,000 runs of Show me, on random customers with up to five swaps. Every jar was exact, and the longest took 116 s.
- **A rough hand:** 6,000 weighings, poured off center and from high up. In 3,739, the jewel lit and the heap came to rest with no strays in the other pan or the jar. Each of those reached the jar to the carat, with the pan dragged at a random speed to a random part of the jar. 5,000 jars of about 1,200, poured straight from the scoop, spilled nothing.
- **The built page, in Chromium on a real clock:** going away and coming Back after the takings had changed, and then making a sale; letting go of a weight over the card or outside the window; How to play opened in mid-pour; the GPU lost with the question or the calendar open; windows of 1 by 1 and 9,000 by 300; shortcuts with Caps Lock, or with nothing focused; Enter held on "Keep working"; and How to play in dark mode. With the sound on, a sale's notes all started and ended, with no error.
- **Not tried:** any browser but Chromium, a real GPU, a real phone, and how the sound sounds.
