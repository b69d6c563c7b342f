# Heaps on Brass Scales

This is a game about weighing, set at a spice stall and drawn in the browser by WebGPU. Each customer wants exact weights of spice in a jar, and you measure them out on the swinging pans of a brass balance. Peppercorns bounce and roll away, damp turmeric stands in cliffs, star anise locks together, and a mixture settles in stripes.

There are only three brass weights, and most orders come with fewer, so you'll have to halve heaps and weigh one spice with another. The game begins with ten orders, and goes on to a year of market days.

## Running it

    stet run     # serves it at http://127.0.0.1:8080
    stet prove   # proves the claims
    stet test    # runs the tests, of which some need Chromium

## Filling the first order
The first customer wants 400 carats each of peppercorns, turmeric and star anise. The page opens with the stallkeeper at work, and you can step in whenever you like.

1. Press **1** in the row of numbers, and wait for the customer to walk up.
2. Drag the brass **400** into the left pan.
3. Press the sack of **peppercorns** to fill the scoop.
4. Hold a little above the right pan until the beam is nearly level. Then tap, a grain at a time, until the sign says "The pans agree." If you go too far, tap on the heap to take a grain back.
5. Drag the right pan by its underside to the jar, and let go. It tips, and goes back to its chains.
6. Do steps 3 to 5 again with **turmeric**, and then with **star anise**.
7. Press **Hand over the jar** once it lights. The card says "True to the last grain!" and "You're paid 3 coins."

## The rules

### Grains and scales
Weights are whole numbers of carats, from 1 for a speck of turmeric to 20 for a star of anise. No grain leaves the world: spills are swept back, and a jar that's sold tops up the sacks once it's out of sight. Every order can be measured out with the brass that comes with it. The first three take one weighing against brass for each spice, and the other seven can't be filled that way.

You can drag a weight into either pan. The heavier pan sinks, even by one carat, and the green jewel lights when the two agree. Dragging a pan by its underside to the jar, or to any sack, tips it there. A pan that isn't dragged keeps its heap.

### The scoop
- **Press a sack** to fill it. A press that comes while it's filling finds it full. A scoopful of one spice never passes for an amount, so nobody asks for 450 or 475.
- **Hold** over a pan, the jar or the counter to pour. A **tap** drops one grain where it was made, however quick the taps and however far apart.
- **Hold on a heap** to take some back. On the counter, the scoop reaches only the grains around it.
- **A heap is still poured on** if it's where your last pour ended, or has grown up to any place that you poured at in the last two seconds. Otherwise, a press that follows a drag is for the thing that it's on.
- **Leftovers go home** to their sack before you next take from a heap, though you can pour them until then. Spice from a sack is left over. So is whatever is in the scoop when you lift a brass weight out of a pan while the two pans hold equal loads, so that what you trimmed doesn't come back when you halve.
- **Anything else stays in the scoop** until you pour it or press a sack, and joins whatever you take next. That includes your trimmings if the pans disagreed as you lifted the weight, if you weighed against spice with no brass, or if you picked up the pan with its brass in it.

### Handing over
You can hand over the jar just when a customer is waiting, the jar isn't empty, no pan is being carried and no spice is on its way in. Until then the button is dark, and N does nothing. It waits for every grain that's been tipped, poured or tapped over the jar, or just to its right, but not for a pour into a pan.

The jar is judged by its true contents, against the order that the card showed. Exact weights earn three coins. A jar earns two if each spice is within a twentieth, and it has no more than 5 carats of any that wasn't asked for. Any other jar is refused, and can't be taken back.

The browser remembers the best that each customer has paid. The ten orders have their own takings, which aren't in the year's total.

### The stallkeeper
Until you step in, she goes round the ten orders herself and says what she's doing, while the afternoon turns to night. If a customer is waiting when you first step in, they stay, the stall is cleared as by Start over, and the work is your own. Your press acts on the cleared stall, where a weight can still be caught on its way to the rack. If your first step is to hand over her jar, she takes the coins.

**Show me** has her fill the order, in at most three minutes and with at most two tips into the jar for each spice. From the first grain that she pours for a customer, the work and the coins are hers, until you start over or another customer comes. Placing brass and filling the scoop don't count.

Taking over from Show me clears nothing. She lets go of what she's holding, so a pan that's at the jar or a sack is tipped into it, but a grain that she hasn't yet let fall stays in the scoop. If the work is hers by then, the sign says so for as long as the customer waits.

### The question
Show me, Start over, their keys S and R, and choosing a customer by number or from the calendar all empty the jar and the pans. They ask first just when a customer is waiting, the work is your own, and the jar or either pan holds spice. Spice on the counter or in the scoop doesn't count. "Empty them" does what you asked, once, and "Keep working" or Escape leaves the work as it was. Handing over, Try again, Next customer, Next day and sweeping never ask.

### Another spice instead
While a customer waits, you can press a spice on their card. They then ask for the same weight of the next spice that will do, going right along the sacks, and round from cardamom to peppercorns. The line keeps its place and the focus, and the brass is the same.

- **What won't do** is the mixed sack, a spice that's already in the order, or one whose grains can't make the weight. So 550 passes over star anise, and order 8, whose 325 takes only turmeric or peppercorns, can't be changed. If nothing will do, the order stays as it was, and the card says so for three seconds.
- **The press asks no question, and moves no grain and no brass.** But it takes over from the stallkeeper as a press on the stall does, even if nothing else will do.
- **Hint, Show me and the verdict go by the changed order.** It pays toward that customer's best as usual, and may match another customer's. If the stallkeeper's way would have her halve star anise down to 50, she halves another of the order's spices, and weighs the stars against that.
- **A swap lasts until the customer leaves,** through Start over, Try again and Show me. It isn't saved, so every customer arrives with their usual order.

### Market days
There are 365 days of five customers, whose looks vary by day. A day's orders are the same on every visit and in every browser, and no two of the year's customers arrive asking for the same thing. Each asks for two spices or more, in multiples of 25 carats, at least 50 of each and at most 1,200 in all. Their hint gives the stallkeeper's own steps, as a numbered list with the weights. A day gets harder as it goes:

1. Each spice takes one weighing, with brass only in the other pan.
2. Each takes one weighing, and at least one needs brass in both pans.
3. The order can't be filled without halving a heap.
4. There's one brass weight and three spices or more. One weighing against brass for each won't do, and the stallkeeper weighs one spice with another.
5. There's one brass weight and four spices or more, in at least three different amounts. The order can't be filled without halving, and she weighs one spice with another.

**Market days** opens the calendar at the day last played, or day 1. It shows each day's coins, a star on each day that has all 15, and the year's total. The arrow keys, Page Up, Page Down, Home and End move among the days.

**Choosing a day** closes the calendar, and brings the day's first customer who has yet to pay three coins, or its first if all have. "The ten orders" brings order 1. Neither can be chosen while a customer walks. The browser remembers the day last played, and a day counts as played once one of its customers is sent for, so not if you answer "Keep working".

**Next customer** brings the day's next, whatever they've paid. Once the fifth accepts a jar, the card gives the day's coins, and the button reads "Next day" and acts as choosing it. Day 1 follows day 365. After order 10, the button acts as choosing the day that the calendar would open at.

### Mouse, finger and keys
- **Everything works by any of the three.** A second finger is ignored, and the arrow keys and Space stand in for the pointer. `?` opens How to play, which lists the other keys.
- **Opening the hint or the calendar disturbs no work,** nor does closing it, and the stallkeeper carries on.
- **While the question or the calendar is open,** no press or shortcut works the stall or the card.
- **A press ends** when either of those opens, when a touch is canceled, or when the GPU is lost. The work in hand outlasts a lost GPU, even in a hidden tab.
- **A double click or tap counts once** if it opens or closes the hint, How to play, the calendar or the question. Its second half is any press that begins within half a second and 30 pixels of the first, and that presses nothing.
- **A held key swaps a spice once.** One that opens the question doesn't answer it, and one that opens the calendar doesn't choose a day.
- **One gesture takes a sale one step,** so neither a double click nor a held key skips the verdict.

### On the screen
The sign gives the first of these that applies: how to drop a pan that the hand is on; "Weigh the next heap, or hand over the jar." when the jar holds spice and neither pan does, whatever brass is in them; and how to get on with the weighing. When the pans agree, it leaves you to say whether that's a weight you need.

An upright phone shows what each grain weighs. An open hint widens the card there, and on a short phone a market hint moves the sign down to the buttons. In any other window, an open hint moves the card to the right of the jar. A hint scrolls if there's no room for it, and so does How to play, by finger, wheel or keys. Every dialog opens at its title, and the pointer's label stays inside the window.

## Known limits
- A scoopful of the mixed sack is fair measure for 300 mustard and 150 chili.
- In wide upright windows, such as 540 by 720, the sacks' labels cover the sign.
- In small windows that aren't upright, such as 667 by 280, order 10's card covers the jar's mouth.
- On a phone held sideways, the orders' numbers are tiny.
- Brass can hide stray grains in its pan.
- S ends the opening show if a customer is walking.
- A peppercorn that ricochets off the right pan dims Hand over only once it's heading for the jar.

## What is proved, and what is only tested
The proofs are about the world and its rules, and stop at the page.

### Proved
- **Each grain is in exactly one place.** No move makes a grain, loses one or changes its weight. A ledger says where each one is, and every heap, and the air, holds just the grains that the ledger says. Where a grain lies in its heap isn't proved, and that the stall starts with its whole supply is only tested.
- **Weights are true.** What a place weighs, in all or for one spice, is the sum of its grains. A pan's load is its grains and its brass, and only the order's own brass is out.
- **The jewel is dark unless both pans are hanging with equal loads.** That it then lights is only tested.
- **Each of the ten orders, and of the year's 1,825, can be measured out on paper,** where nothing spills. The build rehearses each order's method, which has to give exactly what was asked for.
- **Each move of a rehearsal is fair.** It uses only the order's brass, splits no grain, makes no heap over 800, and tips no pan that has brass in it. Each pour and each halving leaves the pans equal, and the jar gains just what's tipped into it. With no brass, it gains nothing. That a rehearsal makes all of its moves in turn, and reports the jar that they leave, is only tested.
- **A jar gets the verdict that its true contents deserve,** against this customer's order as it stood. While the verdict stands, neither it nor the jar's weights change.
- **The verdict explains itself.** It has a line for each spice that was asked for or found, with the true weights. A refused jar has at least one line marked wrong, and an accepted jar has none.
- **The jar can be handed over just when the rules say,** and not while the question is open. Nothing else makes a sale, except the stallkeeper while she's at work. No jar is judged while a grain is falling inside it. Finding those that are still above it, or about to leave the scoop or a pan, is only tested.
- **You're paid the verdict's coins if the jar is your own work,** and otherwise nothing. Each new customer's jar begins as yours. When it turns hers, and how long it stays so, are only tested.
- **The sign warns that the coins are hers** just when a customer is waiting, the work is hers, and she has stepped aside.
- **No button or shortcut takes your own spice from the jar or the pans without a yes,** from when you step in until you hand over the jar. This covers the moment of the press. What happens just after it, when the question opens, and which clicks and keys answer it are only tested.
- **A swap gives one line the next spice that will do, if any will,** and leaves the other lines, the amounts and the order's brass alone. You can swap just when a customer is waiting and the question isn't open. Nothing else changes the order that a customer arrives with, which is their usual one.
- **A swap never opens the question.** Once you've stepped in, it moves no grain, and doesn't change whose work the jar is. It moves no brass either, unless the stallkeeper is at work. That she then only lets go of what she's holding is only tested.
- **A sale never lowers a customer's best.** It keeps the better of the two, and leaves every other customer alone. Coins that were saved before there were market days count for the ten orders, and for no day.
- **A day's coins are the sum of its five customers' bests,** and it's perfect just when each has paid three. A day begins with the customer that the rules say, after its fifth comes one of the next day's, and day 1 follows day 365.

### Checked as it runs
The program checks its indexes and sums, that a grain is never lifted from an empty column of a pile, and, on every swap, that the changed order's method fills it on paper. Nothing proves that a step never panics, or that it ends.

### Only tested
Every other rule is only tested. These are the main tests.

- **The orders.** Every one of the year's is checked against the rules for market days, and against what was first dealt. Every order that any swaps can make is filled on paper, by its method and by doing just what a market hint says, and no hint names a spice that isn't in its order.
- **The stallkeeper** fills orders to the carat with real, rolling grains, within two and a half minutes. She uses only a player's pointer, but reads what a pan lacks from the ledger. She tries the ten orders, all their swaps and each of the year's, and then samples of the year's with swaps or with the grains falling otherwise.
- **A player** fills orders to the carat, knowing weights only by the jewel, and by the needle to the nearest pixel of a 1440 by 900 window. They try the ten orders, and samples of the year's and of swapped ones.
- **Long games** of 150 random turns check whose work the jar is and when the question is asked. Each new customer's jar has to be empty, and at the end every grain has to come home, and the order can still be filled.
- **Random presses** try the rules for the scoop, with taps at up to ten a second, and for taking over. However spice is sent toward the jar, a verdict that's asked for as soon as the button lights has to count all of it.
- **The grains and the beam.** Each spice heaps at an angle of its own, every pair comes to rest, and mustard and chili settle in stripes. A lopsided load tilts its pan and rocks the beam, but equal weights end up level.
- **The page** is played in Chromium, by mouse, finger and keys, and that includes the first order as it's given above. The tests read back the picture, the card, the sign, the calendar and what's saved.
- **The layout** is measured in windows from 320 by 260 to 1440 by 900. On a phone, the question and the calendar fit, and nothing hides the sign's warning. An upright one shows the longest order and hint with the needle and the pans in sight, and on one held sideways an open hint leaves the jar in sight.

Nothing checks how the sound sounds, the frame rate on a real GPU, or any browser but Chromium.

## The code
It's all in site/src. Start with world.stet.
- **rules/** has the spices, the ledger, the orders, the verdict and the takings, in whole numbers. The year is dealt from a fixed seed when the program is built, which takes a few seconds: drafting.stet makes up plans, plan.stet writes an order, a method and a hint from each, and year.stet keeps those that difficulty.stet accepts. swaps.stet writes an order again with other spices. Players' coins are saved by day and customer, so what's dealt must never change.
- **motion/** moves the grains and the scales. A heap is columns of resting grains, with others rolling over them one by one. Grains that are moving don't collide. They're taken together as a slide, which lays down one spice at a time, and that's what makes the stripes. The proof that no grain is lost counts copies of it, from pile.stet through heap.stet to grains.stet.
- **play/** turns a pointer into work, and has the stallkeeper and the customers.
- **look/** has the shaders. There are no images. The mounds in the sacks are a picture of the stock, and the dust weighs nothing.
- **page/** has the words, the buttons, the calendar, the keys and the sound. A new button should be the `Button` in gestures.stet, which guards against double clicks.
- **tests/** has the tests that play the whole game, with a file for each subject. Those in page/ open the page, and those in world/ do without it. Whatever two files share is in helpers/. A module's own tests are beside it.

The page uses Stet's look, icons, dialog, tooltips and shortcuts. It leaves out extra/data_table, since an order is a few lines of speech with nothing to sort and the calendar is a grid of buttons, and toasts, since the customer says the verdict. It leaves out list_keys, which moves along one axis, since the calendar's arrows move along two. The question is an AlertDialog and not `dialog.confirm`, since the world opens it a frame after the press, and it has to see the rest of that gesture in order to ignore it.
