# Heaps on Brass Scales

A spice stall in the browser, drawn by WebGPU. Ten customers come in turn, and each wants exact weights of spice in a jar. You pour from a scoop onto the swinging pans of a brass balance. Peppercorns bounce and roll away, damp turmeric stands in cliffs, star anise locks together, and a mixture settles in stripes. There are only three weights, and most orders come with fewer, so you'll have to halve heaps and weigh one spice with another. After the ten orders comes a year of market days.

Until you step in, the stallkeeper serves the customers herself and says what she's doing, while the afternoon turns to night. If a customer is waiting when you first step in, they stay, the stall is cleared as by Start over, and the work is your own. Your press acts on the cleared stall, where a weight can still be caught on its way to the rack. If your first step is to hand over her jar, she takes the coins.

    stet run     # serves it at http://127.0.0.1:8080
    stet prove   # proves the claims
    stet test    # runs the tests, of which some need Chromium

## Playing
- **Press a sack** to fill the scoop. **Hold** over a pan, the jar or the counter to pour, or **tap** for one grain. Each tap drops its grain where it was made, however quick the taps and however far apart, and a press that comes while the scoop is filling finds it full. A heap that grows up to the place that you're pouring at is still poured on, and so is one that grows up to any place that you poured at in the last two seconds.
- **Hold on a heap** to take some back. On the counter, the scoop reaches only the grains around it. Whatever is left over in the scoop, as spice from a sack is, goes home first. What you take stays in the scoop until you pour it, or press a sack.
- **If you lift a brass weight out of a pan while the two pans hold equal loads,** whatever is then in the scoop counts as left over. You can still pour it, but it goes home before you next take from a heap, so what you trimmed doesn't come back when you halve. Nothing else makes it left over. If the pans disagree as you lift the weight, or you weighed against spice with no brass to lift, or you picked up the pan with its brass in it, your trimmings stay in the scoop, and join whatever you take next.
- **Drag a weight** into either pan. The green jewel lights when the pans agree.
- **Drag a pan** by its underside to the jar, or to any sack, to tip it.
- **Hand over the jar.** Exact weights earn three coins. A jar earns two if each spice is within a twentieth, and it has no more than 5 carats of any that wasn't asked for. The button is dark, and N does nothing, until every grain that's been tipped, poured or tapped over the jar has landed. Pouring into a pan doesn't dim it. A double click or a held key doesn't skip the verdict. The browser remembers the best that each customer has paid.
- **Show me** has the stallkeeper fill the order. From the first grain that she pours for a customer, the work and the coins are hers, until you start over or another customer comes. Placing brass and filling the scoop don't count, and a grain that she hasn't yet let fall when you take over stays in the scoop. Taking over clears nothing. If you take over her work, the sign says that the coins are hers for as long as the customer waits.
- **Show me, Start over and each order's number ask first,** as do S and R, just when a customer is waiting, the work is your own, and the jar or either pan holds spice. "Empty them" does what you asked, once, and "Keep working" or Escape leaves the work as it was. A press ends when the question opens, as when a touch is canceled, and nothing works the stall until you answer. The double click or held key that opened it doesn't answer it, and a double click on an answer doesn't press the stall. Try again, Next customer, Next day and sweeping never ask. Spice that's only on the counter or in the scoop is swept with no question.
- **Opening or closing Hint** changes nothing on the stall or in the order, and doesn't interrupt the stallkeeper. A double click or double tap on it counts once, as it does on the way into or out of How to play. Its second half is any press that begins within half a second and 30 pixels of the first.
- **The sign** gives the first of these that applies: how to drop a pan that the hand is on, "Weigh the next heap, or hand over the jar." when the jar holds spice and neither pan does, whatever brass is in them, and then how to get on with the weighing. When the pans agree, it leaves you to say whether that's a weight you need.

The arrow keys and Space can stand in for the pointer, and `?` opens How to play, which lists the other keys. That opens at its title, and scrolls by finger, wheel or keys. An upright phone shows what each grain weighs, and an open hint widens the card there. On a short one, a market hint moves the sign down to the buttons. In any other window, it moves the card to the right of the jar. A hint scrolls if there's no room for it. The pointer's label stays inside the window.

## Another spice instead
While a customer waits, press a spice on their card, by mouse, finger or keys. They ask for the same weight of the next spice that will do, going right along the sacks, and round from cardamom to peppercorns. The line keeps its place, and the brass is the same. If nothing will do, the order stays as it was, and the card says so for three seconds.

- **What won't do** is the mixed sack, a spice that's already in the order, or one whose grains can't make the weight, since every order has to be one that can be measured out. So 550 passes over star anise, at 20 a grain, and nothing else will do on order 8, whose 325 takes turmeric or peppercorns.
- **Hint, Show me and the verdict go by the changed order.** It pays as usual, toward that customer's best, and may match another customer's. If the stallkeeper's way would have her halve star anise down to 50, she halves another of the order's spices, and weighs the stars against that.
- **The press asks no question, and moves no grain and no brass.** It takes over from the stallkeeper as a press on the stall does, even if nothing else will do. So she lets go of what she's holding, and stepping in on the opening show clears the stall. A held key swaps once.
- **A swap lasts until the customer leaves,** through Start over, Try again and Show me. It isn't saved, and every customer arrives with their usual order.
- **Nothing can be swapped** while a verdict stands, a customer walks, or the question or the calendar is open. A jar is judged against the order that the card showed when it was handed over.

## Market days
There are 365 days of five customers. A day's orders are the same on every visit and in every browser, and no two of the year's customers arrive asking for the same thing. Each asks for two spices or more, in multiples of 25 carats, at least 50 of each and at most 1,200 in all. As with the ten orders, a scoopful never passes for an amount, so nobody asks for 450 or 475. A day gets harder:

1. Each spice takes one weighing, with brass only in the other pan.
2. Each takes one weighing, and at least one needs brass in both pans.
3. It can't be filled without halving a heap.
4. There's one brass weight and three spices or more. One weighing against brass for each won't do, and the stallkeeper weighs one spice with another.
5. There's one brass weight and four spices or more, in at least three different amounts. It can't be filled without halving, and she weighs one spice with another.

The customers' looks vary by day. Hint gives the stallkeeper's own steps, as a numbered list with their weights. Show me takes at most three minutes, and at most two tips into the jar for each spice. Verdicts, coins and whose work a jar is follow the rules above.

- **Market days** opens the calendar, at the day last played or day 1. It has each day's coins, a star on each that has all 15, and the year's total. The arrow keys, Page Up, Page Down, Home and End move among the days.
- **While it's open,** no press or shortcut works the stall, and a press that was under way ends as when a touch is canceled. Opening it empties nothing, and the stallkeeper carries on. The double click or held key that opens it doesn't choose a day, and a double click that closes it doesn't press the stall or its buttons.
- **Choosing a day** closes the calendar, and brings the day's first customer who has yet to pay three coins, or its first if all have. "The ten orders" brings order 1. Both ask first just when an order's number would, and neither can be chosen while a customer walks.
- **Next customer** brings the day's next, whatever they've paid. Once the fifth accepts a jar, the card gives the day's coins, and the button reads "Next day" and acts as choosing it. Day 1 follows day 365. After order 10, it acts as choosing the day last played, or day 1. The opening show goes round the ten orders.
- **The browser remembers** each customer's best, and the day last played. A day counts as played from when one of its customers is sent for, so not if you answer "Keep working". The ten orders have their own takings, which aren't in the year's total.

## The rules that it keeps
Weights are whole numbers of carats, from 1 for a speck of turmeric to 20 for a star of anise. No grain leaves the world: spills are swept back, and a jar that's sold tops up the sacks once it's out of sight.

The proofs are about the world and its rules, and stop at the page. That the page passes on each press, shows the right order, verdict, sign and coins, and saves each sale under its own customer is only tested. So is all that the calendar does, apart from the sums and the choice of customer below.

**Proved:**
- **Each grain is in exactly one place.** No move makes a grain, loses one or changes its weight. A ledger says where each one is, and every heap, and the air, holds just the grains that the ledger says. Where a grain lies in its heap isn't proved, and that the stall starts with its whole supply is only tested.
- **Weights are true.** What a place weighs, in all or for one spice, is the sum of its grains. A pan's load is its grains and its brass.
- **The jewel is dark unless both pans are hanging with equal loads.** That it then lights is only tested.
- **Only the order's own brass is out,** so no other weight gets into a pan.
- **Each of the ten orders, and of the year's 1,825, can be measured out on paper,** where nothing spills. The build rehearses each order's method, which has to give exactly what was asked for.
- **Each move of a rehearsal is fair.** It uses only the order's brass, splits no grain, makes no heap over 800, and tips no pan that has brass in it. Each pour and each halving leaves the pans equal, and the jar gains just what's tipped into it. With no brass, it gains nothing. That a rehearsal makes all of its moves in turn, and reports the jar that they leave, is only tested.
- **A jar is judged by its true contents,** against this customer's order as it stood when the jar was handed over. It's exact just when every spice matches, and refused just when some spice is outside the allowance under "Playing". While the verdict stands, neither it nor the jar's weights change.
- **The verdict explains itself.** It has a line for each spice that was asked for or found, with the true weights. A refused jar has at least one line marked wrong, and an accepted jar has none.
- **You can hand over the jar** just when a customer is waiting, the jar isn't empty, no spice is found to be on its way into it, no pan is being carried and the question isn't open. Nothing else makes a sale, except the stallkeeper while she's at work. No jar is judged while a grain is falling inside it. Finding those that are still above it, or about to leave the scoop, is only tested.
- **You're paid the verdict's coins if the jar is your own work,** and otherwise nothing. Each new customer's jar begins as yours. That it turns hers with her first grain, and only then, and stays hers until you start over, is only tested.
- **The sign warns that the coins are hers** just when a customer is waiting, the work is hers, and she has stepped aside.
- **No button or shortcut empties your own work without a yes,** from when you step in until you hand over the jar. Only "Empty them", with the question open, takes your spice from the jar or the pans. This covers the moment of the press. What happens just after it, when the question opens, and which clicks and keys answer it are only tested. Handing over doesn't ask, and a refused jar can't be taken back.
- **A swap gives one line the next spice that will do,** and leaves the other lines, the amounts and the order's brass alone. If nothing will do, the order stays as it was. You can swap just when a customer is waiting and the question isn't open.
- **Every customer arrives with their usual order,** and only a swap changes it.
- **A swap never opens the question.** Once you've stepped in, the press moves no grain, and doesn't change whose work the jar is. It moves no brass either, unless the stallkeeper is at work. That she then only lets go of what she's holding is only tested. A pan that she lets go of at the jar or a sack is tipped into it.
- **A sale never lowers a customer's best.** It keeps the better of the two, and leaves every other customer alone. Coins that were saved before there were market days count for the ten orders, and for no day.
- **A day's coins are the sum of its five customers' bests,** and it's perfect just when each has paid three. The year's total and the day last played are only tested.
- **A day begins with its first customer who has yet to pay three,** or with its first if all have. After its fifth comes one of the next day's, and day 1 follows day 365.

**Checked as it runs:** indexes and overflow, that a grain is never lifted from an empty column of a pile, and, on every swap, that the changed order's method fills it on paper. Nothing proves that a step never panics, or that it ends.

**Only tested:**
- Every one of the year's orders is within the limits above, is as hard as its place in the day says, and differs from all the others. Doing just what its hint says fills it, and the stallkeeper tips each spice twice at most.
- For every order that any swaps can make, the method fills it on paper with two tips of each spice at most, the hint names no spice that isn't in it, and doing just what a market hint says fills it.
- The year's orders and their brass are the ones that were first dealt, and day 200's are the same in two browsers.
- The stallkeeper fills every order to the carat with real, rolling grains, using only a player's pointer, within two and a half minutes. Each of the year's is tried once, and a sample again with the grains falling otherwise. Of the orders that swaps can make, she tries all that come from the ten, and a sample of the year's. She reads what a pan lacks from the ledger.
- So does a player who knows weights only by the jewel, and by the needle to the nearest pixel of a 1440 by 900 window. They try the ten orders, and a sample of the year's and of swapped ones.
- After a game of 150 random turns, aimed at the sacks, pans, weights, heaps, jar and card, every grain comes home and the order can still be filled. Each new customer's jar is empty, the work is the stallkeeper's just if she has poured since it was started afresh, and the question is asked just when it's due.
- Whenever the player takes over after Show me, the work is the stallkeeper's just if she has poured a grain. Stepping in on her opening show clears the stall.
- However spice is tapped, poured or tipped toward the jar, a verdict that's asked for as soon as the button lights counts all of it. The button is lit once it has landed, and while a pan is poured into.
- The first three of the ten orders take one weighing against brass for each spice, and none of the other seven can be filled that way.
- The heavier pan sinks, even by one carat. A lopsided load tilts its pan and rocks the beam, but equal weights end up level.
- Each spice heaps at an angle of its own, every pair comes to rest, and mustard and chili settle in stripes.
- Each tap drops one grain where it was made, at up to ten a second and whatever is pressed next. The scoop takes only grains that are near it. After a drag, a press is for the thing that it's on, except that a pour which ends on a heap is repeated. A pan that isn't dragged keeps its heap.
- What's in the scoop goes home before the next taking if brass was lifted from a pan while the two agreed, and stays if they were a grain apart or the brass was on the counter.
- A finger works as the mouse does, and a second one is ignored. A press ends if the touch is canceled or the GPU is lost.
- The work in hand outlasts a lost GPU, even in a hidden tab, and one gesture takes a sale only one step.
- The question opens for each button and key, fits a phone, ends a press, and is answered by mouse, finger or keys, but never by the gesture that opened it.
- A spice on the card can be pressed by mouse, finger or keys, and keeps its place and the focus. The changed order is paid for under its own customer, and is gone after a reload.
- A double click or double tap opens or closes the hint, How to play or the calendar once, and presses nothing else, in windows of five shapes.
- Every dialog opens at its title, in windows from 320 by 260 to 1440 by 900, and the end of How to play can be reached by finger, wheel or keys.
- The calendar fits a phone, works by mouse, finger and keys, leaves the stall alone while it's open, and asks before a choice empties it.
- The picture shows each kind of thing where it should be, and the page's words match the order and the jar. Neither the buttons nor the order hide the sign's warning on a phone. An upright one shows the grain weights, the pointer's whole label, and the longest order and hint, with the needle and the pans in sight. Held sideways, an open hint leaves the jar in sight.

Nothing checks how the sound sounds, the frame rate on a real GPU, or any browser but Chromium.

## The code
It's all in site/src. Start with world.stet.
- **rules/** has the spices, the ledger, the orders, the verdict and the takings, in whole numbers. The year is dealt from a fixed seed when the program is built, which takes a few seconds: drafting.stet makes up plans, plan.stet writes an order, a method and a hint from each, and year.stet keeps those that difficulty.stet accepts. swaps.stet writes an order again with other spices. Players' coins are saved by day and customer, so a test fails if what's dealt ever changes.
- **motion/** moves the grains and the scales. A heap is columns of resting grains, with others rolling over them one by one. Grains that are moving don't collide. They're taken together as a slide, which lays down one spice at a time, and that's what makes the stripes. The proof that no grain is lost counts copies of it, from pile.stet through heap.stet to grains.stet.
- **play/** turns a pointer into work, and has the stallkeeper and the customers.
- **look/** has the shaders. There are no images. The mounds in the sacks are a picture of the stock, and the dust weighs nothing.
- **page/** has the words, the buttons, the calendar, the keys and the sound.

The page uses Stet's look, icons, dialog, tooltips and shortcuts. It leaves out extra/data_table, since an order is a few lines of speech with nothing to sort and the calendar is a grid of buttons, and toasts, since the customer says the verdict. It leaves out list_keys, which moves along one axis, since the calendar's arrows move along two. The question is an AlertDialog and not `dialog.confirm`, since the world opens it a frame after the press, and it has to see the rest of that gesture in order to ignore it.
