# Heaps on Brass Scales

A spice stall in the browser, drawn by WebGPU. Ten customers come in turn, and each wants exact weights of spice in a jar. You pour from a scoop onto the swinging pans of a brass balance. Peppercorns bounce and roll away, damp turmeric stands in cliffs, star anise locks together, and a mixture settles in stripes. There are only three weights, and most orders come with fewer, so you'll have to halve heaps and weigh one spice with another.

Until you step in, the stallkeeper serves the customers herself and says what she's doing, while the afternoon turns to night.

    stet run     # serves it at http://127.0.0.1:8080
    stet prove   # proves the claims
    stet test    # runs the tests, of which some need Chromium

## Playing
- **Press a sack** to fill the scoop. **Hold** over a pan, the jar or the counter to pour, or **tap** for one grain.
- **Hold on a heap** to take some back. Whatever was left in the scoop from a sack goes home first. What you take stays in the scoop until you pour it, or press a sack.
- **Drag a weight** into either pan. The green jewel lights when the pans agree.
- **Drag a pan** by its underside to the jar, or to any sack, to tip it.
- **Hand over the jar.** Exact weights earn three coins. A jar earns two if each spice is within a twentieth, and it has no more than 5 carats of any that wasn't asked for. The browser remembers the best that each order has paid.
- **Show me** has the stallkeeper fill the order, and she keeps the coins.

The arrow keys and Space can stand in for the pointer, and `?` lists the other keys.

## The rules that it keeps
Weights are whole numbers of carats, from 1 for a speck of turmeric to 20 for a star of anise. No grain leaves the world: spills are swept back, and a jar that's sold tops up the sacks once it's out of sight.

**Proved**, in site/src/rules:
- The ledger has each grain in exactly one place. Moving a grain changes its place and nothing else, so none is made, lost or reweighed, and the total stays the same.
- The weight that the ledger gives for a place, in all or for one spice, is the sum of the grains that it has there.
- A jar is judged by the grains that the ledger has in it. It's exact just when every spice matches the order, and is refused just when some spice is outside the allowance above.
- Each of the ten orders can be measured out on paper with the weights that it provides. Its method is rehearsed when the program is built, and has to give exactly what was asked for. In that rehearsal, each pour and each halving leaves the pans equal, no grain is split, and no heap is over 800. That it refuses a move such as tipping a pan with brass in it is only tested.
- Moving a weight never brings out one that the order doesn't provide.

**Only tested:**
- Every grain in a heap or in the air is where the ledger says, whatever the pointer and the buttons do.
- The stallkeeper fills every order to the carat with real, rolling grains, using only a player's pointer. She reads what a pan lacks from the ledger, where a player reads the needle.
- The first three orders take one weighing against brass for each spice, and no later order can be filled that way.
- The heavier pan sinks, even by one carat. A lopsided load tilts its pan and rocks the beam, but equal weights end up level.
- Each spice heaps at an angle of its own, every pair comes to rest, and mustard and chili settle in stripes.
- The picture shows each kind of thing where it should be, and the page's words match the order and the jar.

Nothing checks how the sound sounds, or the frame rate on a real GPU.

## The code
It's all in site/src. Start with world.stet.
- **rules/** has the spices, the ledger, the orders and the verdict, in whole numbers.
- **motion/** moves the grains and the scales. A heap is columns of resting grains, with others rolling over them one by one. Grains that are moving don't collide. They're taken together as a slide, which lays down one spice at a time, and that's what makes the stripes.
- **play/** turns a pointer into work, and has the stallkeeper and the customers.
- **look/** has the shaders. There are no images. The mounds in the sacks are a picture of the stock, and the dust weighs nothing.
- **page/** has the words, the buttons, the keys and the sound.

The page uses Stet's look, icons, dialog, tooltips and shortcuts. It leaves out extra/data_table, since an order is a few lines of speech with nothing to sort, and toasts, since the customer says the verdict.
