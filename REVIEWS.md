# Reviews

## 2027-01-08, at f976aba

**No bug was found in the program.** One figure in README.md was wrong, as item 2 says.

### What was tried

In Chromium, with simulated touch and no screen reader:

- The cutaway's name at all 3,707 moments of the chain, and 40 random cores with "See it then" at a random moment. Each matched the simulation run outside the page.
- "Its past" from between two stops, by the arrow, Home, End and Page keys, and with up and down held.
- Double clicks on "See it then" over the chart, "Look closer" and "Start a new log". A double tap and a held Enter on "Discard". The sea's keys inside the log and the drill.
- Two tabs discarding, drilling and erasing while the other has a core open. Full storage, which gives a warning. A 13th core. 150 random steps.
- The marker and the controls at five finds, in ten windows from 320 by 400 and 480 by 280 up. Pictures of three lagoons, two ice ages and dives to 1,000 m.

Without the page: every entry of all 10,752 cores against its wording and scale, the names against the water's warmth and the dry reef at every moment, and 240,000 random orders with a check in each frame that she's in open water.

### For the owner to decide

1. **A find can be missing from its own cutaway.** Open the log at High Fern's "Living reef", Tab to the picture and press an arrow key. The story says "This coral is alive", on 3 m of limestone, but there's no coral under the pin and the reading is "Volcanic rock". "Close up" does show it. You accepted that thin layers fall between rows, but here that's the find itself. At the lagoons of Two Shores, Last Tooth and Little Halo, and at The Sleeper's summit, "Whole island" also misses the top layer under the pin. So The Sleeper's first reading is coral of 2.7 million years ago, beside a story that dates its last coral to 2.49 million. Should the pin's top layer always show?
2. **"Close up" shows far less than README.md said.** It said that The Sleeper's shows 78% of the layers in its columns. It shows 14% (1,468 of 10,690), because it stops 209 m below the find. The 78% counts only the layers inside the picture. Under Garland's reef it shows 39 of the story's 253. README.md is corrected. You accepted this limit along with the old figure, so is it still all right? A core does have every layer.
3. **The scenery can disagree with the heading in the past.** Take Garland's core to 20,000 years ago with "See it then". The heading puts the volcano 20 m under the sea, but the stranded reef has patches in the color of lava. Wind Garland to 6.2 million years ago and dive to 450 m on the SE side: the island ends above her, with only water under it, since nothing is simulated beyond 6,350 m. README.md says that the view is decorated, and neither changes a name or a figure.

## 2027-01-08, at 102b513

**Two small bugs were found.** Neither loses anything that's saved. The three questions above are still open.

### Bugs, worst first

**1. When the browser resets its graphics, the islands vanish, and the coral stays away until a reload.**

- *Input:* Open the page in Chromium with its canvas on the GPU, wait for the picture to sharpen, and restart the GPU process, as a driver's reset does. Here that was the DevTools command `Browser.crashGpuProcess`, with a software GPU (`--enable-gpu --use-gl=angle --use-angle=swiftshader --enable-unsafe-swiftshader --ignore-gpu-blocklist --enable-gpu-rasterization`). It happened both times. It doesn't without a GPU.
- *Right answer:* The same picture once the browser gives the canvas back, which it did by itself. The heading and the hints go on describing what should be there.
- *What it did:* Fifteen seconds later, smoke rose over an empty sea, under "Volcano's peak 1,300 m above the sea". An open cutaway was left blank. The ground came back when she moved, but Kindling had no pillow lava at its find, and Garland's "Living reef" was bare rock, even after sailing there from another island. There was no warning. A reload brought the coral back.

**2. A drag past the end of a core's curve can jump millions of years.**

- *Input:* At 1280 by 800, open Garland, 180°, 3,150 m. Press the mouse halfway down the curve, drag left toward "Today", and let go 100 pixels past that end.
- *Right answer:* "Today", the end that she dragged to, as a slider gives. She never pressed on the picture of the core.
- *What it did:* The moment ran down to "Today", and then jumped to "2.1 million years ago" as the pointer reached the picture of the core, 85 pixels past the curve. "See it then" took her there. Compared with Two Shores, 120°, 4,650 m, the same drag to the right jumped from 6.18 to 2.29 million. A quick drag that ends just past the curve stops short instead, as at "90,000 years ago".

### What was tried

The release build in Chromium, in real time, with mouse, wheel, key and touch events sent through DevTools:

- Every cell of 168 cutaways (all 14 finds, both views, six moments each) and 94 pointer readings, against a copy of the simulation written in JavaScript. All matched. The 14 stories were read, and each find was looked at after "Go there".
- The keys after the focused control is disabled or hidden, Escape through stacked dialogs, and sailing off while "Its past" is held. Drags that leave a slider, the slice or the cutaway. A pinch, and scrolling a core by finger.
- Storage that's blocked, which gives a warning. Cores that are cut short, repeated or out of range. Going to another page and back, with the cores changed meanwhile.
- The controls in 145 window sizes, by mouse and by touch, with long hints and in the past. Windows from 1 by 1 to 5120 by 1440, pixel ratios from 0.5 to 2, dark mode and forced colors.
- Four whole replays of The Sleeper, which took 29 seconds each and left the JavaScript heap at 64 MB. Pictures of entering, circling and leaving Two Shores' lagoon.

No other browser, real phone or screen reader was tried.

### For the owner to decide

1. **The past has islands that hadn't formed yet.** Wind Garland to 6.5 million years ago and circle to its N side. Last Tooth and Two Shores stand on the horizon as they are today, over the hint "This is how it was". They're only 4.3 and 2.4 million years old, and their cores say "Not yet formed". README.md says that only the island in front is wound back. Should the younger ones be hidden?
2. **With forced colors, as in a high-contrast theme, the key has no colors.** The cutaway and the core keep theirs, but the four swatches beside "Volcano", "Old coral", "Living coral" and "Lagoon sand" disappear. Pointing at a layer still names it.
3. **In a short window, Help opens at its foot.** At 844 by 390 or 320 by 400 it shows keyboard shortcuts, and a touch user has to scroll up to find the only sentence about dragging.
