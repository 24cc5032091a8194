# Reviews

## 2027-01-08, at f976aba

**No bug was found in the program.** One figure in README.md was wrong, as item 2 says.

### What was tried

In Chromium, with simulated touch and no screen reader:

- The cutaway's name at all 3,707 moments of the chain, and 40 random cores with "See it then" at a random moment. Each matched the simulation run outside the page.
- "Its past" from between two stops, by the arrow, Home, End and Page keys, and with up and down held.
- Double clicks on "See it then" over the chart, "Look closer" and "Start a new log". A double tap and a held Enter on "Discard". The sea's keys inside the log and the drill.
- Two tabs discarding, drilling and erasing while the other has a core open. Full storage, which gives a warning. A 13th core. 150 random steps.
- The marker and the controls at five finds, in ten windows from 320 by 400 and 480 by 280 up. Pictures of three lagoons, two ice ages and dives to 1,000 m.

Without the page: every entry of all 10,752 cores against its wording and scale, the names against the water's warmth and the dry reef at every moment, and 240,000 random orders with a check in each frame that she's in open water.

### For the owner to decide

1. **A find can be missing from its own cutaway.** Open the log at High Fern's "Living reef", Tab to the picture and press an arrow key. The story says "This coral is alive", on 3 m of limestone, but there's no coral under the pin and the reading is "Volcanic rock". "Close up" does show it. You accepted that thin layers fall between rows, but here that's the find itself. At the lagoons of Two Shores, Last Tooth and Little Halo, and at The Sleeper's summit, "Whole island" also misses the top layer under the pin. So The Sleeper's first reading is coral of 2.7 million years ago, beside a story that dates its last coral to 2.49 million. Should the pin's top layer always show?
2. **"Close up" shows far less than README.md said.** It said that The Sleeper's shows 78% of the layers in its columns. It shows 14% (1,468 of 10,690), because it stops 209 m below the find. The 78% counts only the layers inside the picture. Under Garland's reef it shows 39 of the story's 253. README.md is corrected. You accepted this limit along with the old figure, so is it still all right? A core does have every layer.
3. **The scenery can disagree with the heading in the past.** Take Garland's core to 20,000 years ago with "See it then". The heading puts the volcano 20 m under the sea, but the stranded reef has patches in the color of lava. Wind Garland to 6.2 million years ago and dive to 450 m on the SE side: the island ends above her, with only water under it, since nothing is simulated beyond 6,350 m. README.md says that the view is decorated, and neither changes a name or a figure.
