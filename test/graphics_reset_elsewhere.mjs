#!/usr/bin/env node
// After a graphics reset, the past and the drill's slice come back, and so does what was out of sight.
import { with_tab } from "./chromium.mjs";
import { expect_picture, expect_return, picture, use } from "./resetting.mjs";

await with_tab([], async tab => {
  await use(tab, "Sail to Garland");
  await use(tab, "This island's past", 30);
  const past = await picture(tab);
  await use(tab, "Dive");
  await expect_return(tab, "a dive in the past");
  await use(tab, "Surface");
  await expect_picture(tab, past, "the surface, after a reset under water");

  await use(tab, "This island's past", 650);
  await use(tab, "Drill a core");
  await expect_return(tab, "the drill's slice");
});
