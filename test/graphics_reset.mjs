#!/usr/bin/env node
// The islands, the coral and an open cutaway come back after the browser resets its graphics.
import { with_tab } from "./chromium.mjs";
import { expect_picture, expect_return, picture, use } from "./resetting.mjs";

await with_tab(["4-reef"], async tab => {
  for (const name of ["Log 1/14", "Go there"]) await use(tab, name);
  const reef = await picture(tab);
  await use(tab, "Sail to Kindling");
  await expect_return(tab, "Kindling");
  for (const name of ["Log 1/14", "Go there"]) await use(tab, name);
  await expect_picture(tab, reef, "the coral of Garland's reef");

  for (const name of ["Log 1/14", "Close up"]) await use(tab, name);
  await use(tab, "Time in the cutaway", 640);
  await tab.run(() => document.querySelector("#cutaway").scrollIntoView());
  await expect_return(tab, "a cutaway, and the sea behind it");
});
