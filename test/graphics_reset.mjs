#!/usr/bin/env node
// After the browser resets its graphics, every picture has to come back by itself, as it was. A page
// test can't restart the GPU process, so this does it to the built site.
import { with_tab } from "./chromium.mjs";

// Clicks the control that has this name, or gives it a value.
const use = (tab, name, value = null) => tab.run(async (name, value) => {
  const control = [...document.querySelectorAll("button, input")]
    .find(it => it.ariaLabel === name || it.textContent.trim() === name);
  if (value === null) control.click();
  else Object.assign(control, { value }).dispatchEvent(new Event("input", { bubbles: true }));
  for (let frame = 0; frame < 2; frame++) await new Promise(requestAnimationFrame);
}, name, value);

// The picture, once it has had the time and the frames to sharpen.
async function picture(tab) {
  await tab.run(async () => {
    await new Promise(resolve => setTimeout(resolve, 700));
    for (let frame = 0; frame < 12; frame++) await new Promise(requestAnimationFrame);
  });

  return tab.screenshot();
}

// Returns once the browser has given the sea's canvas back.
async function reset(tab) {
  await tab.run(() => {
    const sea = document.querySelector("#sea");
    window.restored = new Promise(resolve => sea.addEventListener("contextrestored", () => resolve()));
  });

  await tab.reset_graphics();
  await tab.run(() => window.restored);
}

async function expect_picture(tab, expected, what) {
  for (let look = 0; look < 5; look++) {
    if (await picture(tab) === expected) return console.log(`ok: ${what}`);
  }

  console.log(`FAILED: ${what} didn't come back`);
  process.exitCode = 1;
}

async function expect_return(tab, what) {
  const before = await picture(tab);
  await reset(tab);
  await expect_picture(tab, before, what);
}

await with_tab(["4-reef"], async tab => {
  for (const name of ["Log 1/14", "Go there"]) await use(tab, name);
  const reef = await picture(tab);
  await use(tab, "Sail to Kindling");
  await expect_return(tab, "Kindling");
  for (const name of ["Log 1/14", "Go there"]) await use(tab, name);
  await expect_picture(tab, reef, "the coral of Garland's reef");

  for (const name of ["Log 1/14", "Close up"]) await use(tab, name);
  await use(tab, "Time in the cutaway", 640);
  await expect_return(tab, "a cutaway, and the sea behind it");

  // What was out of sight during a reset has to be right when she next sees it.
  for (const name of ["Close the log", "Surface"]) await use(tab, name);
  await use(tab, "This island's past", 30);
  const past = await picture(tab);
  await use(tab, "Dive");
  await expect_return(tab, "a dive in the past");
  await use(tab, "Surface");
  await expect_picture(tab, past, "the surface, after a reset under water");

  await use(tab, "This island's past", 650);
  await use(tab, "Drill a core");
  await expect_return(tab, "the drill's slice");
});
