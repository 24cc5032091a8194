// Steps for the scripts which check that every picture comes back by itself, as it was, after the
// browser resets its graphics. A page test can't restart the GPU process, so they drive the built site.

// Clicks the control that has this name, or gives it a value.
export const use = (tab, name, value = null) => tab.run(async (name, value) => {
  const control = [...document.querySelectorAll("button, input")]
    .find(it => it.ariaLabel === name || it.textContent.trim() === name);
  if (value === null) control.click();
  else Object.assign(control, { value }).dispatchEvent(new Event("input", { bubbles: true }));
  for (let frame = 0; frame < 2; frame++) await new Promise(requestAnimationFrame);
}, name, value);

// The picture, once it has had the time and the frames to sharpen.
export async function picture(tab) {
  await tab.run(async () => {
    await new Promise(resolve => setTimeout(resolve, 700));
    for (let frame = 0; frame < 8; frame++) await new Promise(requestAnimationFrame);
  });

  return tab.screenshot();
}

// Returns once the browser has given the sea's canvas back.
async function reset(tab) {
  await tab.run(() => {
    const sea = document.querySelector("#sea");
    window.restored = new Promise(resolve => sea.addEventListener("contextrestored", () => resolve()));
  });

  await tab.reset_graphics();
  await tab.run(() => window.restored);
}

// Chromium doesn't always shade a sprite's edges alike, even with no reset. It has been seen to differ
// by 12 levels of 255.
const are_alike = (tab, ...screenshots) => tab.run(async (...screenshots) => {
  const [first, second] = await Promise.all(screenshots.map(async png => {
    const image = await createImageBitmap(new Blob([Uint8Array.from(atob(png), it => it.charCodeAt(0))]));
    const pen = new OffscreenCanvas(image.width, image.height).getContext("2d", { willReadFrequently: true });
    pen.drawImage(image, 0, 0);
    return pen.getImageData(0, 0, image.width, image.height).data;
  }));

  return first.every((level, at) => Math.abs(level - second[at]) <= 32);
}, ...screenshots);

export async function expect_picture(tab, expected, what) {
  for (let look = 0; look < 5; look++) {
    if (await are_alike(tab, await picture(tab), expected)) return console.log(`ok: ${what}`);
  }

  console.log(`FAILED: ${what} didn't come back`);
  process.exitCode = 1;
}

export async function expect_return(tab, what) {
  const before = await picture(tab);
  await reset(tab);
  await expect_picture(tab, before, what);
}
