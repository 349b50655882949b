// Opens the studio for the script that imports this, and closes it after that script's tests.
import { after } from "node:test";
import { openStudio } from "./chromium.mjs";

// A page that hangs would keep this waiting forever. Chromium ends when this does.
setTimeout(() => {
  console.error("The recordings took over five minutes.");
  process.exit(1);
}, 300_000).unref();

export const studio = await openStudio(process.env.SITE);
after(() => studio.close());

export const listen = [{ at: 0, click: "Listen to this pattern" }];
