#!/usr/bin/env node
// Plays every night in the built site, whose JavaScript is optimized as a page test's isn't. Each
// has to end with the fingerprint that the rules give for the same moves outside a browser.
import assert from "node:assert/strict";
import { execFileSync } from "node:child_process";
import { withPage } from "./support/chromium.mjs";

// The largest night that a player can make. Its link is written here, as an older page might have.
const bursts = [[0, 55], [60, 115], [120, 180]].map(([from, until]) => ({ from, until, flow: 1000 }));
const largest = { name: "Inès & <b>50%", course: {
  seconds: 180,
  rooms: ["moon", "sauna", "steam", "plunge"].map((room) => ({ room, bursts, drips: [1, 16] })),
  volunteers: "pip nana otto mabel yusuf ines kenji greta dara bruno".split(" ").map((bather) => ({ bather, arrives: 0 })),
} };
const link = `night=${Buffer.from(JSON.stringify(largest)).toString("base64url")}`;

// At each second, these people are dragged in turn to the drain end of a room, or to the bench. Some
// lines are out of order on purpose, so that there are bumps, falls and an overflow to compare. An
// order of "undo" presses that button.
const plays = [
  { night: "first_drip", ends: "overflowed", orders: [] },
  { night: "first_drip", ends: "saved", orders: [[5, 0, "Yusuf Bruno"], [50, "bench", "Yusuf"]] },
  { night: "first_drip", ends: "saved", orders: [
    [0, 0, "Yusuf Bruno Nana"], [0, "undo"], [10, "bench", "Yusuf"], [10, "undo"], [19, "bench", "Yusuf"],
    [20, "undo"], [30, "bench", "Yusuf"], [32, "undo"], [40, 0, "Nana"], [42, "undo"],
  ] },
  { night: "room_after_room", ends: "saved", orders: [
    [0, 0, "Otto Bruno"], [12, 0, "Greta Bruno"], [20, 1, "Yusuf Bruno"], [44, 1, "Otto Pip"],
    [55, 1, "Yusuf Greta Bruno"],
  ] },
  { night: "wet_floor", ends: "saved", orders: [
    [0, 0, "Nana Mabel Dara"], [20, 1, "Otto Inès"], [35, 1, "Bruno"], [75, 0, "Nana"],
  ] },
  { night: "three_pipes", ends: "saved", orders: [
    [0, 0, "Pip Mabel Kenji Bruno"], [0, 1, "Nana Yusuf Greta"],
    [45, 2, "Pip Mabel Inès Kenji Bruno"], [75, 0, "Greta Yusuf Nana"],
  ] },
  { night: "great_thaw", ends: "saved", orders: [
    [0, 0, "Pip Mabel Kenji Dara"], [0, 1, "Nana Inès Greta"], [0, 2, "Otto"], [30, 2, "Yusuf"],
    [49, 3, "Pip Mabel Dara"], [49, 2, "Kenji"], [60, 3, "Bruno"], [95, 0, "Nana Inès Greta"],
    [105, 3, "Pip"],
  ] },
  { night: link, ends: "saved", orders: [
    [0, 0, "Pip Yusuf Dara"], [0, 1, "Nana Inès Bruno"], [0, 2, "Otto Kenji"], [0, 3, "Mabel Greta"],
    [5, 3, "Pip"], [7, "undo"], [100, 1, "Nana"], [177, "bench", "Otto"], [179, "undo"],
  ] },
];
const nights = [...new Set(plays.map((play) => play.night))];

// Time passes in frames of 250 ms at double speed, which are 25 ticks each.
async function runUntil(page, secondsLeft) {
  await page.run(async (secondsLeft) => {
    const timer = () => document.querySelector("[role=timer]").textContent.split(":");
    document.querySelector("button.start").click();
    while (timer()[0] * 60 + +timer()[1] > secondsLeft && !document.querySelector(".report")) {
      await showFrame(250);
    }
    if (!document.querySelector(".report")) document.querySelector("button.start").click();
    await showFrame(250);
  }, secondsLeft);
}

async function drag(page, name, to) {
  const list = to === "bench" ? ".bench .tags" : `#room-${to} .tags`;
  const mouse = async (type, { x, y }) => {
    await page.send("Input.dispatchMouseEvent", { type, x, y, button: "left", clickCount: 1 });
    await page.run(() => showFrame(250));
  };
  const box = (selector, text) => page.run((selector, text) => {
    for (const animation of document.getAnimations()) animation.cancel();
    const found = [...document.querySelectorAll(selector)].find((it) => it.textContent.includes(text));
    return found.getBoundingClientRect().toJSON();
  }, selector, text);

  const tag = await box(".sortable-row .name", name);
  await mouse("mousePressed", { x: tag.x + 5, y: tag.y + 5 });
  const target = await box(list, "");
  const end = { x: target.right - 4, y: target.bottom - 15 };
  await mouse("mouseMoved", end);
  await mouse("mouseReleased", end);
}

async function playInPage(page, { night, orders }) {
  const seconds = await page.run(async (index, link) => {
    [...document.querySelectorAll(".choices button")].find((it) => it.textContent === "Try again")?.click();
    await showFrame(250);
    if (link) {
      await new Promise((done) => (addEventListener("hashchange", done), (location.hash = link)));
    } else {
      document.querySelectorAll("[role=tab]")[index].click();
    }
    await showFrame(250);
    const [minutes, seconds] = document.querySelector("[role=timer]").textContent.split(":");
    return minutes * 60 + +seconds;
  }, nights.indexOf(night), night === link && link);

  let now = 0;
  for (const [second, to, names] of orders) {
    if (second > now) await runUntil(page, seconds - (now = second));
    if (to === "undo") {
      await page.run(() => (document.querySelector("[aria-label=Undo]").click(), showFrame(250)));
    } else {
      for (const name of names.split(" ")) await drag(page, name, to);
    }
  }

  await runUntil(page, -1);
  return page.run(() => ({
    ends: document.querySelector(".report h2").textContent.split(" ").at(-1),
    fingerprint: document.querySelector("[data-fingerprint]").dataset.fingerprint,
  }));
}

function replayCall({ night, orders }) {
  const undos = orders.filter(([, to]) => to === "undo").map(([second]) => second);
  const moves = orders.filter(([, to]) => to !== "undo").flatMap(([second, to, names]) => names.split(" ").map((name) => {
    const bather = name.toLowerCase().replace("è", "e");
    return `(${second}, :${bather}, ${to === "bench" ? ":bench" : `:room(${to})`}, 99)`;
  }));
  return `replay(${night === link ? `linked("${link}")` : `:classic(:${night})`}, [${moves.join(", ")}], undos: [${undos.join(", ")}])`;
}

const said = execFileSync("stet", ["eval", "site/src/fingerprint.stet"], {
  input: plays.map(replayCall).join("\n") + "\n",
  encoding: "utf8",
});
const expected = [...said.matchAll(/=> (\d+)$/gm)].map((match) => match[1]);
assert.equal(expected.length, plays.length, said);

await withPage(process.env.SITE, async (page) => {
  await page.run(() => document.querySelector("[aria-label='Double speed']").click());
  for (const [i, play] of plays.entries()) {
    const wanted = { ends: play.ends, fingerprint: expected[i] };
    assert.deepEqual({ night: play.night, ...(await playInPage(page, play)) }, { night: play.night, ...wanted });
  }

  // The last night came by link. Once it's kept, edited and saved, its link is the same one.
  const shelf = await page.run(async () => {
    for (const label of ["Keep this night", "Try again", "Go to the shelf", "Edit", "Save", "Copy link"]) {
      [...document.querySelectorAll("button")].findLast((it) => it.textContent === label).click();
      await showFrame(250);
    }
    while (!document.querySelector(".shared input")) await showFrame(250);
    return {
      row: document.querySelector(".shelf li hgroup").textContent,
      link: document.querySelector(".shared input").value.split("#")[1],
    };
  });
  assert.match(shelf.row, /^Inès & <b>50%★★★ Best: \d+ L$/);
  assert.equal(shelf.link, link);
});
