// Builds links that keep and name rooms. A room is written as a link has it, such as "pool.rim1.6".
import { open } from "./scenes.mjs";

// This preset is small, and so is quick to draw.
export const outpost = "/?people=160&radius=57&spin=36&without=gym";

// No name makes a wider sign.
export const widestName = "🌕".repeat(20);

// Opens a design, and lists its rooms of one part, or else all of them.
export async function roomsOf(tab, address, part) {
  await open(tab, address);
  return tab.run(selector => [...document.querySelectorAll(selector)].map(room => {
    const deck = document.querySelectorAll(".callout text:first-child")[room.parentNode.dataset.deck].textContent;
    return `${room.dataset.part}.${deck.toLowerCase().replace(" ", "")}.${Number(room.dataset.slot) + 1}`;
  }), part ? `.segment[data-part=${part}]` : ".segment[data-part]");
}

export function withKept(address, rooms) {
  return `${address}&kept=${rooms.join("-")}`;
}

// Keeps the rooms, and gives them all the same name.
export function withNamed(address, rooms, name) {
  const names = rooms.map(room => `${room.slice(room.indexOf(".") + 1)}=${encodeURIComponent(name)}`);
  return `${withKept(address, rooms)}#${names.join("&")}`;
}
