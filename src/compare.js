// Keeps an open comparison up to date. The server sends `changed` on connecting, and again whenever
// one of the page's datasheets is revised, deleted or entered again.
const notice = document.getElementById("notice");

// A connection can die without an error. The server pings a quiet stream every 15 s, and gives a
// request 30 s, so one that's silent for this long is taken to be dead.
const patience = 45_000;

// Only the latest refresh may change the page, so a slow reply can't bring back an older revision.
let latest = 0;

// While the figures are down, this says which part is gone.
let gone = "";

function say(status) {
  notice.textContent = `${gone} ${status}`.trim();
}

const kinds = { unknown_crystal: "Crystal", unknown_amplifier: "Amplifier" };

// Takes the body of a 404, to a refresh or to a stream.
function takeDown({ error, part }) {
  if (!kinds[error]) throw new Error("not about a part");  // such as a proxy's own 404
  document.querySelector("table").replaceChildren();
  gone = `${kinds[error]} ${part} is gone.`;
  say("");
}

async function refresh() {
  const turn = ++latest;
  try {
    const response = await fetch(location.href, { signal: AbortSignal.timeout(patience) });
    if (response.status === 404) {
      const refusal = await response.json();
      if (turn === latest) takeDown(refusal);
      return;
    }
    if (!response.ok) throw new Error(`status ${response.status}`);
    const fresh = new DOMParser().parseFromString(await response.text(), "text/html");
    if (turn !== latest) return;
    const table = fresh.querySelector("table");
    if (!table) throw new Error("not a comparison");  // such as a proxy's sign-in page
    document.querySelector("table").replaceWith(table);
    gone = "";
    say("Up to date.");
  } catch {
    if (turn !== latest) return;
    say("Couldn't update, so these results may be out of date.");
    setTimeout(() => turn === latest && refresh(), 2000);
  }
}

// The open stream's controller, and the timer that gives up on it or opens the next.
let stream, timer;

// A browser's tabs share six HTTP/1.1 connections to a server, and a stream keeps one. So only a
// page that's in view has a stream, or six open tabs would leave no connection for a refresh.
function listen() {
  if (document.hidden) return;
  stream = new AbortController();
  const { signal } = stream;
  const onEnd = () => signal.aborted || reconnect();
  readEvents(signal).then(onEnd, onEnd);
}

// This doesn't use an EventSource, since that hides the pings.
async function readEvents(signal) {
  expectMore();
  const response = await fetch("/compare/events" + location.search, { signal });
  if (response.status === 404) {  // A part was deleted while the page had no stream.
    const refusal = await response.json();
    if (signal.aborted) return;
    reconnect();  // in case it's entered again
    return takeDown(refusal);
  }
  if (!response.ok) throw new Error(`status ${response.status}`);
  const reader = response.body.getReader();
  let unfinished = "";
  for (let piece = await reader.read(); !piece.done; piece = await reader.read()) {
    expectMore();
    const lines = (unfinished + new TextDecoder().decode(piece.value)).split("\n");
    unfinished = lines.pop();
    if (lines.includes("event: changed")) {
      say("Updating…");
      refresh();
    }
  }
}

function expectMore() {
  clearTimeout(timer);
  timer = setTimeout(reconnect, patience);
}

function reconnect() {
  hangUp();
  timer = setTimeout(listen, 2000);
}

function hangUp() {
  stream?.abort();
  clearTimeout(timer);
  latest++;
  say("Not connected, so these results may be out of date.");
}

document.addEventListener("visibilitychange", () => {
  hangUp();
  listen();
});

listen();
