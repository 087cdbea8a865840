// Keeps an open comparison up to date. The server sends `changed` on connecting, and again whenever
// one of the page's datasheets is revised, deleted or entered again.
const notice = document.getElementById("notice");

// A connection can die without an error. The server pings a quiet stream every 15 s, and gives a
// request 30 s, so one that's silent for this long is taken to be dead.
const patience = 45_000;

// While the figures are down, this says which part is gone.
let gone = "";

function say(status) {
  notice.textContent = `${gone} ${status}`.trim();
}

const kinds = { unknown_crystal: "Crystal", unknown_amplifier: "Amplifier" };

// Takes the body of a 404, to a refresh or to a stream.
function takeDown({ error, part }) {
  if (!kinds[error]) throw new Error("not about a part");  // such as a proxy's own 404
  document.querySelector("table").replaceChildren();
  gone = `${kinds[error]} ${part} is gone.`;
  say("");
}

function show(response, text) {
  if (response.status === 404) return takeDown(JSON.parse(text));
  if (!response.ok) throw new Error(`status ${response.status}`);
  const table = new DOMParser().parseFromString(text, "text/html").querySelector("table");
  if (!table) throw new Error("not a comparison");  // such as a proxy's sign-in page
  document.querySelector("table").replaceWith(table);
  gone = "";
  say("Up to date.");
}

// The controller of the page's one fetch of itself, and the timer that repeats one that failed.
let fetching, retry;

// Whether a change was heard of during that fetch. Its reply may then be from before the change, so
// it's dropped, and one more fetch serves for all such changes. To abort it would save nothing,
// since a burst of changes would still start a fetch each.
let isOvertaken = false;

async function refresh() {
  isOvertaken = Boolean(fetching);
  if (isOvertaken) return;
  clearTimeout(retry);
  fetching = new AbortController();
  const deadline = setTimeout(() => fetching.abort(), patience);
  const listening = stream.signal;
  try {
    const response = await fetch(location.href, { signal: fetching.signal });
    const text = await response.text();
    if (!isOvertaken && !listening.aborted) show(response, text);
  } catch {
    if (!listening.aborted) {
      say("Couldn't update, so these results may be out of date.");
      retry = setTimeout(refresh, 2000);
    }
  }
  clearTimeout(deadline);
  fetching = undefined;
  if (isOvertaken) refresh();
}

// The open stream's controller, and the timer that gives up on it or opens the next.
let stream, timer;

// A browser's tabs share six HTTP/1.1 connections to a server, and a stream keeps one. So only a
// page that's in view has a stream, or six open tabs would leave no connection for a refresh.
function listen() {
  if (document.hidden) return;
  stream = new AbortController();
  const { signal } = stream;
  const onEnd = () => signal.aborted || reconnect();
  readEvents(signal).then(onEnd, onEnd);
}

// This doesn't use an EventSource, since that hides the pings.
async function readEvents(signal) {
  expectMore();
  const response = await fetch("/compare/events" + location.search, { signal });
  if (response.status === 404) {  // A part was deleted while the page had no stream.
    const refusal = await response.json();
    if (signal.aborted) return;
    reconnect();  // in case it's entered again
    return takeDown(refusal);
  }
  if (!response.ok) throw new Error(`status ${response.status}`);
  const reader = response.body.getReader();
  let unfinished = "";
  for (let piece = await reader.read(); !piece.done; piece = await reader.read()) {
    expectMore();
    const lines = (unfinished + new TextDecoder().decode(piece.value)).split("\n");
    unfinished = lines.pop();
    if (lines.includes("event: changed")) {
      say("Updating…");
      refresh();
    }
  }
}

function expectMore() {
  clearTimeout(timer);
  timer = setTimeout(reconnect, patience);
}

function reconnect() {
  hangUp();
  timer = setTimeout(listen, 2000);
}

function hangUp() {
  stream?.abort();
  clearTimeout(timer);

  // The next stream begins with a refresh, which mustn't wait for one whose connection has died.
  fetching?.abort();
  clearTimeout(retry);
  isOvertaken = false;
  say("Not connected, so these results may be out of date.");
}

document.addEventListener("visibilitychange", () => {
  hangUp();
  listen();
});

listen();
