// Keeps an open comparison up to date. The server sends `changed` on connecting, and again whenever
// one of the page's datasheets is revised, deleted or entered again.

// A connection can die without an error. The server pings a quiet stream every 15 s, and gives a
// request 30 s, so one that's silent for this long is taken to be dead.
const patience = 45_000;

// The wait after a refresh has failed or a stream has ended, before the next.
const retryDelay = 2_000;

const kinds = { unknown_crystal: "Crystal", unknown_amplifier: "Amplifier" };
const notice = document.getElementById("notice");

let gone = "";  // While the figures are down, this says which part is gone.

let stream;  // the AbortController of the latest event stream
let silenceTimer;  // gives up on that stream
let reconnectTimer;  // opens the next one

let fetching;  // the page's one fetch of itself, while that's under way
let retryTimer;  // repeats a refresh that failed

// What the page shows.

function say(status) {
  notice.textContent = `${gone} ${status}`.trim();
}

// Takes the body of a 404, to a refresh or to a stream.
function takeDown({ error, part }) {
  if (!kinds[error]) throw new Error("not about a part");  // such as a proxy's own 404
  document.querySelector("table").replaceChildren();
  gone = `${kinds[error]} ${part} is gone.`;
  say("");
}

function show(response, text) {
  if (response.status === 404) return takeDown(JSON.parse(text));
  if (!response.ok) throw new Error(`status ${response.status}`);
  const table = new DOMParser().parseFromString(text, "text/html").querySelector("table");
  if (!table) throw new Error("not a comparison");  // such as a proxy's sign-in page
  document.querySelector("table").replaceWith(table);
  gone = "";
  say("Up to date.");
}

// Fetching the page again.

// If a fetch is under way, its reply may be from before the change. So that's dropped, and one more
// fetch serves for all such changes. To abort it would save nothing, since a burst of changes would
// still start a fetch each.
function onChange() {
  say("Updating…");
  if (fetching) fetching.isOvertaken = true;
  else refresh();
}

async function refresh() {
  clearTimeout(retryTimer);
  const attempt = { controller: new AbortController(), isOvertaken: false };
  fetching = attempt;
  const deadline = setTimeout(() => attempt.controller.abort(), patience);
  const listening = stream.signal;  // Once this stream ends, a change could go unheard.
  try {
    const response = await fetch(location.href, { signal: attempt.controller.signal });
    const text = await response.text();
    if (!attempt.isOvertaken && !listening.aborted) show(response, text);
  } catch {
    if (!listening.aborted) {
      say("Couldn't update, so these results may be out of date.");
      retryTimer = setTimeout(refresh, retryDelay);
    }
  }
  clearTimeout(deadline);
  fetching = undefined;
  if (attempt.isOvertaken) refresh();
}

// The next stream begins with a refresh, which mustn't wait for one whose connection has died.
function stopRefreshing() {
  clearTimeout(retryTimer);
  if (!fetching) return;
  fetching.isOvertaken = false;  // so that no other fetch follows it
  fetching.controller.abort();
}

// Listening for changes.

// A browser's tabs share six HTTP/1.1 connections to a server, and a stream keeps one. So only a
// page that's in view has a stream, or six open tabs would leave no connection for a refresh.
function listen() {
  if (document.hidden) return;
  stream = new AbortController();
  const { signal } = stream;
  const onEnd = () => signal.aborted || reconnect();
  readEvents(signal).then(onEnd, onEnd);
}

// This doesn't use an EventSource, since that hides the pings.
async function readEvents(signal) {
  expectMore();
  const response = await fetch("/compare/events" + location.search, { signal });
  if (response.status === 404) {  // A part was deleted while the page had no stream.
    const refusal = await response.json();
    if (signal.aborted) return;
    reconnect();  // in case it's entered again
    return takeDown(refusal);
  }
  if (!response.ok) throw new Error(`status ${response.status}`);
  const reader = response.body.getReader();
  let unfinished = "";
  for (let piece = await reader.read(); !piece.done; piece = await reader.read()) {
    expectMore();
    const lines = (unfinished + new TextDecoder().decode(piece.value)).split("\n");
    unfinished = lines.pop();
    if (lines.includes("event: changed")) onChange();
  }
}

function expectMore() {
  clearTimeout(silenceTimer);
  silenceTimer = setTimeout(reconnect, patience);
}

function reconnect() {
  hangUp();
  reconnectTimer = setTimeout(listen, retryDelay);
}

function hangUp() {
  stream?.abort();
  clearTimeout(silenceTimer);
  clearTimeout(reconnectTimer);
  stopRefreshing();
  say("Not connected, so these results may be out of date.");
}

document.addEventListener("visibilitychange", () => {
  hangUp();
  listen();
});

listen();
