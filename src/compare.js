// Keeps an open comparison up to date. The server sends `changed` on connecting, and again whenever
// one of the page's datasheets is revised.
const notice = document.getElementById("notice");

// Only the latest refresh may change the page, so a slow reply can't bring back an older revision.
let latest = 0;

async function refresh() {
  const turn = ++latest;
  notice.textContent = "Updating…";
  try {
    const response = await fetch(location.href);
    if (!response.ok) throw new Error(`status ${response.status}`);
    const fresh = new DOMParser().parseFromString(await response.text(), "text/html");
    if (turn !== latest) return;
    const table = fresh.querySelector("table");
    if (!table) throw new Error("not a comparison");  // such as a proxy's sign-in page
    document.querySelector("table").replaceWith(table);
    notice.textContent = "Up to date.";
  } catch {
    if (turn !== latest) return;
    notice.textContent = "Couldn't update, so these results may be out of date.";
    setTimeout(() => turn === latest && refresh(), 2000);
  }
}

let events, retry;

// A browser's tabs share six HTTP/1.1 connections to a server, and a stream keeps one. So only a
// page that's in view has a stream, or six open tabs would leave no connection for a refresh.
function listen() {
  if (document.hidden) return;
  events = new EventSource("/compare/events" + location.search);
  events.addEventListener("changed", refresh);

  // A browser gives up for good after some errors, so this reconnects by itself.
  events.addEventListener("error", () => {
    hangUp();
    retry = setTimeout(listen, 2000);
  });
}

function hangUp() {
  events?.close();
  clearTimeout(retry);
  latest++;
  notice.textContent = "Not connected, so these results may be out of date.";
}

document.addEventListener("visibilitychange", () => {
  hangUp();
  listen();
});

listen();
