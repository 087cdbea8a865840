#!/bin/sh
# Runs the tests of src/compare.js, in the system's Node.js (18 or later) or the one that NODEJS names.
if ! engine=$(command -v "${NODEJS:-nodejs}"); then
  echo "There's no nodejs to run src/compare.js in. Set NODEJS to one." > "$SKIP_FILE"
  exit 0
fi
"$engine" "$(dirname "$0")/compare_page.mjs" && "$engine" "$(dirname "$0")/open_tabs.mjs"
