#!/bin/sh
# Runs compare_page.mjs, in the system's Node.js (18 or later) or the one that NODEJS names.
if ! engine=$(command -v "${NODEJS:-nodejs}"); then
  echo "There's no nodejs to run src/compare.js in. Set NODEJS to one." > "$SKIP_FILE"
  exit 0
fi
exec "$engine" "$(dirname "$0")/compare_page.mjs"
