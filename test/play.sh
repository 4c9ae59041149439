#!/bin/sh
# Starts the built server, opens its first screen in Chromium, and saves a picture in tmp/frames.png.
# It fails on a 500, or if the page is blank, or logs or throws an error.
# It's skipped if Chromium doesn't start. To have it fail instead, as in CI, remove --skip-without-chromium.
cd "$(dirname "$0")/.." || exit

# Chromium may still be writing to its profile as that is deleted, which fails a run at its very end.
# Only that error starts it again, and it still has to get through a whole run.
for _ in 1 2 3 4 5 6 7 8; do
  output=$(node "$STET_ROOT/web/browser/screenshots.mjs" --skip-without-chromium "$PROGRAM" tmp/frames.png 2>&1)
  status=$?
  case $output in *ENOTEMPTY*/browser-*) ;; *) break ;; esac
done
printf '%s\n' "$output"
exit $status
