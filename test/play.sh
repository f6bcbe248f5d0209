#!/bin/sh
# Starts the built server, opens its first screen in Chromium, and saves a picture in tmp/frames.png.
# It fails on a 500, or if the page is blank, or logs or throws an error.
# It's skipped if Chromium doesn't start. To have it fail instead, as in CI, remove --skip-without-chromium.
cd "$(dirname "$0")/.." || exit

# Stet's script deletes the profile that it made as soon as Chromium's main process ends. Chromium's helpers
# go on writing there for a moment, which now and then fails the run with ENOTEMPTY. So Chromium is
# started through a wrapper, which swaps that profile for one that stays until the next run.
if REAL_CHROME=$(command -v "${CHROME:-chromium}"); then
  export REAL_CHROME CHROME="$PWD/tmp/chromium/start"
  rm -rf tmp/chromium && mkdir -p tmp/chromium || exit
  cat > "$CHROME" <<'END'
#!/bin/sh
for arg; do
  shift
  case $arg in --user-data-dir=*) arg="--user-data-dir=${0%/*}/profile" ;; esac
  set -- "$@" "$arg"
done
exec "$REAL_CHROME" "$@"
END
  chmod +x "$CHROME" || exit
fi

exec node "$STET_ROOT/web/browser/screenshots.mjs" --skip-without-chromium "$PROGRAM" tmp/frames.png
