#!/bin/sh
# Starts the built server, opens its first screen in Chromium, and saves a picture in tmp/frames.png.
# It fails on a 500, or if the page is blank, or logs or throws an error.
# It's skipped if Chromium doesn't start. To have it fail instead, as in CI, remove --skip-without-chromium.
cd "$(dirname "$0")/.." || exit

# screenshots.mjs deletes Chromium's profile while that may still be writing there, and then fails
# with ENOTEMPTY. So Chromium is given a fresh one in tmp/ instead, which stays until the next run.
if PLAY_CHROMIUM=$(command -v "${CHROME:-chromium}"); then
  export PLAY_CHROMIUM PLAY_PROFILE="$PWD/tmp/play/profile" CHROME="$PWD/tmp/play/chromium"
  rm -rf tmp/play && mkdir -p tmp/play || exit
  cat > "$CHROME" <<'END'
#!/bin/sh
for argument; do
  shift
  case $argument in --user-data-dir=*) argument="--user-data-dir=$PLAY_PROFILE" ;; esac
  set -- "$@" "$argument"
done
exec "$PLAY_CHROMIUM" "$@"
END
  chmod +x "$CHROME"
fi

exec node "$STET_ROOT/web/browser/screenshots.mjs" --skip-without-chromium "$PROGRAM" tmp/frames.png
