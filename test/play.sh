#!/bin/sh
# Starts the built server, opens its first screen in Chromium, and saves a picture in tmp/frames.png.
# It fails on a 500, or if the page is blank, or logs or throws an error.
# It's skipped if Chromium doesn't start. To have it fail instead, as in CI, remove --skip-without-chromium.
cd "$(dirname "$0")/.." || exit

# screenshots.mjs deletes its Chromium profile while Chromium may still be writing there, and on a busy
# machine that often fails with ENOTEMPTY. So the `chromium` that it finds uses another profile, which
# is deleted here, with retries.
if chromium=$(command -v chromium); then
  folder=$(mktemp -d) || exit
  trap 'for _ in 1 2 3 4 5; do sleep 1; rm -rf "$folder" && break; done' EXIT
  cat > "$folder/chromium" <<END
#!/bin/sh
for arg; do
  shift
  case \$arg in --user-data-dir=*) arg="--user-data-dir=$folder/profile" ;; esac
  set -- "\$@" "\$arg"
done
exec "$chromium" "\$@"
END
  chmod +x "$folder/chromium"
  PATH="$folder:$PATH"
fi

node "$STET_ROOT/web/browser/screenshots.mjs" --skip-without-chromium "$PROGRAM" tmp/frames.png
