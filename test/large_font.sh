#!/bin/sh
# Runs the tests of fonts in a Chromium whose font size has been set, as a reader would set it.
# By itself it runs the brief ones at 24. Otherwise: large_font.sh SIZE [arguments for stet test]
set -eu
[ $# -gt 0 ] || set -- 24 --only "at any font, in brief"
size=$1
shift

browser=${CHROME:-$(command -v chromium || command -v chromium-browser || command -v google-chrome || echo "$CHROME_PATH")}
work=$(mktemp -d)
trap 'rm -rf "$work"' EXIT

cat > "$work/chromium" <<END
#!/bin/sh
for argument; do
  case \$argument in --user-data-dir=*) profile=\${argument#*=}/Default ;; esac
done
mkdir -p "\$profile"
echo '{"webkit": {"webprefs": {"default_font_size": $size}}}' > "\$profile/Preferences"
exec "$browser" "\$@"
END
chmod +x "$work/chromium"

# In this copy, the tests are told which font to expect, and fail if the browser hasn't taken it.
mkdir -p "$work/project/site"
cp -R package.stet saved "$work/project"
cp -R site/index.html site/style.css site/styles site/public site/src "$work/project/site"
sed "s/^pub const font_size = 16$/pub const font_size = $size/" site/src/layout/windows.tests \
  > "$work/project/site/src/layout/windows.tests"

cd "$work/project"
CHROME=$work/chromium stet test "$@"
