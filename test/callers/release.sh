# Releases a program that uses the package, as its author would on a new machine. The scripts in
# test/ include this file.
set -eu

work=$(mktemp -d)
trap 'rm -rf "$work"' EXIT
app=$work/app

fail() {
  echo "FAILED: $1" >&2
  exit 1
}

# expect_release NAME OUTPUT: the program on standard input is released, and prints OUTPUT.
expect_release() {
  cat > "$work/main.stet"
  rm -rf "$app"
  {
    stet new "$app" tool empty &&
      cp "$work/main.stet" "$app/src/main.stet" &&
      (package=$PWD && cd "$app" && stet add "$package" docs/variants && stet release --fresh)
  } > "$work/log" 2>&1 || {
    cat "$work/log" >&2
    fail "$1 wasn't released"
  }

  printed=$("$app/out/main")
  [ "$printed" = "$2" ] || fail "$1 printed: $printed"
  echo "$1 was released"
}
