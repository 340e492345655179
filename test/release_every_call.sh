#!/bin/sh
# A program that makes every call, and has no claims of its own, is released without proving any of
# the package's. So no proof can stand in its way, whatever its items' type.
. test/callers/release.sh

sed 's|^import variants|import docs/variants|' test/callers/every_call.stet |
  expect_release "every call" "every answer is right"
grep -q '^claims: .*not proved here' "$app/out/main.report" ||
  fail "the release had to prove some of the package's claims"
