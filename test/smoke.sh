#!/bin/sh
# Starts the built server, adds a brand, and checks that it stops cleanly.
set -e
token=a-token-for-the-operator-in-tests
OPERATOR_TOKENS=olga:$token "$PROGRAM" &
server=$!
trap 'kill $server 2>/dev/null || true' EXIT
curl -sf --retry 20 --retry-connrefused --retry-delay 1 "$URL/healthz"
curl -sf "$URL/brands" -H "Authorization: Bearer $token" --json '{"id":"north","name":"North"}'
kill $server
wait $server
