#!/bin/sh
# Builds the library for Go, and runs the tests of the Go package and its caller.
set -e

stet build cardrules.stet --lib c -o hosts/go/lib
cd hosts/go
go vet ./...
go test -count=1 ./...
