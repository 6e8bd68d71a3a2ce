#!/bin/sh
# See importers/README.md.
exec importers/release.sh importers/names.stet
