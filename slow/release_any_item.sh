#!/bin/sh
# See importers/README.md.
exec importers/any_item.sh
