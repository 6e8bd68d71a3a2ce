#!/bin/sh
exec importers/release.sh importers/names.stet
