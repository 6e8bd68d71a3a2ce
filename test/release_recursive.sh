#!/bin/sh
exec importers/release.sh importers/recursive.stet
