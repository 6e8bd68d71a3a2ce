#!/bin/sh
exec test/programs/release.sh test/programs/names.stet
